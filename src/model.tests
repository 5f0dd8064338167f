// Runs generated actions on the real server and on a plain model of NOTES.md, and compares them
// after each one. The proofs say what's true of a booking that's saved. This also checks that each
// fair one is accepted, how ties are broken, and that it all survives a restart.
import calls { Edit }
import time
import server/scenarios { kill, start, wait }
import ../share/calendar_file
import ../share/hours { Hour, Rating, usual_ratings }
import ../share/meeting { Details, Status, Title }
import ./helpers/accounts { signed_in }
import ./helpers/actions { Member, booking_all_of, booking_of, march, member_at, recording_of }
import ./main { play }
import ./meetings
import ./people
import ./planning
import ./series
import ./tallies
import ./turns { Changes, ChosenHour }

// Ana is the chair, so she's never disabled.
table Who | first_offset: Int {
  ana     | -480
  ben     | 60
  cy      | 330
  dee     | 0
}

// Each one's clocks go forward an hour in March 2027, on that day and at that minute of it in UTC.
table Place   | zone: Str             | winter_offset: Int | day: Int | minute: Int {
  los_angeles | "America/Los_Angeles" | -480               | 14       | 600
  st_johns    | "America/St_Johns"    | -210               | 14       | 330
  berlin      | "Europe/Berlin"       | 60                 | 28       | 60
}

// These are few, so that calls often compete for an hour.
table MarchDay    | number: Int {
  first           | 1
  second          | 2
  third           | 3
  america_changes | 14
  europe_changes  | 28
}

type Quarters = Int where -48 <= it <= 56
type Wait = Int where 1 <= it <= 20

// What a chair does with one date of a series. They accept two more dates after these.
type Step = accept | skip | choose(rank: u8)
type Steps = List<Step> where it.size <= 4
type Gap = Int where 1 <= it <= 2

// `rank` and `call` count round the open hours and the calls, however many there are.
type Action =
  | rate(who: Who, local_hour: Hour, rating: Rating)
  | move(who: Who, quarters: Quarters)
  | choose_zone(who: Who, place: Place)
  | book(day: MarchDay, left_out: List<Who>, rank: u8)
  | book_series(day: MarchDay, gap: Gap, left_out: List<Who>, steps: Steps)
  | record(call: u8, absent: List<Who>)
  | cancel(call: u8)
  | cancel_from(call: u8)
  | bring_back(call: u8)
  | retitle(call: u8, is_sync: Bool)
  | disable_or_enable(who: Who)
  | wait(hours: Wait)
  | restart

type Actions = List<Action> where it.size <= 12

// ## The model, which uses none of the app's logic

data ModelPerson {
  offset: Int,
  ratings: List<Rating>,
  place: Place? = none,
  has_left: Bool = false,
}

data ModelCall {
  id: Text,
  day: Int,
  hour: Int,
  points: Map<Who, Int>,
  offsets: Map<Text, Int>,
  status: Status = :booked,
  series: List<Text> = [],
  title: Title = "Sync",
  sequence: Int = 0,
}

// Its calendar file gets the next number each time that it comes or goes.
fn ModelCall.come_or_go(edit self, status: Status) {
  if @status != status { @sequence += 1 }
  @status = status
}

// Days count on from March 1, into the later months. `hours_gone` counts from the midnight before
// March 1, and the clock is just past that hour.
data Model { people: Map<Who, ModelPerson>, calls: List<ModelCall> = [], hours_gone: Int = 9 }

fn Model.has_begun(self, day: Int, hour: Int) -> Bool { (day - 1) * 24 + hour <= @hours_gone }

fn ModelPerson.offset_on(self, day: Int, minute: Int) -> Int {
  place = @place else return @offset
  place.winter_offset + if (day, minute) >= (place.day, place.minute) { 60 } else { 0 }
}

// Returns none if they can't come.
fn Model.cost(self, who: Who, day: Int, hour: Int) -> Int? {
  for call in @calls {
    is_then = call.status is not :canceled and (call.day, call.hour) == (day, hour)
    if is_then and call.points.has(who) { return none }
  }

  var worst = 0
  for minute in [0, 15, 30, 45] {
    offset = @people[who].offset_on(day, hour * 60 + minute)
    local_hour = (1440 + hour * 60 + minute + offset) / 60 % 24
    worst = max(worst, try @people[who].ratings[local_hour].points)
  }

  worst
}

// ## The server beside it

data Run { model: Model, members: Map<Who, Member> }

fn Run.tally(self, who: Who) -> Int {
  @model.calls.sum(call => {
    if call.status is :held(came) and came.has(@members[who].id) { call.points[who] } else { 0 }
  })
}

fn Run.booked_points(self, who: Who) -> Int {
  @model.calls.sum(it => if it.status is :booked { it.points.get(who) else 0 } else { 0 })
}

// A series also counts the points that are `ahead` of each attendee.
fn Run.ranked_hours(self, attendees: [Who], day: Int, ahead: Map<Who, Int> = Map()) -> List<Int> {
  var outcomes = List<(List<Int>, Int)>()
  for hour in 0..24 {
    after = attendees.filter_map(
      who => @tally(who) + (ahead.get(who) else 0) + (try @model.cost(who, day, hour))
    )
    if attendees.size >= 2 and after.size == attendees.size and not @model.has_begun(day, hour) {
      outcomes.push((after.sorted().reversed(), hour))
    }
  }

  outcomes.sorted().map(outcome => outcome.1)
}

fn Run.book(edit self, day: Int, asked: [Who], rank: Int) {
  (chair, ids) = (copy @members[:ana].client, asked.map(who => copy @members[who].id))
  attendees = asked.filter(who => not @model.people[who].has_left)
  choices = chair.send(Server.planning.plan(march(day), ids)).choices
  expect choices.map(choice => Int(choice.hour)) == @ranked_hours(attendees, day)
  if choices.is_empty() { return }

  choice = choices[rank % choices.size]
  id = chair.send(booking_of(choice))
  @model.calls.push(ModelCall { ..@call_at(attendees, day, choice.hour), id })
}

// It has no id until it's booked.
fn Run.call_at(self, attendees: [Who], day: Int, hour: Int) -> ModelCall {
  points = Map.of(attendees, who => (who, @model.cost(who, day, hour) else never))
  offsets = Map.of(attendees, who => {
    (copy @members[who].id, @model.people[who].offset_on(day, hour * 60))
  })

  ModelCall { id: "", day, hour, points, offsets }
}

fn date_of(day: Int) -> time.Date { march(1).plus_days(day - 1) else never }

fn Run.book_series(edit self, first: Int, gap: Gap, asked: [Who], drawn: Steps) {
  steps = drawn + [Step.accept, :accept]
  attendees = asked.filter(who => not @model.people[who].has_left)
  var ahead = Map.of(attendees, who => (who, @booked_points(who))), changes = Changes {}
  var planned = List<ModelCall>(), rankings = List<List<Int>>()
  for turn, step in steps {
    day = first + 7 * gap * turn
    ranked = @ranked_hours(attendees, day, ahead)
    if attendees.size >= 2 { rankings.push(ranked) }
    if step is :skip { changes.skipped.push(date_of(day)) }
    if step is :skip or ranked.is_empty() { continue }
    hour = ranked[if step is :choose(rank) { Int(rank) % ranked.size } else { 0 }]
    if step is :choose(_) { changes.chosen.push(ChosenHour { date: date_of(day), hour }) }
    call = @call_at(attendees, day, hour)
    for who in attendees { ahead[who] += call.points[who] }
    planned.push(call)
  }

  (chair, ids) = (copy @members[:ana].client, asked.map(who => copy @members[who].id))
  shown = chair.send(Server.series.preview(march(first), gap, steps.size, ids, changes))
  expect shown.dates.map(it => it.open_hours.map(hour => Int(hour))) == rankings
  expect shown.bookings.size == planned.size
  if planned.size < 2 {
    expect chair.send(booking_all_of(shown)) fails e and e.kind is :invalid
    return
  }

  last = shown.bookings[planned.size - 1]
  for who in attendees {
    expect last.seat_of(@members[who].id)?.tally_after() == @tally(who) + ahead[who]
  }

  booked = chair.send(booking_all_of(shown))
  for at, call in planned {
    @model.calls.push(ModelCall { ..call, id: booked[at], series: booked })
  }
}

fn Run.record(edit self, at: Int, absent: [Who]) {
  call = copy @model.calls[at]
  came = call.points.keys().filter(who => not absent.has(who)).map(who => copy @members[who])
  chair = copy @members[:ana].client
  recording = recording_of(call.id, came, chair.send(Server.meetings.one(call.id)).status)
  if call.status is :canceled or not @model.has_begun(call.day, call.hour) {
    expect chair.send(recording) fails e and e.kind is :invalid
  } else {
    chair.send(recording)
    @model.calls[at].status = :held(came.map(member => copy member.id))
  }
}

fn Run.cancel(edit self, at: Int) {
  (chair, canceling) = (copy @members[:ana].client, Server.meetings.cancel(@model.calls[at].id))
  if @model.calls[at].status is :held(_) {
    expect chair.send(canceling) fails e and e.kind is :invalid
  } else {
    chair.send(canceling)
    @model.calls[at].come_or_go(:canceled)
  }
}

fn Run.cancel_from(edit self, at: Int) {
  first = copy @model.calls[at]
  (chair, canceling) = (copy @members[:ana].client, Server.series.cancel_from(first.id))
  if first.series.is_empty()
      or first.status is not :booked
      or @model.has_begun(first.day, first.hour) {
    expect chair.send(canceling) fails e and e.kind is :invalid
    return
  }

  chair.send(canceling)
  for edit call in @model.calls {
    if call.series == first.series and call.day >= first.day { call.come_or_go(:canceled) }
  }
}

fn Run.bring_back(edit self, at: Int) {
  call = copy @model.calls[at]
  (chair, asking) = (copy @members[:ana].client, Server.meetings.bring_back(call.id))
  is_open = not @model.has_begun(call.day, call.hour)
    and call.points.all((who, _) => @model.cost(who, call.day, call.hour) is not none)
  if call.status is :booked or (call.status is :canceled and is_open) {
    chair.send(asking)
    @model.calls[at].come_or_go(:booked)
  } else {
    expect chair.send(asking) fails e and e.kind is :invalid
  }
}

fn Run.retitle(edit self, at: Int, title: Title) {
  edit call = @model.calls[at]
  change = Edit.of(Details { title: call.title }, Details { title })
  _ = @members[:ana].client.send(Server.meetings.set_details(call.id, change))
  if call.title != title { call.sequence += 1 }
  call.title = title
}

fn Run.apply(edit self, action: Action) {
  call_count = @model.calls.size
  match action {
    :rate(who, local_hour, rating) => if not @model.people[who].has_left {
      @members[who].rate([local_hour], rating)
      @model.people[who].ratings[local_hour] = rating
    }
    :move(who, quarters) => if not @model.people[who].has_left {
      @members[who].move_to(quarters * 15)
      @model.people[who].offset = quarters * 15
      @model.people[who].place = none
    }
    :choose_zone(who, place) => if not @model.people[who].has_left {
      @members[who].choose_zone(place.zone)
      @model.people[who].place = place
    }
    :book(day, left_out, rank) =>
      @book(day.number, Who.all.filter(who => not left_out.has(who)), rank)
    :book_series(day, gap, left_out, steps) =>
      @book_series(day.number, gap, Who.all.filter(who => not left_out.has(who)), steps)
    :record(call, absent) => @record(Int(call) % call_count, absent)
    :cancel(call) => @cancel(Int(call) % call_count)
    :cancel_from(call) => @cancel_from(Int(call) % call_count)
    :bring_back(call) => @bring_back(Int(call) % call_count)
    :retitle(call, is_sync) =>
      @retitle(Int(call) % call_count, if is_sync { "Sync" } else { "Retro" })
    :disable_or_enable(who) => if who is not :ana {
      has_left = not @model.people[who].has_left
      @members[:ana].client.send(Server.people.set_disabled(@members[who].id, has_left))
      @model.people[who].has_left = has_left
      if not has_left { @members[who].client = signed_in(who.name) }
    }
    :wait(hours) => {
      wait(1h * hours)
      @model.hours_gone += hours
    }
    :restart => {
      kill()
      start([])
    }
  }
}

fn Run.compare(self) {
  chair = @members[:ana].client
  (chart, plan) =
    (chair.send(Server.tallies.ledger()), chair.send(Server.planning.plan(march(3), none)))
  on_team = Who.all.filter(who => not @model.people[who].has_left)
  expect plan.choices.map(choice => Int(choice.hour)) == @ranked_hours(on_team, 3)
  changing = chair.send(Server.planning.plan(march(14), none))
  expect changing.choices.map(choice => Int(choice.hour)) == @ranked_hours(on_team, 14)
  for who, member in @members {
    booked = @booked_points(who)
    charted = chart.burdens.first_where(it => it.id == member.id)
    expect (charted?.tally else 0) == @tally(who)
    if on_team.has(who) {
      planned = plan.timelines.first_where(it => it.id == member.id) else panic("they're bookable")
      expect (planned.tally, planned.booked_points) == (@tally(who), booked)
      expect charted?.booked_points == booked
    }
  }

  // Whatever has happened since, each call is as it was booked.
  expect chair.send(Server.meetings.list()).size == @model.calls.size
  for call in @model.calls {
    row = chair.send(Server.meetings.one(call.id))
    expect row.series == call.series and (row.status is :canceled) == (call.status is :canceled)
    expect calendar_file.sequence_of(row) == call.sequence
    saved = row.booking
    expect (saved.date, Int(saved.hour)) == (date_of(call.day), call.hour)
    expect Map.of(saved.seats, seat => (copy seat.person_id, Int(seat.points)))
      == Map.of(call.points.keys(), who => (copy @members[who].id, call.points[who]))
    expect Map.of(saved.seats, seat => (copy seat.person_id, Int(seat.offset))) == call.offsets
  }
}

// So that even a short list of actions has tallies to go by, calls to record or cancel, a
// series, a clock that changes during a call, and two canceled calls that want the same hour.
const opening: List<Action> = [
  :book(:first, [], 0),
  :book(:first, [:ben], 2),
  :book(:third, [:dee], 0),
  :choose_zone(:dee, :st_johns),
  :book(:america_changes, [], 0),
  :wait(10),
  :record(0, [:ben]),
  :book_series(:third, 1, [:cy], [:skip, :choose(1)]),
  :book(:second, [], 0),
  :cancel(7),
  :book(:second, [], 0),
  :bring_back(7),
  :cancel(8),
  :bring_back(7),
  :cancel(7),
]

test "the server agrees with a plain model of the team" (actions: Actions) with scenarios {
  set_time_limit(2m)
  play(() => {
    members = Map.of(Who.all, who => {
      (who, member_at(who.name, who.first_offset, if who is :ana { :chair } else { :member }))
    })

    people = Map.of(
      Who.all,
      who => (who, ModelPerson { offset: who.first_offset, ratings: usual_ratings }),
    )
    var run = Run { model: Model { people }, members }
    for action in opening { run.apply(action) }
    run.compare()
    for action in actions {
      run.apply(action)
      run.compare()
    }
  })
}
