// The scenes in which a chair tries to book before the plan for her latest choices has arrived.
import test_tabs { BrowserTab, css }
import server/scenarios { checkpoint, wait }
import ../share/clock
import ../share/hours { Hour }
import ../share/meeting { Booking }
import ./helpers/actions { march }
import ./helpers/screens { the_six, the_third }
import ./helpers/teams { TeamWithKenji, team_with_kenji }
import ./main { play }
import ./meetings
import ./planning
import ./series
import ./turns { Changes, ChosenHour }

with scenarios, test_tabs

fn delay_next_plan(tab: BrowserTab) {
  route = if tab.address().starts_with("/plan/series") { "series/preview" } else { "planning/plan" }
  tab.set_network(:late_reply(2s), only: route, optional: true)
}

// Typing passes through other dates, which would use up a delay that wasn't for this one.
fn pick_date(tab: BrowserTab, day: Int) {
  tab.set_network(:late_reply(2s), only: "{march(day)}")
  tab.type(css("input[type=date]"), "{march(day)}")
}

// Goes as far as either planner lets her, and takes her time over the dialog.
fn try_to_book(tab: BrowserTab) {
  label = copy (tab.texts(css(".sky button")).first_where(it => it.starts_with("Book")) else return)
  if tab.is_disabled(label) { return }
  tab.click(label)
  wait(10s)
  confirm_if_asked(tab)
}

fn confirm_if_asked(tab: BrowserTab) {
  if tab.count(css("dialog")) == 0 { return }
  tab.type("Title", "Sync")
  tab.click(css("dialog .primary"))
}

// The earliest comes first.
fn booked(team: TeamWithKenji) -> List<Booking> {
  team.ana.client.send(Server.meetings.list()).map(it => team.ana.call(it.id).booking)
}

test "someone who has just been removed isn't booked" {
  play(() => {
    (team, since) = (team_with_kenji(), checkpoint())
    tab = team.ana.client.open_tab(the_third)
    expect tab.is_enabled("Book 06:00 UTC")
    delay_next_plan(tab)
    tab.click("Remove: Ben")
    try_to_book(tab)
    expect team.ana.call_count() == 0
    expect tab.is_visible("Waiting for the plan with your changes…")

    wait(3s)
    expect tab.is_enabled("Book 00:00 UTC")
    try_to_book(tab)
    wait(1m)
    [call] = booked(team) else never
    expect call.hour == 0 and call.seats.map(it => it.points) == [0, 0]
    expect call.seats.map(it => it.person_id) == [team.ana.id, team.kenji.id]
    expect since.outgoing_calls("MAIL ben@example.com").is_empty()
  })
}

test "a series keeps to a skip or an hour that has just been chosen" {
  play(() => {
    (team, is_skipping) = (team_with_kenji(), each(true, false))
    tab = team.ana.client.open_tab(the_six)
    delay_next_plan(tab)
    if is_skipping { tab.click("Skip Tue 9 Mar") } else { tab.type("Hour on Tue 9 Mar", "14") }
    try_to_book(tab)
    expect team.ana.call_count() == 0
    expect tab.is_visible("Waiting for the plan with your changes…")

    wait(3s)
    try_to_book(tab)
    calls = booked(team)
    outcome = (calls.map(it => "{it.hour}"), calls.last()?.seats.map(it => "{it.tally_after()}"))
    expect (outcome.0.join(" "), outcome.1?.join(" "))
      == if is_skipping { ("6 15 5 15 4", "10 11 10") } else { ("6 14 22 5 15 5", "14 14 12") }
  })
}

test "a date that has just been picked isn't passed over" {
  play(() => {
    team = team_with_kenji()
    tab = team.ana.client.open_tab(each(the_third, the_six))
    pick_date(tab, 10)
    try_to_book(tab)
    expect team.ana.call_count() == 0
    wait(3s)
    try_to_book(tab)
    expect booked(team)[0].date == march(10)
  })
}

test "a refresh with the same choices doesn't hold a chair up" {
  play(() => {
    team = team_with_kenji()
    (address, count) = each((the_third, 1), (the_six, 6))
    tab = team.ana.client.open_tab(address)
    tab.hide()
    delay_next_plan(tab)
    tab.show()
    try_to_book(tab)
    expect team.ana.call_count() == count
  })
}

test "going Back to other choices doesn't leave the old ones to be booked" {
  play(() => {
    team = team_with_kenji()
    tab = team.ana.client.open_tab("{the_third}&who={team.ana.id},{team.kenji.id}")
    tab.click("Plan")
    tab.click("Book 06:00 UTC")
    tab.back()
    confirm_if_asked(tab)
    expect team.ana.call_count() == 0 and tab.is_enabled("Book 00:00 UTC")
  })
}

test "going Back to another hour closes the dialog" {
  play(() => {
    tab = team_with_kenji().ana.client.open_tab("/plan?hour=7")
    for label in ["Plan", "Book 06:00 UTC"] { tab.click(label) }
    tab.back()
    expect tab.count(css("dialog")) == 0 and tab.is_enabled("Book 07:00 UTC")
  })
}

test "an hour that's chosen on the old plan isn't swapped for another" {
  play(() => {
    team = team_with_kenji()
    tab = team.ana.client.open_tab("{the_third}&who={team.ana.id},{team.kenji.id}")
    delay_next_plan(tab)
    tab.type(css("#attendees"), "Ben")
    tab.click(css("[role=option]", text: "Ben"))
    tab.click("00:00 UTC, ranked 1st")
    wait(3s)
    try_to_book(tab)
    expect team.ana.call_count() == 0
    expect tab.is_visible("You chose 00:00 UTC, which isn't open.")
    tab.click("Choose 06:00 UTC instead")
    try_to_book(tab)
    expect booked(team).map(it => (Int(it.hour), it.seats.size)) == [(6, 3)]
  })
}

test "an hour that only the old preview suggested is kept as the chair's choice" {
  play(() => {
    team = team_with_kenji()
    tab = team.ana.client.open_tab("{the_six}&chosen=2027-03-16T14")
    delay_next_plan(tab)
    tab.click("Skip Tue 9 Mar")
    tab.type("Hour on Tue 16 Mar", "7")
    wait(3s)
    expect tab.value("Hour on Tue 16 Mar") == "7"
  })
}

test "the old plan's other buttons don't undo a choice" {
  play(() => {
    team = team_with_kenji()
    team.kenji.rate(List.filled_by(24, hour => hour), :forbidden)
    tab = team.ana.client.open_tab(the_third)
    delay_next_plan(tab)
    if each(true, false) {
      tab.click("Remove: Ben")
      expect tab.is_disabled(css(".empty button"))
    } else {
      pick_date(tab, 9)
      tab.click("Plan a series")
      wait(3s)
      expect tab.value("First date in UTC") == "2027-03-09"
    }
  })
}

// ## Any choices, however fast they're made

table Who | label: Str {
  ben     | "Ben"
  kenji   | "Kenji"
}

// Both days are among a series' dates, unless its outline has changed.
table Day | number: Int {
  second  | 2
  ninth   | 9
}

// All three can come at 15:00, but 00:00 is forbidden to Ben.
table Pick  | hour: Hour {
  midnight  | 0
  afternoon | 15
}

// A single call has no use for the last three.
type Step =
  | add_or_remove(Who)
  | start_on(Day)
  | pick(Day, Pick)
  | pause
  | skip(Day)
  | change_gap
  | change_count

type Steps = List<Step> where 1 <= it.size <= 5

// What the chair has chosen, whatever the page has made of it.
data Choices {
  is_series: Bool,
  left_out: List<Who> = [],
  day: Day = :second,
  hour: Hour? = none,
  gap: Int = 1,
  count: Int = 4,
  changes: Changes = Changes {},
}

// A step is left out if the page has no control for it just then.
fn Choices.take_step(edit self, tab: BrowserTab, step: Step) {
  match step {
    :add_or_remove(who) => {
      if @left_out.has(who) {
        tab.type(css("#attendees"), who.label)
        tab.click(css("[role=option]", text: who.label))
        @left_out.retain(it => it != who)
      } else {
        tab.click("Remove: {who.label}")
        @left_out.push(who)
      }

      @hour = none
    }
    :start_on(day) => if day != @day {
      pick_date(tab, day.number)
      (@day, @hour) = (day, none)
    }
    :pick(day, pick) => if @is_series {
      select = css(`select[aria-label="Hour on Tue ` + "{day.number} Mar\"]")
      offered = tab.count(select) == 1 and tab.has_text(select, clock.hour_text(pick.hour))
      if not offered or tab.has_text(select, "{clock.hour_text(pick.hour)}, suggested") { return }
      if tab.value(select) == "{pick.hour}" { return }
      tab.type(select, "{pick.hour}")
      @changes.chosen.retain(it => it.date != march(day.number))
      @changes.chosen.push(ChosenHour { date: march(day.number), hour: pick.hour })
    } else {
      column = css("#map button:enabled[aria-label^='{clock.hour_text(pick.hour)}']")
      if tab.count(column) == 0 { return }
      tab.click(column)
      @hour = pick.hour
    }
    :pause => wait(1s)
    :skip(day) => if tab.is_visible("Skip Tue {day.number} Mar") {
      tab.click("Skip Tue {day.number} Mar")
      @changes.skipped.push(march(day.number))
    }
    :change_gap => if @is_series {
      @gap = 3 - @gap
      tab.type("Gap", "{@gap}")
    }
    :change_count => if @is_series {
      @count += 1
      tab.type("Dates", "{@count}")
    }
  }
}

// What the server would book for them, which is nothing if they don't allow it.
fn Choices.bookings(self, team: TeamWithKenji) -> List<Booking> {
  var ids: List<Text> = [team.ana.id]
  if not @left_out.has(:ben) { ids.push(team.ben.id) }
  if not @left_out.has(:kenji) { ids.push(team.kenji.id) }
  (chair, date) = (team.ana.client, march(@day.number))
  if @is_series {
    shown = chair.send(Server.series.preview(date, @gap, @count, ids, @changes))
    return if shown.dates.any(it => it.fate is :closed(_)) { [] } else { copy shown.bookings }
  }

  offered = chair.send(Server.planning.plan(date, ids)).choices
  if offered.first_where(it => @hour is none or @hour == it.hour) is some(it) { [it] } else { [] }
}

test "what's booked is what the chair last chose" (is_series: Bool, steps: Steps) {
  set_time_limit(2m)
  play(() => {
    team = team_with_kenji()
    tab = team.ana.client.open_tab(
      if is_series { "/plan/series?first=2027-03-02&count=4" } else { "/plan" }
    )
    var choices = Choices { is_series }
    for step in steps {
      delay_next_plan(tab)
      choices.take_step(tab, step)
    }

    wanted = choices.bookings(team)
    try_to_book(tab)
    wait(5s)
    if team.ana.call_count() == 0 { try_to_book(tab) }
    expect booked(team) == wanted
  })
}
