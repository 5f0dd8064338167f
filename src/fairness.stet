// Ranks the hours of a day for a call. It works on plain values, and knows nothing of the store.
// Each date of a series is ranked here too, and then every "tally" below is an expected total.
import time
import ../share/hours { Hour, Hours, Points }
import ../share/meeting

// What a call at one UTC hour would be for someone. `offset` is theirs at its start, and `points`
// is none if any minute of it is forbidden.
pub data LocalHour { offset: Int, points: Points? }

pub type LocalHours = List<LocalHour> where it.size == 24

// Ranking looks at each hour many times, so their clock is read just once, here.
pub fn local_hours(rated: Hours, date: time.Date) -> LocalHours {
  claim are_local_hours(result, rated, date)

  List.filled_by(24, hour => LocalHour {
    offset: rated.offset_at(meeting.start_of(date, hour)),
    points: rated.points_at(date, hour),
  })
}

pub spec fn are_local_hours(local: LocalHours, rated: Hours, date: time.Date) -> Bool {
  every hour: Hour {
    local[hour].offset == rated.minutes_ahead(meeting.start_of(date, hour))
      and local[hour].points == rated.points_at(date, hour)
  }
}

// `tally` is what they're ranked by: their tally for a single call, and in a series their expected
// total before this date. `busy` has the UTC hours of that day at which they already have a call.
pub data Attendee { id: Text, hours: LocalHours, tally: Int, busy: List<Hour> = [] }

// The hours before `first_hour` have already begun.
pub data Day { attendees: List<Attendee>, first_hour: Int = 0 } where not attendees.is_empty()

pub fn Attendee.can_come(self, hour: Hour) -> Bool {
  @hours[hour].points is not none and not @busy.has(hour)
}

pub fn Day.is_open(self, hour: Hour) -> Bool {
  // The claims below would all hold if this closed every hour, so it has to have a reason.
  claim result or hour < @first_hour or any attendee in @attendees {
    attendee.busy.has(hour) or attendee.hours[hour].points is none
  }

  hour >= @first_hour and @attendees.all(attendee => attendee.can_come(hour))
}

// Only an open hour is ever ranked, so what this gives for a forbidden one doesn't matter.
fn Attendee.tally_after(self, hour: Hour) -> Int { @tally + (@hours[hour].points else 0) }

pub fn Day.highest_after(self, hour: Hour) -> Int {
  claim result == @peak(hour)

  @attendees.map(attendee => attendee.tally_after(hour)).max() else never
}

// Where a call at this hour would leave the attendees. `tallies` has the highest first.
pub data Outcome { hour: Hour, highest: Int, tallies: List<Int> }

fn Day.outcome(self, hour: Hour) -> Outcome {
  claim result.hour == hour and result.highest == @peak(hour)

  tallies = @attendees.map(attendee => attendee.tally_after(hour)).sorted().reversed()
  Outcome { hour, highest: @highest_after(hour), tallies }
}

// The open hours, with the fairest first. The highest tally often belongs to someone whom several
// hours cost nothing, so a tie goes to the second highest, and so on down.
pub fn Day.ranking(self) -> List<Outcome> {
  claim every it in result { @is_open(it.hour) and it.highest == @peak(it.hour) }
  claim every hour: Hour {
    if @is_open(hour) {
      any it in result { it.hour == hour }
    }
  }

  claim every i in 0..result.size {
    every j in i..result.size { result[i].highest <= result[j].highest }
  }

  var outcomes = List<Outcome>()
  for hour in 0..24 {
    if @is_open(hour) { outcomes.push(@outcome(hour)) }
  }

  // Sorts are stable, so the first of these settles the second's ties.
  outcomes.sort_by(outcome => outcome.tallies[..])
  outcomes.sort_by(outcome => outcome.highest)
  outcomes
}

pub fn Day.suggestion(self) -> Hour? {
  // An hour is suggested whenever one is open.
  claim (result is none) == every hour: Hour { not @is_open(hour) }

  // It's still to come, and isn't forbidden to an attendee or taken by another call.
  claim if result is some(best) {
    best >= @first_hour and every attendee in @attendees {
      not attendee.busy.has(best) and attendee.hours[best].points is not none
    }
  }

  // No open hour would leave the highest tally lower.
  claim if result is some(best) {
    every other: Hour {
      if @is_open(other) { @peak(best) <= @peak(other) }
    }
  }

  (try @ranking().first()).hour
}

// The claims have their own versions of `highest_after` and `tally_after`, so that a slip in those
// is noticed.
pub spec fn Day.peak(self, hour: Hour) -> Int {
  claim every attendee in @attendees { would_reach(attendee, hour) <= result }
  claim any attendee in @attendees { would_reach(attendee, hour) == result }

  var highest = would_reach(@attendees[0], hour)
  for attendee in @attendees { highest = max(highest, would_reach(attendee, hour)) }
  highest
}

pub spec fn would_reach(attendee: Attendee, hour: Hour) -> Int {
  if attendee.hours[hour].points is some(points) { attendee.tally + points } else { attendee.tally }
}
