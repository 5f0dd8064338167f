// Writes offsets and times of day. The whole app uses the 24-hour clock, so that people in
// different countries read the same thing. An offset is in minutes ahead of UTC.
import time

pub fn offset_text(offset: Int) -> Text {
  if offset == 0 { return "UTC" }
  sign = if offset < 0 { "−" } else { "+" }
  "UTC{sign}{minutes_text(offset.abs())}"
}

pub fn hour_text(hour: Int) -> Text { minutes_text(hour * 60) }

// What the clocks show at this moment, where they have this offset.
pub fn time_text(at: Moment, offset: Int = 0) -> Text {
  minutes_text((time.time_of_day(at).ms_since_midnight() / 60_000 + offset).floor_mod(1440))
}

// The day there, as in "Tue 2 Mar".
pub fn day_text(at: Moment, offset: Int = 0) -> Text {
  (date, _) = date_and_year(at + 1m * offset)
  "{weekdays[date.weekday() - 1]} {date.day} {time.month_names[date.month - 1].first_bytes(3)}"
}

// Both, as in "Tue 2 Mar, 16:00".
pub fn short_text(at: Moment, offset: Int = 0) -> Text {
  "{day_text(at, offset)}, {time_text(at, offset)}"
}

// Both, with the year, as in "Tue 2 Mar 2027, 16:00".
pub fn full_text(at: Moment, offset: Int = 0) -> Text {
  "{day_text(at, offset)} {date_and_year(at + 1m * offset).1}, {time_text(at, offset)}"
}

// As in "Tue 2 Mar 2027".
pub fn date_text(date: time.Date) -> Text { "{day_text(date.start_of_day())} {date.year}" }

// A call can be booked for the last Date that there is, when it's already the year 10000 in the
// east. The calendar repeats every 400 years, so that day is looked up in the year 9600.
fn date_and_year(local: Moment) -> (time.Date, Int) {
  date = time.date(local)
  if date.year < 9999 { return (date, date.year) }
  earlier = time.date(local - 24h * 146_097)
  (earlier, earlier.year + 400)
}

const weekdays: [Str; 7] = ["Mon", "Tue", "Wed", "Thu", "Fri", "Sat", "Sun"]

fn minutes_text(minutes: Int) -> Text {
  "{(minutes / 60).zero_pad(2)}:{(minutes % 60).zero_pad(2)}"
}

expect offset_text(0) == "UTC"
expect offset_text(345) == "UTC+05:45"
expect offset_text(-210) == "UTC−03:30"
expect full_text(Moment.epoch(), -210) == "Wed 31 Dec 1969, 20:30"
expect full_text(Moment.epoch() + 71h, 345) == "Sun 4 Jan 1970, 04:45"

test "the last evening that can be booked is the next morning in the east" {
  evening = (time.Date.of(9999, 12, 31) else never).start_of_day() + 18h
  expect full_text(evening) == "Fri 31 Dec 9999, 18:00"
  expect full_text(evening, 840) == "Sat 1 Jan 10000, 08:00"
}
