// Writes offsets and times of day. The whole app uses the 24-hour clock, so that people in
// different countries read the same thing.
import ./hours { Offset }

pub fn offset_text(offset: Offset) -> Text {
  if offset == 0 { return "UTC" }
  sign = if offset < 0 { "−" } else { "+" }
  "UTC{sign}{minutes_text(offset.abs())}"
}

pub fn hour_text(hour: Int) -> Text { minutes_text(hour * 60) }

fn minutes_text(minutes: Int) -> Text {
  "{(minutes / 60).zero_pad(2)}:{(minutes % 60).zero_pad(2)}"
}

expect offset_text(0) == "UTC"
expect offset_text(345) == "UTC+05:45"
expect offset_text(-210) == "UTC−03:30"
