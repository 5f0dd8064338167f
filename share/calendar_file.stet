// Writes calls as an iCalendar file (RFC 5545), which any calendar app can import.
import time
import ./meeting { Meeting }

pub const file_name = "call.ics"

// Each call comes with its id, by which a later file replaces its event.
pub fn write(listed: [(Text, Meeting)], now: Moment) -> Text {
  var lines: List<Text> = ["BEGIN:VCALENDAR", "VERSION:2.0", "PRODID:-//Fair Hours//EN"]
  for (id, call) in listed { lines.append(event_lines(id, call, now)) }
  lines.push("END:VCALENDAR")
  lines.map(line => folded(line)).join("")
}

// Its times are in UTC, so a calendar shows them rightly even if someone's offset is out of date.
fn event_lines(id: Str, call: Meeting, now: Moment) -> List<Text> {
  is_canceled = call.status is :canceled
  var lines: List<Text> = [
    "BEGIN:VEVENT",
    "UID:{id}@fair-hours",
    "DTSTAMP:{stamp(now)}",
    "DTSTART:{stamp(call.booking.starts())}",
    "DURATION:PT1H",
    "SEQUENCE:{sequence_of(call)}",
    "STATUS:{if is_canceled { "CANCELLED" } else { "CONFIRMED" }}",
    "SUMMARY:{escaped(call.details.title)}",
  ]

  if call.details.link is some(link) { lines.push("LOCATION:{escaped(link)}") }
  if not call.details.agenda.is_blank() { lines.push("DESCRIPTION:{escaped(call.details.agenda)}") }
  lines.push("END:VEVENT")
  lines
}

// A calendar keeps the version of an event that has the highest number. This counts each time that
// the call was canceled, was brought back, or had its details changed.
pub fn sequence_of(call: Meeting) -> Int {
  call.times_edited + 2 * call.times_brought_back + if call.status is :canceled { 1 } else { 0 }
}

// As in 20270302T160000Z.
fn stamp(at: Moment) -> Text {
  "{time.format_ms(at).first_bytes(19).replace("-", "").replace(":", "")}Z"
}

// The format has no way to write most control characters, so a space stands in for those.
fn escaped(text: Str) -> Text {
  var out = ""
  for character in text.chars {
    match character {
      '\\' | ';' | ',' => out.add("\\{character}")
      '\n' => out.add("\\n")
      '\r' => {}
      '\u{0}'..='\u{1f}' | '\u{7f}' => out.add(" ")
      else => out.push_char(character)
    }
  }

  out
}

// A line may have 75 bytes. The rest goes on lines that begin with a space.
fn folded(line: Str) -> Text {
  var out = "", width = 0
  for character in line.chars {
    piece: Text = "{character}"
    if width + piece.size > 75 {
      out.add("\r\n ")
      width = 1
    }

    out.add(piece)
    width += piece.size
  }

  "{out}\r\n"
}

expect escaped("a, b; c\\d\r\nEND:VEVENT") == `a\, b\; c\\d\nEND:VEVENT`

test "a long line is folded between characters, and unfolds to what it was" (count: u8) {
  line = "aé語".repeat(count)
  expect folded(line).replace("\r\n ", "") == "{line}\r\n"
  expect folded(line).lines().all(part => part.size <= 75)
}

test "a line break that's pasted from a slide doesn't spoil the file" {
  expect escaped("Bugs\u{b}Release") == "Bugs Release"
}
