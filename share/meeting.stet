// A call, and what it adds to each person's tally. The code says "meeting", since Stet uses "call"
// for a request to the server.
import json { Json }
import time
import ./hours { Hour, Offset, Points }

// An attendee's place in a call. The offset, the points and the tally are as they were at booking.
// In a series, `tally` is their expected total before this call, since that's what was ranked by.
pub data Seat { key person_id: Text, offset: Offset, points: Points, tally: Int }

pub fn Seat.tally_after(self) -> Int { @tally + @points }

// The terms of a call, which never change. It keeps the suggestion, and the highest tally which
// that would have left, so that the team can see when a chair has passed over it. That tally is
// always saved, but it can give away a rating, so it's none in what a member is sent.
pub data Booking {
  date: time.Date,
  hour: Hour,
  seats: List<Seat>,
  suggested_hour: Hour,
  suggested_highest: Int?,
}

pub fn Booking.starts(self) -> Moment { start_of(@date, @hour) }
pub fn Booking.ends(self) -> Moment { @starts() + 1h }
pub fn Booking.seat_of(self, id: Str) -> read Seat? { @seats.first_where(it => it.person_id == id) }
pub fn Booking.has(self, id: Str) -> Bool { @seats.any(seat => seat.person_id == id) }

pub fn Booking.total_points(self) -> Int { @seats.sum(seat => Int(seat.points)) }

// The highest tally among the attendees, if they all come.
pub fn Booking.highest(self) -> Int { @seats.map(seat => seat.tally_after()).max() else 0 }

pub fn start_of(date: time.Date, hour: Hour) -> Moment {
  claim result.micros() == (date.day_number() * 24 + hour) * 3_600_000_000

  date.start_of_day() + 1h * hour
}

// A title goes in a mail's subject, so it can't have a line break or another control character.
pub type Title = Text
  where not it.is_blank() and it.char_count() <= 100 and is_one_line(it),
    "Enter a title of up to 100 characters, on one line."

pub type Link = Text
  where is_web_address(it), "Enter a link that starts with https://, of up to 1,000 characters."

pub type Agenda = Text where it.char_count() <= 4_000, "Keep the agenda to 4,000 characters."

fn is_one_line(text: Str) -> Bool { text.bytes.all(byte => byte >= ' ' and byte != 127) }

fn is_web_address(text: Str) -> Bool {
  text.starts_with("https://") and 8 < text.size <= 1_000 and text.bytes.all(byte => byte > ' ')
}

// What a chair may change after booking.
pub data Details { title: Title, link: Link? = none, agenda: Agenda = "" }

// A held call has the ids of those who came.
pub type Status = booked | held(came: List<Text>) | canceled

// `series` has the id of every call that was booked with this one, its own included, earliest
// first. It's empty for a single call. The two counts tell its calendar files apart.
pub data Meeting {
  details: Details,
  booking: Booking,
  status: Status = :booked,
  booked_by: Text,
  series: List<Text> = [],
  times_brought_back: Size = 0,
  times_edited: Size = 0,
}

// These also go to the page. src/access.stet takes out what only chairs may see.
pub Seat is Json
pub Booking is Json
pub Details is Json
pub Status is Json
pub Meeting is Json

// As in "Call 3 of 6", given the call's own id. It's none for a single call.
pub fn Meeting.place_text(self, id: Text) -> Text? {
  "Call {1 + try @series.find(id)} of {@series.size}"
}

pub fn Meeting.was_attended_by(self, id: Str) -> Bool { @status is :held(came) and came.has(id) }

// What this call adds to someone's tally.
pub fn Meeting.points_earned(self, id: Str) -> Points {
  // Nobody is charged for a call that they missed, or that hasn't been held.
  claim if result > 0 { @status is :held(came) and came.has(id) and @booking.has(id) }

  // Whoever was booked and came gets the points that they were booked for.
  claim if @status is :held(came) and came.has(id) and @booking.has(id) {
    any seat in @booking.seats { seat.person_id == id and seat.points == result }
  }

  if @was_attended_by(id) { @booking.seat_of(id)?.points else 0 } else { 0 }
}

// A tally is never saved. It's added up from the calls each time, so it can't drift from them.
pub fn tally_of(meetings: [Meeting], id: Str) -> Int {
  claim if not meetings.any(meeting => meeting.was_attended_by(id)) { result == 0 }
  claim result == burden(meetings, id)

  meetings.sum(meeting => Int(meeting.points_earned(id)))
}

// The claims have their own version of `tally_of`, so that a slip in that one is noticed.
pub spec fn burden(meetings: [Meeting], id: Str) -> Int { meetings.sum(call => charge(call, id)) }

pub spec fn charge(call: Meeting, id: Str) -> Int {
  :held(came) = call.status else return 0
  seat = call.booking.seats.first_where(it => it.person_id == id) else return 0
  if came.has(id) { seat.points } else { 0 }
}

// Wherever a call is in the list, it adds its points once, and leaves the rest of the tally alone.
pub proof fn each_call_counts_once(meetings: [Meeting], at: Int, id: Str) {
  require 0 <= at < meetings.size
  claim tally_of(meetings, id)
    == tally_of(meetings[..at], id)
      + meetings[at].points_earned(id)
      + tally_of(meetings[at + 1..], id)
}

// What someone's tally will rise by if they come to every call that hasn't been recorded yet.
pub fn booked_points_of(meetings: [Meeting], id: Str) -> Int {
  claim result == pending(meetings, id)

  meetings.sum(meeting => {
    if meeting.status is :booked { Int(meeting.booking.seat_of(id)?.points else 0) } else { 0 }
  })
}

// What someone's tally will be if they come to all of those.
pub fn expected_total_of(meetings: [Meeting], id: Str) -> Int {
  claim result == burden(meetings, id) + pending(meetings, id)

  tally_of(meetings, id) + booked_points_of(meetings, id)
}

// The claims have their own version of `booked_points_of` too.
pub spec fn pending(meetings: [Meeting], id: Str) -> Int {
  meetings.sum(call => if call.status is :booked { points_in(call.booking, id) } else { 0 })
}

pub spec fn points_in(booking: Booking, id: Str) -> Int {
  booking.seats.first_where(seat => seat.person_id == id)?.points else 0
}
