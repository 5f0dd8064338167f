// What someone on the team does in a scene. A day is one in March 2027, and an hour is in UTC
// unless it's called local. A helper that returns an ExportCall leaves it for the test to send.
import calls { Edit, ExportCall, Seen }
import time
import server/scenarios { TestClient }
import ../../share/hours { Hour, Offset, Rating }
import ../../share/meeting { Booking, Details, Link, Meeting, Status }
import ../account
import ../meetings
import ../my_hours { HoursForm }
import ../planning
import ../roles { Role }
import ../series { Preview }
import ../turns { Changes, DateCount, Weeks }
import ./accounts { invited }

pub data Member { client: TestClient, id: Text }

// They've saved the usual ratings.
pub fn member_at(name: Str, offset: Offset, role: Role = :member) -> Member {
  (client, id) = invited(name, role)
  member = Member { client, id }
  member.move_to(offset)
  member
}

pub fn march(day: Int) -> time.Date { time.Date.of(2027, 3, day) else panic("there's no such day") }

// ## Their own name and hours

pub fn Member.move_to(self, offset: Offset) {
  shown = @client.send(Server.my_hours.get()).shown
  var edited = copy shown
  (edited.offset, edited.zone) = (offset, none)
  _ = @client.send(Server.my_hours.save(Edit.of(shown, edited)))
}

pub fn Member.choosing_zone(self, zone: Str) -> ExportCall<HoursForm> {
  shown = @client.send(Server.my_hours.get()).shown
  Server.my_hours.save(Edit.of(shown, HoursForm { ..shown, zone }))
}

pub fn Member.choose_zone(self, zone: Str) { _ = @client.send(@choosing_zone(zone)) }

pub fn Member.rename(self, name: account.UserName) {
  _ = @client.send(Server.account.rename(Edit.of(@client.send(Server.account.me()).name, name)))
}

pub fn Member.rating(self, local_hours: [Hour], rating: Rating) -> ExportCall<HoursForm> {
  shown = @client.send(Server.my_hours.get()).shown
  var edited = copy shown
  for hour in local_hours { edited.ratings[hour] = rating }
  Server.my_hours.save(Edit.of(shown, edited))
}

pub fn Member.rate(self, local_hours: [Hour], rating: Rating) {
  _ = @client.send(@rating(local_hours, rating))
}

// ## A chair's planner
// Without `ids`, a call is for everyone who can be booked.

// There's one for each open hour, with the suggested one first.
pub fn Member.offers(self, day: Int, ids: List<Text>? = none) -> List<Booking> {
  @client.send(Server.planning.plan(march(day), ids)).choices
}

pub fn Member.offer(self, day: Int, hour: Hour, ids: List<Text>? = none) -> Booking {
  copy (@offers(day, ids).first_where(it => it.hour == hour) else panic("that hour isn't open"))
}

pub fn booking_of(
  offer: Booking,
  details: Details = Details { title: "Sync" },
) -> ExportCall<Text> {
  Server.planning.book(Seen.of(offer), details)
}

// Books one call, and returns its id.
pub fn Member.book(
  self,
  day: Int,
  hour: Hour,
  title: Str = "Sync",
  ids: List<Text>? = none,
  link: Link? = none,
  agenda: Str = "",
) -> Text {
  @client.send(booking_of(@offer(day, hour, ids), Details { title, link, agenda }))
}

// Of everyone who can be booked, from west to east.
pub fn Member.tallies(self) -> List<Int> {
  @client.send(Server.planning.plan(none, none)).timelines.map(it => it.tally)
}

// ## A chair's series

// It's for everyone. With no arguments it's "the six", which are the weekly dates from 2 March.
pub fn Member.preview(
  self,
  day: Int = 2,
  gap: Weeks = 1,
  count: DateCount = 6,
  changes: Changes = Changes {},
) -> Preview {
  @client.send(Server.series.preview(march(day), gap, count, none, changes))
}

pub fn hours_of(shown: Preview) -> List<Hour> { shown.bookings.map(booking => booking.hour) }

pub fn totals_before(shown: Preview) -> List<Int> { shown.attendees.map(it => it.before) }

pub fn final_totals(shown: Preview) -> List<Int> {
  (shown.bookings.last() else never).seats.map(seat => seat.tally_after())
}

pub fn booking_all_of(
  shown: Preview,
  details: Details = Details { title: "Sync" },
) -> ExportCall<List<Text>> {
  Server.series.book(shown.outline, Seen.of(shown.bookings), details)
}

// Returns the calls' ids.
pub fn Member.book_series(self, shown: Preview) -> List<Text> {
  @client.send(booking_all_of(shown))
}

// ## Calls that are booked

pub fn Member.call(self, id: Str) -> Meeting { @client.send(Server.meetings.one(id)) }
pub fn Member.call_count(self) -> Int { @client.send(Server.meetings.list()).size }
pub fn Member.cancel(self, id: Str) { @client.send(Server.meetings.cancel(id)) }
pub fn Member.bring_back(self, id: Str) { @client.send(Server.meetings.bring_back(id)) }

pub fn recording_of(id: Str, came: [Member], seen: Status = :booked) -> ExportCall<()> {
  Server.meetings.record(id, Seen.of(seen), came.map(member => member.id))
}
