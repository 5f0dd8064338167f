// The team that the scenes about a series share. Ana's clocks go forward on 14 March, and Ben's on
// 28 March. "The six" is their weekly series of six dates from 2 March.
import calls { ExportCall, Seen }
import ../share/hours { Hour }
import ../share/meeting { Booking, Details, Meeting }
import ./meetings
import ./planning
import ./sample_team { Member, booking_of, march, member_at }
import ./series { Changes, DateCount, Preview, Weeks }

// Ana is the chair.
pub data Trio { ana: Member, ben: Member, kenji: Member }

pub fn trio() -> Trio {
  team = Trio {
    ana: member_at("Ana", -480, :chair),
    ben: member_at("Ben", 60),
    kenji: member_at("Kenji", 540),
  }

  team.ana.choose_zone("America/Los_Angeles")
  team.ben.choose_zone("Europe/Berlin")
  team
}

// It's 08:00 UTC, which is forbidden to Ana once her clocks have changed.
pub fn Trio.leave_kenji_one_hour(self) {
  @kenji.rate(List.filled_by(24, hour => Hour(hour)), :forbidden)
  @kenji.rate([17], :fine)
}

// A series for all three, from this day in March.
pub fn Trio.preview(
  self,
  day: Int = 2,
  gap: Weeks = 1,
  count: DateCount = 6,
  changes: Changes = Changes {},
) -> Preview {
  @ana.client.send(Server.series.preview(march(day), gap, count, none, changes))
}

pub fn hours_of(shown: Preview) -> List<Hour> { shown.bookings.map(booking => booking.hour) }

pub fn totals_before(shown: Preview) -> List<Int> { shown.attendees.map(it => it.before) }

pub fn final_totals(shown: Preview) -> List<Int> {
  (shown.bookings.last() else never).seats.map(seat => seat.tally_after())
}

pub fn booking_all_of(
  shown: Preview,
  details: Details = Details { title: "Sync" },
) -> ExportCall<List<Text>> {
  Server.series.book(shown.outline, Seen.of(shown.bookings), details)
}

// Returns the calls' ids.
pub fn Trio.book(self, shown: Preview) -> List<Text> { @ana.client.send(booking_all_of(shown)) }

pub fn Trio.book_single(self, day: Int, hour: Hour, ids: List<Text>? = none) -> Booking {
  choices = @ana.client.send(Server.planning.plan(march(day), ids)).choices
  offer = choices.first_where(it => it.hour == hour) else panic("that hour isn't open")
  _ = @ana.client.send(booking_of(offer))
  copy offer
}

// "The call" is for all three, at 06:00 UTC on 3 March, and costs 3, 3 and 0. Returns its id.
pub fn Trio.book_the_call(self) -> Text {
  choices = @ana.client.send(Server.planning.plan(march(3), none)).choices
  offer = choices.first_where(it => it.hour == 6) else panic("that hour isn't open")
  details = Details { title: "Sync", link: "https://meet.example/abc", agenda: "Version 2.0" }
  @ana.client.send(Server.planning.book(Seen.of(offer), details))
}

pub fn Trio.cancel(self, id: Str) { @ana.client.send(Server.meetings.cancel(id)) }
pub fn Trio.bring_back(self, id: Str) { @ana.client.send(Server.meetings.bring_back(id)) }
pub fn Trio.call(self, id: Str) -> Meeting { @ana.client.send(Server.meetings.one(id)) }

pub fn Trio.call_count(self) -> Int { @ana.client.send(Server.meetings.list()).size }

// In the order Ana, Ben, Kenji.
pub fn Trio.tallies(self) -> List<Int> {
  @ana.client.send(Server.planning.plan(none, none)).timelines.map(it => it.tally)
}
