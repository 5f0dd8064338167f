// The team that the scenes share. A scene starts on Monday 2027-03-01, just after 09:00 UTC.
//
// Everyone has the usual ratings, so these are the points for the hours that are open to all three:
//
//     UTC hour           04  05  06  07  08  13  14  15  16  17  18
//     Ana, UTC−08:00      2   2   3   4   5   5   4   3   1   0   0
//     Ben, UTC+01:00      5   4   3   1   0   0   0   0   0   1   1
//     Chitra, UTC+05:30   0   0   0   0   0   1   2   2   3   4   5
import calls { Edit, ExportCall, Seen }
import time
import server/scenarios { TestClient, wait }
import ../share/hours { Hour, Offset, Rating }
import ../share/meeting { Booking, Details, Status }
import ./account
import ./helpers/accounts { invited }
import ./meetings
import ./my_hours { HoursForm }
import ./planning
import ./roles { Role }

pub data Member { client: TestClient, id: Text }

// Ana is the chair.
pub data Team { ana: Member, ben: Member, chitra: Member }

pub fn three_continents() -> Team {
  Team {
    ana: member_at("Ana", -480, :chair),
    ben: member_at("Ben", 60),
    chitra: member_at("Chitra", 330),
  }
}

// The same, but Ana's clocks go forward on 14 March at 10:00 UTC, and Ben's on 28 March.
pub fn team_with_zones() -> Team {
  team = three_continents()
  team.ana.choose_zone("America/Los_Angeles")
  team.ben.choose_zone("Europe/Berlin")
  team
}

pub fn member_at(name: Str, offset: Offset, role: Role = :member) -> Member {
  (client, id) = invited(name, role)
  member = Member { client, id }
  member.move_to(offset)
  member
}

pub fn march(day: Int) -> time.Date { time.Date.of(2027, 3, day) else panic("there's no such day") }

pub fn Member.move_to(self, offset: Offset) {
  shown = @client.send(Server.my_hours.get()).shown
  var edited = copy shown
  (edited.offset, edited.zone) = (offset, none)
  _ = @client.send(Server.my_hours.save(Edit.of(shown, edited)))
}

pub fn Member.choosing_zone(self, zone: Str) -> ExportCall<HoursForm> {
  shown = @client.send(Server.my_hours.get()).shown
  Server.my_hours.save(Edit.of(shown, HoursForm { ..shown, zone }))
}

pub fn Member.choose_zone(self, zone: Str) { _ = @client.send(@choosing_zone(zone)) }

pub fn Member.rename(self, name: account.UserName) {
  _ = @client.send(Server.account.rename(Edit.of(@client.send(Server.account.me()).name, name)))
}

pub fn Member.rating(self, local_hours: [Hour], rating: Rating) -> ExportCall<HoursForm> {
  shown = @client.send(Server.my_hours.get()).shown
  var edited = copy shown
  for hour in local_hours { edited.ratings[hour] = rating }
  Server.my_hours.save(Edit.of(shown, edited))
}

pub fn Member.rate(self, local_hours: [Hour], rating: Rating) {
  _ = @client.send(@rating(local_hours, rating))
}

// What the planner offers for a call with everyone, at this hour of a day in March.
pub fn Team.offer(self, day: Int, hour: Hour) -> Booking {
  choices = @ana.client.send(Server.planning.plan(march(day), none)).choices
  copy (choices.first_where(choice => choice.hour == hour) else panic("that hour isn't open"))
}

pub fn booking_of(offer: Booking, title: Str = "Sync") -> ExportCall<Text> {
  Server.planning.book(Seen.of(offer), Details { title })
}

// Returns the call's id.
pub fn Team.book(self, day: Int, hour: Hour, title: Str = "Sync") -> Text {
  @ana.client.send(booking_of(@offer(day, hour), title))
}

pub fn recording_of(id: Str, came: [Member], seen: Status = :booked) -> ExportCall<()> {
  Server.meetings.record(id, Seen.of(seen), came.map(member => member.id))
}

// In the order Ana, Ben, Chitra.
pub fn Team.tallies(self) -> List<Int> {
  timelines = @ana.client.send(Server.planning.plan(none, none)).timelines
  [@ana, @ben, @chitra].map(
    member => timelines.first_where(it => it.id == member.id)?.tally else never
  )
}

// A larger team, nine days into its daily calls. It also suits screenshots with `stet eval`.
pub fn busy_team() -> Team {
  team = three_continents()
  others =
    [("Amara", 180), ("Joao", -180), ("Mei", 480)].map(((name, offset)) => member_at(name, offset))
  everyone = [copy team.ana, copy team.ben, copy team.chitra] + others
  others[0].rate([16, 17], :forbidden)
  for day in 0..11 {
    date = march(2).plus_days(day) else never
    offer = copy team.ana.client.send(Server.planning.plan(date, none)).choices[if day == 4 {
      1
    } else {
      0
    }]

    id = team.ana.client.send(
      booking_of(offer, ["Maintainers' sync", "Release planning", "Issue triage"][day % 3])
    )
    if day >= 9 { continue }
    wait(if day == 0 { 48h } else { 24h })
    if day < 8 {
      team.ana.client.send(recording_of(id, everyone.filter(it => it.id != everyone[day % 6].id)))
    }
  }

  team
}
