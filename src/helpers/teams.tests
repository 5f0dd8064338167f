// The teams that the scenes share. Ana is the chair of each, and everyone has the usual ratings. A
// scene starts on Monday 2027-03-01, just after 09:00 UTC.
import server/scenarios { wait }
import ../../share/hours { Hour }
import ../../share/meeting { Details }
import ./actions { Member, booking_of, member_at, recording_of }

// ## With Chitra

pub data TeamWithChitra { ana: Member, ben: Member, chitra: Member }

// Their offsets are fixed, and these are the points for the hours that are open to all three:
//
//     UTC hour           04  05  06  07  08  13  14  15  16  17  18
//     Ana, UTC−08:00      2   2   3   4   5   5   4   3   1   0   0
//     Ben, UTC+01:00      5   4   3   1   0   0   0   0   0   1   1
//     Chitra, UTC+05:30   0   0   0   0   0   1   2   2   3   4   5
pub fn three_continents() -> TeamWithChitra {
  TeamWithChitra {
    ana: member_at("Ana", -480, :chair),
    ben: member_at("Ben", 60),
    chitra: member_at("Chitra", 330),
  }
}

// The same, but Ana's clocks go forward on 14 March at 10:00 UTC, and Ben's on 28 March.
pub fn team_with_zones() -> TeamWithChitra {
  team = three_continents()
  team.ana.choose_zone("America/Los_Angeles")
  team.ben.choose_zone("Europe/Berlin")
  team
}

// A larger team, nine days into its daily calls. It also suits screenshots with `stet eval`.
pub fn busy_team() -> TeamWithChitra {
  team = three_continents()
  others =
    [("Amara", 180), ("Joao", -180), ("Mei", 480)].map(((name, offset)) => member_at(name, offset))
  everyone = [copy team.ana, copy team.ben, copy team.chitra] + others
  others[0].rate([16, 17], :forbidden)
  for day in 0..11 {
    offer = copy team.ana.offers(2 + day)[if day == 4 { 1 } else { 0 }]
    title = ["Maintainers' sync", "Release planning", "Issue triage"][day % 3]
    id = team.ana.client.send(booking_of(offer, Details { title }))
    if day >= 9 { continue }
    wait(if day == 0 { 48h } else { 24h })
    if day < 8 {
      team.ana.client.send(recording_of(id, everyone.filter(it => it.id != everyone[day % 6].id)))
    }
  }

  team
}

// ## With Kenji

pub data TeamWithKenji { ana: Member, ben: Member, kenji: Member }

// Ana and Ben have the same zones as above, and Kenji has the fixed offset UTC+09:00.
pub fn team_with_kenji() -> TeamWithKenji {
  team = TeamWithKenji {
    ana: member_at("Ana", -480, :chair),
    ben: member_at("Ben", 60),
    kenji: member_at("Kenji", 540),
  }

  team.ana.choose_zone("America/Los_Angeles")
  team.ben.choose_zone("Europe/Berlin")
  team
}

// It's 08:00 UTC, which is forbidden to Ana once her clocks have changed.
pub fn TeamWithKenji.leave_kenji_one_hour(self) {
  @kenji.rate(List.filled_by(24, hour => Hour(hour)), :forbidden)
  @kenji.rate([17], :fine)
}

// "The call" is for all three, at 06:00 UTC on 3 March, and costs 3, 3 and 0. Returns its id.
pub fn TeamWithKenji.book_the_call(self) -> Text {
  @ana.book(3, 6, link: "https://meet.example/abc", agenda: "Version 2.0")
}
