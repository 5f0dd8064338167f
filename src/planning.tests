import calls { Edit }
import tasks
import test_tabs { BrowserTab, css, open_blank_tab }
import server/scenarios { anonymous, kill, start, wait }
import ../share/hours { Points }
import ./helpers/accounts { invited, joined, sign_in_by_form, signed_in }
import ./helpers/actions { booking_of, march, member_at }
import ./helpers/screens { the_third }
import ./helpers/teams { TeamWithChitra, team_with_kenji, team_with_zones, three_continents }
import ./main { play }
import ./meetings
import ./my_hours { HoursForm }
import ./people

with scenarios

fn ranked_hours(team: TeamWithChitra, day: Int, ids: List<Text>? = none) -> List<Hour> {
  team.ana.offers(day, ids).map(choice => choice.hour)
}

test "the open hours are ranked, and each has everyone's points" {
  play(() => {
    team = three_continents()
    expect ranked_hours(team, 2) == [16, 15, 6, 7, 17, 5, 14, 8, 13, 18, 4]
    expect ranked_hours(team, 16) == ranked_hours(team, 2)  // A fixed offset never changes.
    expect team.ana.offer(2, 16).seats.map(seat => seat.points) == [1, 0, 3]
    expect (team.ana.offer(2, 4).suggested_hour, team.ana.offer(2, 4).suggested_highest) == (16, 3)
  })
}

test "an hour that has begun isn't offered, and can't be booked from an old screen" {
  play(() => {
    team = three_continents()
    expect ranked_hours(team, 1) == [16, 15, 17, 14, 13, 18]
    offer = team.ana.offer(1, 13)
    wait(4h)
    expect team.ana.client.send(booking_of(offer)) fails e
      and e.message == "That hour has already begun."
    wait(24h)
    expect ranked_hours(team, 1).is_empty()
  })
}

test "a booking is refused if a rating has changed since the chair saw it" {
  play(() => {
    team = three_continents()
    stale = booking_of(team.ana.offer(2, 16))
    team.ben.rate([17], :tiring)
    expect team.ana.client.send(stale) fails e and e.code == "changed_elsewhere"
    team.ben.rate([17], :forbidden)
    expect team.ana.client.send(stale) fails e
      and e.message == "Ben has marked that hour as forbidden."
  })
}

test "a chair can't make up the points, the suggestion or the attendees" {
  play(() => {
    team = three_continents()
    offer = team.ana.offer(2, 18)
    var (cheaper, praised) = (copy offer, copy offer)
    cheaper.seats[2].points = 0
    praised.suggested_hour = 18
    at_night = Booking { ..offer, hour: 10 }
    alone = Booking { ..offer, seats: [offer.seats[0]] }
    twice = Booking { ..offer, seats: offer.seats + [offer.seats[0]] }
    chair = team.ana.client
    for forged in [cheaper, praised] {
      expect chair.send(booking_of(forged)) fails e and e.code == "changed_elsewhere"
    }

    expect chair.send(booking_of(at_night)) fails e
      and e.message == "Ana has marked that hour as forbidden."
    expect chair.send(booking_of(alone)) fails e
      and e.message == "A call needs at least two attendees."
    expect chair.send(booking_of(twice)) fails e and e.kind is :invalid
    expect ranked_hours(team, 2).has(18)
  })
}

test "only those on the team who have saved their hours can be booked" {
  play(() => {
    team = three_continents()
    (_, _) = (invited("Dee"), joined("stranger"))
    offer = team.ana.offer(2, 16)
    signed_in("admin").send(Server.people.set_disabled(team.ben.id, true))

    shown = team.ana.client.send(Server.planning.plan(none, none))
    expect shown.timelines.map(it => it.name) == ["Ana", "Chitra"]
    expect shown.candidates.map(it => it.name).sorted() == ["Admin", "Ana", "Chitra", "Dee"]
    expect team.ana.client.send(booking_of(offer)) fails e
      and e.message.contains("has left the team")
  })
}

test "only a chair can plan or book" {
  play(() => {
    team = three_continents()
    (planning, booking) = (Server.planning.plan(none, none), booking_of(team.ana.offer(2, 16)))
    for other in [copy team.ben.client, joined("stranger")] {
      expect other.send(planning) fails e and e.kind is :forbidden
      expect other.send(booking) fails e and e.kind is :forbidden
    }

    expect anonymous().send(booking) fails e and e.kind is :signed_out
  })
}

test "a call takes up its hour for its attendees alone" {
  play(() => {
    team = three_continents()
    _ = team.ana.book(2, 16)
    (dee, eli) = (member_at("Dee", 0), member_at("Eli", 0))
    expect not ranked_hours(team, 2, [dee.id, team.ben.id]).has(16)
    expect ranked_hours(team, 2, [dee.id, eli.id]).has(16) and ranked_hours(team, 3).has(16)
  })
}

test "when chairs race for one hour, just one of them gets it" {
  play(() => {
    team = three_continents()
    chairs = [copy team.ana.client, signed_in("admin"), invited("Dee", :chair).0]
    booking = booking_of(team.ana.offer(2, 16))
    simulate(only: [], () => {
      replies = tasks.map_index(chairs.size, i => chairs[i].post_call(booking))
      expect replies.count(reply => reply.status() == 200) == 1
      expect replies.count(reply => reply.contains("Ana already has a call at that hour.")) == 2
    })
  })
}

test "an hour that's rated as it's booked is either booked at the old points, or refused" {
  play(() => {
    team = three_continents()
    (booking, rating) = (booking_of(team.ana.offer(2, 16)), team.chitra.rating([22], :brutal))
    simulate(only: [], () => {
      replies = tasks.map_index(2, i => {
        if i == 0 {
          team.ana.client.post_call(booking)
        } else {
          team.chitra.client.post_call(rating)
        }
      })

      expect replies[1].status() == 200
      expect replies[0].status() == 200 or replies[0].contains("changed_elsewhere")
      chitra = copy team.ana.client.send(Server.planning.plan(march(2), none)).timelines[2]
      expect chitra.booked_points == if replies[0].status() == 200 { 3 } else { 0 }
    })
  })
}

test "a booking that's sent again after a crash is made once" {
  play(() => {
    team = three_continents()
    (same_call, booking) =
      (team.ana.client.with_header("idempotency-key", "k1"), booking_of(team.ana.offer(2, 16)))
    _ = simulate(() => same_call.post_call(booking))
    id = same_call.send(booking)
    kill()
    start([])
    expect same_call.send(booking) == id
    expect team.ana.client.send(Server.planning.plan(none, none)).timelines[2].booked_points == 3
  })
}

// ## Through the page

test "a chair reads why an hour is suggested, and books it" with test_tabs {
  play(() => {
    team = three_continents()
    tab = team.ana.client.open_tab("/plan")
    tab.type("Date in UTC", "2027-03-09")
    tab.press("enter")
    expect tab.is_visible("Suggested hour") and tab.is_visible("Tue 9 Mar, 16:00 UTC")
    expect tab.texts(css(".reasons li")) == [
      "It leaves the highest tally at 3 (Chitra), and no open hour leaves it lower.",
      "The next best, 15:00 UTC, leaves the 2nd highest tally at 2 instead of 1.",
    ]
    expect tab.texts(css(".effects .local"))
      == ["Tue 9 Mar, 08:00", "Tue 9 Mar, 17:00", "Tue 9 Mar, 21:30"]
    expect tab.texts(css(".effects .sum")) == ["0 + 1 = 1", "0 + 0 = 0", "0 + 3 = 3"]

    tab.click("Book 16:00 UTC")
    tab.type("Title", "Release planning")
    tab.type("Link to join (optional)", "http://meet.example/abc")
    tab.click("Book the call")
    expect tab.has_text(css("dialog"), "Enter a link that starts with https://")
    tab.type("Link to join (optional)", "https://meet.example/abc")
    tab.click("Book the call")
    expect tab.texts(css("h1")) == ["Release planning"]
    expect tab.attribute("Join the call", "href") == "https://meet.example/abc"

    tab.click("Plan")
    expect tab.has_text(css(".booked"), "until they're held: Ana 1, Chitra 3.")
  })
}

test "if just one hour is open, the planner says so" with test_tabs {
  play(() => {
    team = team_with_kenji()
    team.leave_kenji_one_hour()
    tab = team.ana.client.open_tab(the_third)
    expect tab.is_visible("Suggested hour") and tab.is_visible("Wed 3 Mar, 08:00 UTC")
    expect tab.texts(css(".effects .sum")) == ["0 + 5 = 5", "0 + 0 = 0", "0 + 0 = 0"]
    expect tab.texts(css(".reasons li"))
      == ["It leaves the highest tally at 5 (Ana).", "No other hour is open."]
  })
}

test "when no hour suits everyone, the chair is told who could be left out" with test_tabs {
  play(() => {
    team = three_continents()
    team.ben.rate([5, 6, 7, 8, 9, 14, 15, 16, 17, 18, 19], :forbidden)
    tab = team.ana.client.open_tab("/plan")
    expect tab.is_visible("No hour on that date is open to everyone.")
    expect tab.texts(css(".empty button")) == [
      "Leave out Ana to open 4 hours",
      "Leave out Ben to open 15 hours",
      "Leave out Chitra to open 5 hours",
    ]

    tab.click("Leave out Ben to open 15 hours")
    expect tab.texts(css(".effects .name")) == ["Ana", "Chitra"]

    // Today, only the hours that are still to come are counted.
    tab.visit("/plan?date=2027-03-01")
    expect tab.is_visible("Leave out Ben to open 6 hours")
    tab.visit("/plan?date=2027-02-28")
    expect tab.is_visible("No hours are left on that date. Choose a later one.")
  })
}

test "a chair removes and adds attendees, and is told if there are too few" with test_tabs {
  play(() => {
    tab = three_continents().ana.client.open_tab("/plan")
    expect tab.is_visible("Can't be booked until they've saved their hours: Admin.")
    for _ in 0..3 { tab.press_in(css("#attendees"), "backspace") }
    tab.reload()
    expect tab.is_visible("Choose at least two attendees.") and tab.count(css(".chip")) == 0
    for name in ["Ben", "Chitra"] {
      tab.type(css("#attendees"), name)
      tab.click(css("[role=option]", text: name))
    }

    expect tab.is_visible("Tue 2 Mar, 08:00 UTC")
    expect tab.has_text(
      css(".reasons"),
      "09:00 UTC, is just as fair, and a tie goes to the earlier hour.",
    )
  })
}

test "a chair whose hour is forbidden while they type is told, and keeps their typing"
    with test_tabs {
  play(() => {
    team = three_continents()
    tab = team.ana.client.open_tab("/plan")
    tab.click("Book 16:00 UTC")
    tab.type("Title", "Sync")
    team.ben.rate([17], :forbidden)
    wait(15s)
    tab.click("Book the call")
    expect tab.is_visible("Ben has marked that hour as forbidden.") and tab.value("Title") == "Sync"
    tab.click("Back")
    expect tab.is_visible("Tue 2 Mar, 15:00 UTC")
  })
}

test "the map shows each person's day, and which hours can't be chosen" with test_tabs {
  play(() => {
    team = three_continents()
    _ = team.ana.book(1, 17)
    tab = team.ana.client.open_tab("/plan?date=2027-03-01")
    expect tab.texts(css(".who small"))
      == ["UTC−08:00 · tally 0", "UTC+01:00 · tally 0", "UTC+05:30 · tally 0"]
    expect tab.texts(css(".best .cell small")) == ["08:00", "17:00", "21:30"]
    expect tab.texts(css(".best .cell b")) == ["1", "0", "3"]
    expect tab.texts(css(".highest")).join("") == "–––––––––––––5433–5–––––"
    expect tab.count(css(".cell.rated-forbidden")) == 4 + 4 + 5
      and tab.count(css(".cell.busy")) == 3
    expect tab.is_visible(
      "Of the 24 hours: 5 open to everyone, 10 already begun, 8 forbidden to someone, 1 taken by another call."
    )
    expect tab.is_disabled("08:00 UTC, already begun")
    expect tab.is_disabled("10:00 UTC, not open to Ana")

    tab.click("14:00 UTC, ranked 3rd")
    expect tab.is_visible("Ranked 3rd of 5") and tab.is_visible("Book 14:00 UTC")
    expect tab.has_text(
      css(".reasons"),
      "Beside the suggested 16:00 UTC, it leaves the highest tally at 4 instead of 3.",
    )
  })
}

fn is_in_sight_on_map(tab: BrowserTab, hour: Str) -> Bool {
  (map, names) = (tab.bounding_box(css("#map")), tab.bounding_box(css("#map .names")))
  column = tab.bounding_box(css("#map [aria-label^='{hour}']"))
  names.x + names.width <= column.x and column.x + column.width <= map.x + map.width
}

test "on a phone, the map scrolls to the chosen hour, and the page stays at its top"
    with test_tabs {
  play(() => {
    tab = three_continents().ana.client.open_tab("/")
    tab.resize(390, 800)
    tab.click("Plan")
    wait(1s)
    expect is_in_sight_on_map(tab, "16:00") and not is_in_sight_on_map(tab, "04:00")
    expect tab.bounding_box(css("h1")).y > 0.0

    // An hour that's tapped stays under the finger.
    tapped_at = tab.bounding_box("15:00 UTC, ranked 2nd").x
    tab.click("15:00 UTC, ranked 2nd")
    wait(1s)
    expect tab.bounding_box("15:00 UTC, ranked 2nd").x == tapped_at

    tab.click("04:00 UTC")
    wait(1s)
    expect is_in_sight_on_map(tab, "04:00")
    tab.visit("/plan?hour=18")
    wait(1s)
    expect is_in_sight_on_map(tab, "18:00")
  })
}

test "the table lists the open hours in order, and a row chooses its hour" with test_tabs {
  play(() => {
    tab = three_continents().ana.client.open_tab("/plan?date=2027-03-01")
    expect tab.texts(css("tbody tr:nth-child(3) td"))
      == ["17:00 UTC", "3", "4", "Chitra", "5", "Ben +1, Chitra +4"]
    expect tab.texts(css("tbody td:nth-child(3)")) == ["3", "3", "4", "4", "5", "5"]
    tab.click("13:00 UTC")
    expect tab.is_visible("Ranked 5th of 6") and tab.is_visible("Book 13:00 UTC")
  })
}

test "a chair who is told to check the ranking again needn't type the call in again"
    with test_tabs {
  play(() => {
    team = three_continents()
    tab = team.ana.client.open_tab("/plan")
    tab.click("Book 16:00 UTC")
    tab.type("Title", "Sync")
    tab.type("Agenda (optional)", "Version 2.0")
    team.ben.rate([17], :tiring)
    wait(15s)
    tab.click("Book the call")
    expect tab.has_text(css("dialog"), "Check the ranking again.")
    tab.click("Back")
    tab.click("Book 15:00 UTC")
    expect (tab.value("Title"), tab.value("Agenda (optional)")) == ("Sync", "Version 2.0")
    tab.click("Book the call")
    expect tab.texts(css("h1")) == ["Sync"] and tab.is_visible("Version 2.0")

    // The next call starts blank.
    tab.click("Plan")
    tab.click("Book 06:00 UTC")
    expect (tab.value("Title"), tab.value("Agenda (optional)")) == ("", "")
  })
}

// ## When the clocks change

// 08:00 UTC is midnight in Los Angeles until the clocks go forward on 14 March, and then 01:00.
test "an hour that will be forbidden once my clocks have changed isn't offered" with test_tabs {
  play(() => {
    ((ana, _), _, tab) = (invited("Ana", :chair), member_at("Ben", 60), open_blank_tab())
    tab.set_time_zone("America/Los_Angeles")
    tab.visit("/hours")
    sign_in_by_form(tab, "ana", "a-password")
    tab.click("Save my hours")
    expect ana.send(Server.planning.plan(march(9), none)).choices.any(it => it.hour == 8)
    expect not ana.send(Server.planning.plan(march(16), none)).choices.any(it => it.hour == 8)
  })
}

fn points_for(team: TeamWithChitra, day: Int, hour: Hour) -> List<Points> {
  team.ana.offer(day, hour).seats.map(seat => seat.points)
}

test "each hour is priced by the clocks as they'll be then" {
  play(() => {
    team = team_with_zones()
    expect ranked_hours(team, 9) == [16, 15, 6, 7, 17, 5, 14, 8, 13, 18, 4]
    expect points_for(team, 9, 16) == [1, 0, 3]

    expect ranked_hours(team, 16) == [15, 16, 14, 13, 17, 5, 6, 7, 12, 18, 4]
    expect points_for(team, 16, 15) == [1, 0, 2]
    a_week_later = Booking { ..team.ana.offer(9, 8), date: march(16) }
    expect team.ana.client.send(booking_of(a_week_later)) fails e
      and e.message == "Ana has marked that hour as forbidden."

    expect (points_for(team, 14, 8)[0], points_for(team, 14, 12)[0]) == (5, 5)
    expect points_for(team, 30, 3) == [2, 5, 1] and points_for(team, 30, 16) == [0, 1, 3]
  })
}

test "on the day of a change, the planner gives local times for each hour" with test_tabs {
  play(() => {
    tab = team_with_zones().ana.client.open_tab("/plan?date=2027-03-14&hour=8")
    expect tab.texts(css(".cell:nth-child(2) small"))[8..13].join(" ")
      == "00:00 01:00 03:00 04:00 05:00"
    expect tab.texts(css(".effects .local"))[0] == "Sun 14 Mar, 00:00"
    expect tab.texts(css(".who small"))[0] == "UTC−08:00 · tally 0"
    tab.click("12:00 UTC")
    expect tab.texts(css(".effects .local"))[0] == "Sun 14 Mar, 05:00"
    expect tab.texts(css(".who small"))[0] == "UTC−07:00 · tally 0"
  })
}

// Manila's clocks were once nearly 16 hours behind UTC, and nobody's were set in quarter hours.
test "the planner takes the first and last dates that there are, with zones" with test_tabs {
  play(() => {
    team = team_with_zones()
    team.chitra.choose_zone("Asia/Manila")
    tab = team.ana.client.open_tab("/plan?date={each("0000-01-01", "1800-06-01")}")
    expect tab.is_visible("No hours are left on that date. Choose a later one.")
    expect tab.texts(css(".who small"))
      == ["UTC−15:57 · tally 0", "UTC−07:53 · tally 0", "UTC+00:53 · tally 0"]

    tab.visit("/plan?date=9999-07-01&hour=16")
    expect tab.texts(css(".effects .local"))[0] == "Thu 1 Jul, 09:00"
    tab.visit("/plan?date=9999-12-31&hour=16")
    tab.click("Book 16:00 UTC")
    tab.type("Title", "The last call")
    tab.click("Book the call")
    expect tab.texts(css("tbody td:nth-child(2)"))
      == ["Fri 31 Dec, 08:00", "Fri 31 Dec, 17:00", "Sat 1 Jan, 00:00"]
  })
}

test "an hour that a zone forbids as it's booked is either booked at the old offset, or refused" {
  play(() => {
    team = three_continents()
    (ana, booking) = (team.ana.client, booking_of(team.ana.offer(16, 8)))
    shown = ana.send(Server.my_hours.get()).shown
    moving =
      Server.my_hours.save(Edit.of(shown, HoursForm { ..shown, zone: "America/Los_Angeles" }))
    simulate(only: [], () => {
      replies =
        tasks.map_index(2, i => if i == 0 { ana.post_call(booking) } else { ana.post_call(moving) })
      offsets = ana.send(Server.meetings.list()).map(it => it.my_seat?.offset else never)
      expect replies[1].status() == 200
      if replies[0].status() == 200 {
        expect offsets == [-480]
      } else {
        expect offsets.is_empty() and replies[0].contains("Ana has marked that hour as forbidden.")
      }
    })
  })
}
