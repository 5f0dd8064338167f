// What a call's page shows, and to whom.
import test_tabs { BrowserTab, css }
import server/scenarios { anonymous, wait }
import ./helpers/accounts { joined, signed_in }
import ./helpers/actions { member_at, recording_of }
import ./helpers/screens { table_column }
import ./helpers/teams { TeamWithChitra, team_with_kenji, three_continents }
import ./main { play }
import ./meetings { Stage }
import ./team

with scenarios

test "a call shows each attendee's local time and points" with test_tabs {
  play(() => {
    team = three_continents()
    tab = team.chitra.client.open_tab("/calls/{team.ana.book(2, 16)}")
    expect tab.is_visible("Tue 2 Mar 2027, 16:00 UTC · booked by Ana")
    expect tab.texts(css(".headline strong")) == ["Tue 2 Mar, 21:30"]
    expect tab.is_visible("It adds 3 points to your tally if you come.")
    expect tab.texts(css("tbody .name")) == ["Ana", "Ben", "Chitra"]
    expect table_column(tab, 2) == ["Tue 2 Mar, 08:00", "Tue 2 Mar, 17:00", "Tue 2 Mar, 21:30"]
    expect table_column(tab, 3) == ["1", "0", "3"]
    expect tab.has_text(css(".reason"), "This was the suggested hour.")
  })
}

test "an attendee adds a call to their calendar" with test_tabs {
  play(() => {
    team = three_continents()
    tab = team.ben.client.open_tab("/calls/{team.ana.book(2, 16, "Bugs, and more")}")
    tab.click("Add to my calendar")
    lines = tab.downloads()[0].text().lines().map(line => Text(line))
    expect lines.has("DTSTART:20270302T160000Z") and lines.has("DURATION:PT1H")
    expect lines.has(`SUMMARY:Bugs\, and more`) and lines.has("STATUS:CONFIRMED")
  })
}

test "a member can read a call that they aren't in" with test_tabs {
  play(() => {
    id = three_continents().ana.book(2, 16)
    tab = signed_in("admin").open_tab("/calls/{id}")
    expect tab.is_visible("You aren't booked into this call.") and tab.count(css(".headline")) == 0
    tab.visit("/calls/unknown")
    expect tab.is_visible("There's no such call.")
  })
}

test "everyone can see that a chair passed over the suggestion" with test_tabs {
  play(() => {
    team = three_continents()
    id = team.ana.book(2, 4)
    (tab, chairs) =
      (team.ben.client.open_tab("/calls/{id}"), team.ana.client.open_tab("/calls/{id}"))
    expect table_column(tab, 2)[0] == "Mon 1 Mar, 20:00"
    reason = "The chair chose this over the suggested 16:00 UTC. When it was booked, it stood to leave the highest tally at 5"
    expect tab.texts(css(".reason")) == ["{reason}."]
    expect chairs.texts(css(".reason")) == ["{reason}, against 3 for the suggestion."]
  })
}

test "new ratings and a new offset leave a booked call as it was" with test_tabs {
  play(() => {
    team = three_continents()
    id = team.ana.book(2, 16)
    booked = team.ben.call(id)
    team.ben.rate([17], :brutal)
    team.chitra.move_to(600)
    expect team.ben.call(id) == booked

    tab = team.chitra.client.open_tab("/calls/{id}")
    expect tab.texts(css(".headline strong")) == ["Wed 3 Mar, 02:00"]
    expect tab.has_text(css(".alert"), "This is now in one of your forbidden hours.")
    expect table_column(tab, 3) == ["1", "0", "3"]
  })
}

test "a newcomer or a visitor can't see a call or the team" {
  play(() => {
    (id, newcomer) = (three_continents().ana.book(2, 16), joined("stranger"))
    expect newcomer.send(Server.meetings.one(id)) fails e and e.kind is :forbidden
    expect newcomer.send(Server.team.list()) fails e and e.kind is :forbidden
    expect anonymous().send(Server.meetings.one(id)) fails e and e.kind is :signed_out
  })
}

// ## Joining a call

// It's on Monday at 14:00 UTC, for Ana and Ben.
fn call_with_link(team: TeamWithChitra) -> Text {
  team.ana.book(1, 14, ids: [team.ana.id, team.ben.id], link: "https://meet.example/abc")
}

test "someone who is late can still join once the chair has taken attendance" with test_tabs {
  play(() => {
    team = three_continents()
    id = call_with_link(team)
    wait(5h + 5m)
    team.ana.client.send(recording_of(id, [team.ana]))
    tab = team.ben.client.open_tab("/")
    expect tab.is_visible("Happening now")
    tab.click("See the call")
    expect tab.attribute("Join the call", "href") == "https://meet.example/abc"
  })
}

test "every member has a call's link until it's canceled, or is both over and recorded"
    with test_tabs {
  set_time_limit(2m)
  play(() => {
    team = three_continents()
    id = call_with_link(team)
    (minutes_in, stage) = (each(5, 65), each(Stage.booked, :held, :canceled))
    wait(5h + 1m * minutes_in)
    if stage is :held { team.ana.client.send(recording_of(id, [team.ana])) }
    if stage is :canceled { team.ana.cancel(id) }

    // A call may run over.
    may_be_on = stage is :booked or (stage is :held and minutes_in < 60)
    for member in [team.ana, team.ben, team.chitra] {
      expect member.client.open_tab("/calls/{id}").is_visible("Join the call") == may_be_on
    }

    is_on = stage is not :canceled and minutes_in < 60
    expect team.ben.client.open_tab("/").is_visible("Happening now") == is_on
  })
}

test "once an unrecorded call is over, its points wait for a chair, and it can still be joined"
    with test_tabs {
  play(() => {
    team = team_with_kenji()
    id = team.book_the_call()
    wait(45h + 30m)
    tab = team.ben.client.open_tab("/calls/{id}")
    expect tab.is_visible("It adds 3 points to your tally if you come.")
    expect tab.is_visible("Join the call") and tab.is_visible("Add to my calendar")

    wait(35m)
    expect tab.is_visible("It adds 3 points to your tally once a chair records that you came.")
    expect tab.is_visible("Join the call") and not tab.is_visible("Add to my calendar")
  })
}

// ## Narrow screens

// It's between the screen's edges, and neither the page nor the table's box scrolls sideways.
fn is_in_sight(tab: BrowserTab, target: Str, width: Int) -> Bool {
  boxes = tab.bounding_boxes(target)
  not boxes.is_empty()
    and boxes.all(box => box.width > 0.0 and box.x >= 0.0 and box.x + box.width <= F64(width))
    and not tab.overflows_horizontally(css("html, :has(> table)"))
}

// The chair and a member both have the name, so it's also in their bars and in "booked by". The
// chair sees an address beside it, and the member doesn't.
test "each attendee's name, time, points and attendance can be read at any width" with test_tabs {
  set_time_limit(2m)
  play(() => {
    (team, namesake) = (three_continents(), member_at("a.rather.long.address.for.a.namesake", 0))
    (name, is_recorded) =
      (each("Bo", "Benedikt Maximilian von Hohenberg", "W".repeat(100)), each(false, true))
    for member in [team.ana, namesake] { member.rename(name) }
    id = team.ana.book(10, 16)
    if is_recorded {
      wait(24h * 10)
      team.ana.client.send(recording_of(id, [team.ana, team.chitra]))
    }

    for reader in [team.ana, namesake] {
      tab = reader.client.open_tab("/calls/{id}")
      for width in [320, 360, 390, 430, 480, 600, 768, 769, 800, 900, 1024, 1280] {
        tab.resize(width, 800)
        expect tab.texts(css("tbody .name")) == [name, name, "Ben", "Chitra"]
        expect table_column(tab, 2)
          == ["08:00", "16:00", "17:00", "21:30"].map(local => "Wed 10 Mar, {local}")
        expect table_column(tab, 3) == ["1", "0", "0", "3"]
        if is_recorded {
          expect table_column(tab, 4) == ["Came", "Missed", "Missed", "Came"]
        }

        expect is_in_sight(tab, css("tbody :is(td, .name, small, .swatch, .status)"), width)
        expect not tab.overflows_horizontally(css("tbody :is(td, .name, small, .status)"))
        expect tab.bounding_boxes(css("tbody .name")).all(it => it.width >= 16.0)
      }
    }
  })
}
