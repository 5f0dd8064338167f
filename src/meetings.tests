import tasks
import test_tabs { BrowserTab, css, open_blank_tab }
import server/scenarios { anonymous, becomes_true, kill, start, wait }
import ./helpers/accounts { joined, sign_in_by_form, signed_in }
import ./helpers/actions { Member, booking_of, member_at, recording_of }
import ./helpers/teams { TeamWithChitra, team_with_kenji, team_with_zones, three_continents }
import ./main { play }
import ./team

with scenarios

// The cells of the screen's table in one column, counting from 1.
fn table_column(tab: BrowserTab, number: Int) -> List<Text> {
  tab.texts(css("tbody td:nth-child({number})"))
}

test "a call shows each attendee's local time and points" with test_tabs {
  play(() => {
    team = three_continents()
    tab = team.chitra.client.open_tab("/calls/{team.ana.book(2, 16)}")
    expect tab.is_visible("Tue 2 Mar 2027, 16:00 UTC · booked by Ana")
    expect tab.texts(css(".headline strong")) == ["Tue 2 Mar, 21:30"]
    expect tab.is_visible("It adds 3 points to your tally if you come.")
    expect tab.texts(css("tbody .name")) == ["Ana", "Ben", "Chitra"]
    expect table_column(tab, 2) == ["Tue 2 Mar, 08:00", "Tue 2 Mar, 17:00", "Tue 2 Mar, 21:30"]
    expect table_column(tab, 3) == ["1", "0", "3"]
    expect tab.has_text(css(".reason"), "This was the suggested hour.")
  })
}

test "a phone shows the whole of each attendee's local time" with test_tabs {
  play(() => {
    team = three_continents()
    team.ben.rename("Benedikt Maximilian von Hohenberg")
    id = team.ana.book(10, 16)
    if each(false, true) {
      wait(24h * 10)
      team.ana.client.send(recording_of(id, [team.ana]))
    }

    tab = team.ana.client.open_tab("/calls/{id}")
    for width in [390, 320] {
      tab.resize(width, 800)
      for local in ["08:00", "17:00", "21:30"] {
        cell = css("td", text: "Wed 10 Mar, {local}")
        box = tab.bounding_box(cell)
        expect not tab.overflows_horizontally(cell) and box.x + box.width <= F64(width)
      }
    }
  })
}

// It's between the screen's edges, and neither the page nor the table's box scrolls sideways.
fn is_in_sight(tab: BrowserTab, target: Str, width: Int) -> Bool {
  boxes = tab.bounding_boxes(target)
  not boxes.is_empty()
    and boxes.all(box => box.width > 0.0 and box.x >= 0.0 and box.x + box.width <= F64(width))
    and not tab.overflows_horizontally(css("html, :has(> table)"))
}

test "a phone shows who came, with their time and points" with test_tabs {
  play(() => {
    (team, name) = (team_with_kenji(), each("Ben", "Benedikt Maximilian von Hohenberg"))
    team.ben.rename(name)
    id = team.book_the_call()
    wait(72h)
    team.ana.client.send(recording_of(id, [team.ana, team.kenji]))
    tab = team.ben.client.open_tab("/calls/{id}")
    for width in [320, 390, 430] {
      tab.resize(width, 800)
      expect tab.texts(css("tbody .name")) == ["Ana", name, "Kenji"]
      expect table_column(tab, 2) == ["Tue 2 Mar, 22:00", "Wed 3 Mar, 07:00", "Wed 3 Mar, 15:00"]
      expect table_column(tab, 3) == ["3", "3", "0"]
      expect table_column(tab, 4) == ["Came", "Missed", "Came"]
      expect is_in_sight(tab, css("tbody :is(td, .name, .swatch, .status)"), width)
    }
  })
}

// The chair has the name herself, so it's also in the bar and in "booked by". She shares it, and so
// sees an address beside it.
test "all of a call's attendees can be read at any width, whatever their names" with test_tabs {
  set_time_limit(2m)
  play(() => {
    team = three_continents()
    name = each("Bo", "Benedikt Maximilian von Hohenberg", "W".repeat(100))
    team.ana.rename(name)
    member_at("a.rather.long.address.for.a.namesake", 0).rename(name)
    id = team.ana.book(10, 16)
    if each(false, true) {
      wait(24h * 10)
      team.ana.client.send(recording_of(id, [team.ana]))
    }

    tab = team.ana.client.open_tab("/calls/{id}")
    for width in [320, 360, 480, 600, 768, 769, 800, 900, 1024, 1280] {
      tab.resize(width, 800)
      expect tab.count(css("tbody .name")) == 4
      expect is_in_sight(tab, css("tbody :is(td, .name, small, .swatch, .status)"), width)

      expect not tab.overflows_horizontally(css("tbody :is(td, .name, small, .status)"))
      expect tab.bounding_boxes(css("tbody .name")).all(it => it.width >= 16.0)
    }
  })
}

test "an attendee adds a call to their calendar" with test_tabs {
  play(() => {
    team = three_continents()
    tab = team.ben.client.open_tab("/calls/{team.ana.book(2, 16, "Bugs, and more")}")
    tab.click("Add to my calendar")
    lines = tab.downloads()[0].text().lines().map(line => Text(line))
    expect lines.has("DTSTART:20270302T160000Z") and lines.has("DURATION:PT1H")
    expect lines.has(`SUMMARY:Bugs\, and more`) and lines.has("STATUS:CONFIRMED")
  })
}

test "a member can read a call that they aren't in" with test_tabs {
  play(() => {
    id = three_continents().ana.book(2, 16)
    tab = signed_in("admin").open_tab("/calls/{id}")
    expect tab.is_visible("You aren't booked into this call.") and tab.count(css(".headline")) == 0
    tab.visit("/calls/unknown")
    expect tab.is_visible("There's no such call.")
  })
}

test "everyone can see that a chair passed over the suggestion" with test_tabs {
  play(() => {
    team = three_continents()
    id = team.ana.book(2, 4)
    (tab, chairs) =
      (team.ben.client.open_tab("/calls/{id}"), team.ana.client.open_tab("/calls/{id}"))
    expect table_column(tab, 2)[0] == "Mon 1 Mar, 20:00"
    reason = "The chair chose this over the suggested 16:00 UTC. When it was booked, it stood to leave the highest tally at 5"
    expect tab.texts(css(".reason")) == ["{reason}."]
    expect chairs.texts(css(".reason")) == ["{reason}, against 3 for the suggestion."]
  })
}

test "new ratings and a new offset leave a booked call as it was" with test_tabs {
  play(() => {
    team = three_continents()
    id = team.ana.book(2, 16)
    booked = team.ben.call(id)
    team.ben.rate([17], :brutal)
    team.chitra.move_to(600)
    expect team.ben.call(id) == booked

    tab = team.chitra.client.open_tab("/calls/{id}")
    expect tab.texts(css(".headline strong")) == ["Wed 3 Mar, 02:00"]
    expect tab.has_text(css(".alert"), "This is now in one of your forbidden hours.")
    expect table_column(tab, 3) == ["1", "0", "3"]
  })
}

test "a newcomer or a visitor can't see a call or the team" {
  play(() => {
    (id, newcomer) = (three_continents().ana.book(2, 16), joined("stranger"))
    expect newcomer.send(Server.meetings.one(id)) fails e and e.kind is :forbidden
    expect newcomer.send(Server.team.list()) fails e and e.kind is :forbidden
    expect anonymous().send(Server.meetings.one(id)) fails e and e.kind is :signed_out
  })
}

// It's on Monday at 14:00 UTC, for Ana and Ben.
fn call_with_link(team: TeamWithChitra) -> Text {
  team.ana.book(1, 14, ids: [team.ana.id, team.ben.id], link: "https://meet.example/abc")
}

test "someone who is late can still join once the chair has taken attendance" with test_tabs {
  play(() => {
    team = three_continents()
    id = call_with_link(team)
    wait(5h + 5m)
    team.ana.client.send(recording_of(id, [team.ana]))
    tab = team.ben.client.open_tab("/")
    expect tab.is_visible("Happening now")
    tab.click("See the call")
    expect tab.attribute("Join the call", "href") == "https://meet.example/abc"
  })
}

test "every member has a call's link until it's canceled, or is both over and recorded"
    with test_tabs {
  set_time_limit(2m)
  play(() => {
    team = three_continents()
    id = call_with_link(team)
    (minutes_in, stage) = (each(5, 65), each(Stage.booked, :held, :canceled))
    wait(5h + 1m * minutes_in)
    if stage is :held { team.ana.client.send(recording_of(id, [team.ana])) }
    if stage is :canceled { team.ana.cancel(id) }

    // A call may run over.
    may_be_on = stage is :booked or (stage is :held and minutes_in < 60)
    for member in [team.ana, team.ben, team.chitra] {
      expect member.client.open_tab("/calls/{id}").is_visible("Join the call") == may_be_on
    }

    is_on = stage is not :canceled and minutes_in < 60
    expect team.ben.client.open_tab("/").is_visible("Happening now") == is_on
  })
}

// ## The first screen

test "the first screen sorts the calls by what became of them, in my own time" with test_tabs {
  play(() => {
    team = three_continents()
    (came, missed) = (team.ana.book(1, 14, "Came to"), team.ana.book(1, 16, "Slept through"))
    (_, canceled) = (team.ana.book(1, 17, "Unrecorded"), team.ana.book(1, 18, "Dropped"))
    (_, _) = (team.ana.book(9, 4, "Later"), team.ana.book(3, 18, "Sooner"))
    without_her = team.ana.offers(2, [team.ana.id, team.ben.id])
    _ = team.ana.client.send(booking_of(without_her[0], Details { title: "Not hers" }))
    wait(10h)
    team.ana.client.send(recording_of(came, [team.ana, team.chitra]))
    team.ana.client.send(recording_of(missed, [team.ben]))
    team.ana.cancel(canceled)

    tab = team.chitra.client.open_tab("/")
    expect tab.texts(css(".headline strong")) == ["Wed 3 Mar, 23:30"]
    expect tab.is_visible("Sooner · 5 points if you come") and not tab.is_visible("Plan a call")
    expect tab.texts(css("#coming a")) == ["Not hers", "Sooner", "Later"]
    expect tab.texts(css("#coming .swatch")) == ["5", "0"]
    expect tab.texts(css("#unrecorded small")) == ["Mon 1 Mar 2027, 22:30 · 3 attendees"]
    expect table_column(tab, 1) == ["Dropped", "Slept through", "Came to"]
    expect table_column(tab, 3) == ["Canceled", "1 of 3 came", "2 of 3 came"]
    expect table_column(tab, 4) == ["–", "Missed", "Came"]
    expect table_column(tab, 5) == ["0", "0", "2"]
    expect tab.texts(css(".clocks b")) == ["11:00", "20:00", "00:30"]
    expect tab.texts(css(".daytime b")) == ["11:00"]
    expect tab.has_text(css(".alert"), "This device is at UTC, but your offset is UTC+05:30.")
  })
}

test "a call stays on top while it's under way, and then waits to be recorded" with test_tabs {
  play(() => {
    team = three_continents()
    _ = team.ana.book(1, 13)
    wait(4h + 58m)
    tab = team.ben.client.open_tab("/")
    expect tab.is_visible("Happening now") and tab.count(css("#unrecorded a")) == 0
    wait(3m)
    expect not tab.is_visible("Happening now") and tab.texts(css("#unrecorded a")) == ["Sync"]
  })
}

test "a new team's first screen says what to do, and then follows the others" with test_tabs {
  play(() => {
    tab = signed_in("admin").open_tab("/")
    expect tab.is_visible("Rate my hours") and tab.is_visible("No calls are booked.")
    expect tab.is_visible("No calls have been held yet.")
    _ = three_continents().ana.book(2, 16)
    expect becomes_true(15s, () => tab.texts(css("#coming a")) == ["Sync"])
  })
}

// ## When the clocks change

test "each call is shown by what my clock will show then" with test_tabs {
  play(() => {
    team = team_with_zones()
    (before, _) = (team.ana.book(9, 15), team.ana.book(16, 15))
    team.ana.client.send(Server.meetings.cancel(team.ana.book(17, 15)))
    tab = team.ana.client.open_tab("/")
    expect tab.is_visible("Times are yours, in America/Los_Angeles.")
    expect tab.texts(css("#coming small"))
      == ["Tue 9 Mar 2027, 07:00 · 3 attendees", "Tue 16 Mar 2027, 08:00 · 3 attendees"]

    team.ana.cancel(before)
    tab.reload()
    expect table_column(tab, 2) == ["Wed 17 Mar 2027, 08:00", "Tue 9 Mar 2027, 07:00"]
    expect tab.texts(css(".headline strong")) == ["Tue 16 Mar, 08:00"]
    tab.click("See the call")
    expect tab.is_visible("Your time, UTC−07:00")
    expect table_column(tab, 2) == ["Tue 16 Mar, 08:00", "Tue 16 Mar, 16:00", "Tue 16 Mar, 20:30"]
  })
}

test "choosing a zone leaves a booked call and the tallies as they were" with test_tabs {
  play(() => {
    team = three_continents()
    (held, id) = (team.ana.book(1, 14), team.ana.book(16, 8))
    wait(6h)
    team.ana.client.send(recording_of(held, [team.ana, team.ben, team.chitra]))
    booked = team.ana.call(id)
    team.ana.choose_zone("America/Los_Angeles")
    expect team.ana.call(id) == booked and team.ana.tallies() == [4, 0, 2]

    tab = team.ana.client.open_tab("/")
    expect tab.texts(css(".headline strong")) == ["Tue 16 Mar, 01:00"]
    tab.click("See the call")
    expect tab.texts(css(".headline strong")) == ["Tue 16 Mar, 01:00"]
    expect tab.has_text(css(".alert"), "This is now in one of your forbidden hours.")
    expect table_column(tab, 2)[0] == "Tue 16 Mar, 00:00"
      and table_column(tab, 3) == ["5", "0", "0"]
  })
}

test "my device only disagrees after a clock change if I have a fixed offset" with test_tabs {
  play(() => {
    (team, has_zone, tab) = (three_continents(), each(true, false), open_blank_tab())
    if has_zone { team.ana.choose_zone("America/Los_Angeles") }
    wait(24h * 13 + 58m)
    tab.set_time_zone("America/Los_Angeles")
    tab.visit("/")
    sign_in_by_form(tab, "ana", "a-password")
    expect tab.texts(css(".clocks small"))[0] == "UTC−08:00" and tab.count(css(".alert")) == 0

    wait(3m)
    expect tab.texts(css(".clocks small"))[0] == if has_zone { "UTC−07:00" } else { "UTC−08:00" }
    expect (tab.count(css(".alert")) == 0) == has_zone
    tab.reload()
    expect (tab.count(css(".alert")) == 0) == has_zone
  })
}

test "someone whose device isn't in their zone is told" with test_tabs {
  play(() => {
    tab = team_with_zones().ana.client.open_tab("/")
    expect tab.has_text(css(".alert"), "This device is at UTC, but your time zone is at UTC−08:00.")
  })
}

// ## Recording who came

test "a chair records who came, and later corrects it" with test_tabs {
  play(() => {
    team = three_continents()
    id = team.ana.book(1, 14)
    tab = team.ana.client.open_tab("/calls/{id}")
    expect not tab.is_visible("Record who came")
    wait(5h)
    expect team.ana.tallies() == [0, 0, 0]

    tab.click("Record who came")
    tab.click("Chitra came")
    tab.click("Save attendance")
    expect table_column(tab, 4) == ["Came", "Came", "Missed"]
    expect tab.is_visible("You came, so it added 4 points to your tally.")
    expect team.ana.tallies() == [4, 0, 0]

    tab.click("Correct who came")
    for name in ["Ana", "Chitra"] { tab.click("{name} came") }
    tab.click("Save attendance")
    expect tab.is_visible("You didn't come, so it added nothing to your tally.")
    kill()
    start([])
    expect team.ana.tallies() == [0, 0, 2]
  })
}

test "the points are those from the booking, and they move the next suggestion" with test_tabs {
  play(() => {
    team = three_continents()
    id = team.ana.book(1, 18)
    team.chitra.rate([0], :painful)
    wait(10h)
    team.ana.client.send(recording_of(id, [team.ana, team.ben, team.chitra]))
    expect team.ana.tallies() == [0, 1, 5]

    tab = team.ana.client.open_tab("/plan")
    expect tab.is_visible("Tue 2 Mar, 07:00 UTC")
    expect tab.texts(css(".effects .sum")) == ["0 + 4 = 4", "1 + 1 = 2", "5 + 0 = 5"]
    expect tab.attribute(css(".effects li:last-child .so-far"), "style")?.contains("50%") == true
    expect tab.attribute(css(".effects .rated-painful"), "style")?.contains("40%") == true
    expect tab.texts(css(".who small"))
      == ["UTC−08:00 · tally 0", "UTC+01:00 · tally 1", "UTC+05:30 · tally 5"]
    expect tab.texts(css(".reasons li")) == [
      "It leaves the highest tally at 5 (Chitra), and no open hour leaves it lower.",
      "The next best, 06:00 UTC, leaves the 3rd highest tally at 3 instead of 2.",
      "16:00 UTC costs less in all, 4 points against 5, but it leaves the highest tally at 8 instead of 5.",
    ]
  })
}

test "a call can't be recorded early, for an outsider, or once it's canceled" {
  play(() => {
    team = three_continents()
    (chair, id) = (team.ana.client, team.ana.book(1, 14))
    expect chair.send(recording_of(id, [team.ana])) fails e
      and e.message == "This call hasn't started yet."
    wait(5h)
    expect chair.send(Server.meetings.record(id, Seen.of(Status.booked), ["nobody"])) fails e
      and e.message.contains("Only those who were booked")
    chair.send(Server.meetings.cancel(id))
    expect chair.send(recording_of(id, [team.ana])) fails e
      and e.message == "This call has been canceled."
    expect team.ana.tallies() == [0, 0, 0]
  })
}

test "when two chairs record a call at once, one record stands, and it can't be canceled" {
  play(() => {
    team = three_continents()
    (chairs, id) = ([copy team.ana.client, signed_in("admin")], team.ana.book(1, 14))
    records = [recording_of(id, [team.ana]), recording_of(id, [team.chitra])]
    wait(5h)
    simulate(only: [], () => {
      replies = tasks.map_index(2, i => chairs[i].post_call(records[i]))
      expect replies.count(reply => reply.contains("Another chair has just recorded")) == 1
      expect team.ana.tallies() == if replies[0].status() < 300 { [4, 0, 0] } else { [0, 0, 2] }
      expect chairs[0].send(Server.meetings.cancel(id)) fails e
        and e.message.contains("can't be canceled")
    })
  })
}

test "a chair who is told to check another's record can see it" with test_tabs {
  play(() => {
    team = three_continents()
    id = team.ana.book(1, 14)
    wait(5h)
    tab = team.ana.client.open_tab("/calls/{id}")
    tab.click("Record who came")
    signed_in("admin").send(recording_of(id, [team.ben]))
    wait(15s)
    tab.click("Save attendance")
    expect tab.has_text(css("dialog"), "Please check it and try again")
    expect tab.has_text(css("dialog"), "Recorded as there: Ben. Saving replaces that.")
  })
}

test "no record is replaced by a chair who hasn't been shown it" with test_tabs {
  set_time_limit(2m)
  play(() => {
    team = three_continents()
    (other, id) = (signed_in("admin"), team.ana.book(1, 14))
    wait(5h)
    is_correction = each(false, true)
    if is_correction {
      other.send(recording_of(id, [team.ana, team.ben, team.chitra]))
    }

    tab = team.ana.client.open_tab("/calls/{id}")
    tab.click(if is_correction { "Correct who came" } else { "Record who came" })

    // The page may or may not hear of the other record before it's pressed.
    (came, names, tallies): (List<Member>, Str, List<Int>) =
      each(([], "nobody", [0, 0, 0]), ([team.ben, team.chitra], "Ben, Chitra", [0, 0, 2]))
    tab.set_network(each(:ok, :offline))
    other.send(recording_of(id, came, other.send(Server.meetings.one(id)).status))
    wait(15s)
    tab.set_network(:ok)
    tab.click("Save attendance")
    wait(15s)
    expect team.ana.tallies() == tallies
    expect tab.has_text(css("dialog"), "Recorded as there: {names}.")

    tab.click("Save attendance")
    expect team.ana.tallies() == [4, 0, 2]
  })
}

test "a call that's recorded as it's canceled ends up as just one of those" {
  play(() => {
    team = three_continents()
    (chairs, id) = ([copy team.ana.client, signed_in("admin")], team.ana.book(1, 14))
    sent = [recording_of(id, [team.ana]), Server.meetings.cancel(id)]
    wait(5h)
    simulate(only: [], () => {
      statuses = tasks.map_index(2, i => chairs[i].post_call(sent[i]).status())
      expect statuses.sorted() == [200, 400]
      expect team.ana.tallies() == if statuses[0] == 200 { [4, 0, 0] } else { [0, 0, 0] }
    })
  })
}

test "attendance counts once, whatever the network does" with test_tabs {
  play(() => {
    team = three_continents()
    id = team.ana.book(1, 14)
    wait(5h)
    tab = team.ana.client.open_tab("/calls/{id}")
    tab.click("Record who came")
    tab.set_network(each(:lost_request(1), :lost_reply(1), :repeat(5s)))
    tab.click("Save attendance")
    wait(45s)
    expect team.ana.tallies() == [4, 0, 2] and tab.count(css("dialog")) == 0
  })
}

// ## Changing a call

test "a chair edits a call, and cancels it, which frees its hour" with test_tabs {
  play(() => {
    team = three_continents()
    tab = team.ana.client.open_tab("/calls/{team.ana.book(2, 16)}")
    tab.click("More")
    tab.click("Edit details")
    tab.type("Title", "Abandoned")
    tab.click("Back")
    tab.click("More")
    tab.click("Edit details")
    expect tab.value("Title") == "Sync"
    tab.type("Agenda (optional)", "Version 2.0")
    tab.click("Save details")
    expect tab.is_visible("Version 2.0")

    tab.click("More")
    tab.click("Cancel this call")
    tab.click("Cancel the call")
    expect tab.is_visible("This call was canceled, so it adds nothing to anyone's tally.")
    tab.click("More")
    tab.click("Plan the next one")
    expect tab.is_visible("Tue 9 Mar, 16:00 UTC")
    _ = team.ana.book(2, 16)
  })
}

test "a member is offered none of a chair's actions, and the server refuses them" with test_tabs {
  play(() => {
    team = three_continents()
    (ben, id) = (team.ben.client, team.ana.book(1, 14))
    wait(5h)
    tab = ben.open_tab("/calls/{id}")
    expect tab.is_visible("Sync")
      and not tab.is_visible("Record who came")
      and not tab.is_visible("More")

    renaming = Edit.of(Details { title: "Sync" }, Details { title: "Mine" })
    expect ben.send(Server.meetings.set_details(id, renaming)) fails e and e.kind is :forbidden
    expect ben.send(Server.meetings.cancel(id)) fails e and e.kind is :forbidden
    expect ben.send(recording_of(id, [team.ben])) fails e and e.kind is :forbidden
  })
}
