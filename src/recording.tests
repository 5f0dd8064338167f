// Recording who came to a call, which is what moves the tallies.
import calls { Seen }
import tasks
import test_tabs { css }
import server/scenarios { kill, start, wait }
import ../share/meeting { Status }
import ./helpers/accounts { signed_in }
import ./helpers/actions { Member, recording_of }
import ./helpers/screens { table_column }
import ./helpers/teams { three_continents }
import ./main { play }
import ./meetings

with scenarios

test "a chair records who came, and later corrects it" with test_tabs {
  play(() => {
    team = three_continents()
    id = team.ana.book(1, 14)
    tab = team.ana.client.open_tab("/calls/{id}")
    expect not tab.is_visible("Record who came")
    wait(5h)
    expect team.ana.tallies() == [0, 0, 0]

    tab.click("Record who came")
    tab.click("Chitra came")
    tab.click("Save attendance")
    expect table_column(tab, 4) == ["Came", "Came", "Missed"]
    expect tab.is_visible("You came, so it added 4 points to your tally.")
    expect team.ana.tallies() == [4, 0, 0]

    tab.click("Correct who came")
    for name in ["Ana", "Chitra"] { tab.click("{name} came") }
    tab.click("Save attendance")
    expect tab.is_visible("You didn't come, so it added nothing to your tally.")
    kill()
    start([])
    expect team.ana.tallies() == [0, 0, 2]
  })
}

test "the points are those from the booking, and they move the next suggestion" with test_tabs {
  play(() => {
    team = three_continents()
    id = team.ana.book(1, 18)
    team.chitra.rate([0], :painful)
    wait(10h)
    team.ana.client.send(recording_of(id, [team.ana, team.ben, team.chitra]))
    expect team.ana.tallies() == [0, 1, 5]

    tab = team.ana.client.open_tab("/plan")
    expect tab.is_visible("Tue 2 Mar, 07:00 UTC")
    expect tab.texts(css(".effects .sum")) == ["0 + 4 = 4", "1 + 1 = 2", "5 + 0 = 5"]
    expect tab.attribute(css(".effects li:last-child .so-far"), "style")?.contains("50%") == true
    expect tab.attribute(css(".effects .rated-painful"), "style")?.contains("40%") == true
    expect tab.texts(css(".who small"))
      == ["UTC−08:00 · tally 0", "UTC+01:00 · tally 1", "UTC+05:30 · tally 5"]
    expect tab.texts(css(".reasons li")) == [
      "It leaves the highest tally at 5 (Chitra), and no open hour leaves it lower.",
      "The next best, 06:00 UTC, leaves the 3rd highest tally at 3 instead of 2.",
      "16:00 UTC costs less in all, 4 points against 5, but it leaves the highest tally at 8 instead of 5.",
    ]
  })
}

test "a call can't be recorded early, for an outsider, or once it's canceled" {
  play(() => {
    team = three_continents()
    (chair, id) = (team.ana.client, team.ana.book(1, 14))
    expect chair.send(recording_of(id, [team.ana])) fails e
      and e.message == "This call hasn't started yet."
    wait(5h)
    expect chair.send(Server.meetings.record(id, Seen.of(Status.booked), ["nobody"])) fails e
      and e.message.contains("Only those who were booked")
    chair.send(Server.meetings.cancel(id))
    expect chair.send(recording_of(id, [team.ana])) fails e
      and e.message == "This call has been canceled."
    expect team.ana.tallies() == [0, 0, 0]
  })
}

test "when two chairs record a call at once, one record stands, and it can't be canceled" {
  play(() => {
    team = three_continents()
    (chairs, id) = ([copy team.ana.client, signed_in("admin")], team.ana.book(1, 14))
    records = [recording_of(id, [team.ana]), recording_of(id, [team.chitra])]
    wait(5h)
    simulate(only: [], () => {
      replies = tasks.map_index(2, i => chairs[i].post_call(records[i]))
      expect replies.count(reply => reply.contains("Another chair has just recorded")) == 1
      expect team.ana.tallies() == if replies[0].status() < 300 { [4, 0, 0] } else { [0, 0, 2] }
      expect chairs[0].send(Server.meetings.cancel(id)) fails e
        and e.message.contains("can't be canceled")
    })
  })
}

test "a chair who is told to check another's record can see it" with test_tabs {
  play(() => {
    team = three_continents()
    id = team.ana.book(1, 14)
    wait(5h)
    tab = team.ana.client.open_tab("/calls/{id}")
    tab.click("Record who came")
    signed_in("admin").send(recording_of(id, [team.ben]))
    wait(15s)
    tab.click("Save attendance")
    expect tab.has_text(css("dialog"), "Please check it and try again")
    expect tab.has_text(css("dialog"), "Recorded as there: Ben. Saving replaces that.")
  })
}

test "no record is replaced by a chair who hasn't been shown it" with test_tabs {
  set_time_limit(2m)
  play(() => {
    team = three_continents()
    (other, id) = (signed_in("admin"), team.ana.book(1, 14))
    wait(5h)
    is_correction = each(false, true)
    if is_correction {
      other.send(recording_of(id, [team.ana, team.ben, team.chitra]))
    }

    tab = team.ana.client.open_tab("/calls/{id}")
    tab.click(if is_correction { "Correct who came" } else { "Record who came" })

    // The page may or may not hear of the other record before it's pressed.
    (came, names, tallies): (List<Member>, Str, List<Int>) =
      each(([], "nobody", [0, 0, 0]), ([team.ben, team.chitra], "Ben, Chitra", [0, 0, 2]))
    tab.set_network(each(:ok, :offline))
    other.send(recording_of(id, came, other.send(Server.meetings.one(id)).status))
    wait(15s)
    tab.set_network(:ok)
    tab.click("Save attendance")
    wait(15s)
    expect team.ana.tallies() == tallies
    expect tab.has_text(css("dialog"), "Recorded as there: {names}.")

    tab.click("Save attendance")
    expect team.ana.tallies() == [4, 0, 2]
  })
}

test "a call that's recorded as it's canceled ends up as just one of those" {
  play(() => {
    team = three_continents()
    (chairs, id) = ([copy team.ana.client, signed_in("admin")], team.ana.book(1, 14))
    sent = [recording_of(id, [team.ana]), Server.meetings.cancel(id)]
    wait(5h)
    simulate(only: [], () => {
      statuses = tasks.map_index(2, i => chairs[i].post_call(sent[i]).status())
      expect statuses.sorted() == [200, 400]
      expect team.ana.tallies() == if statuses[0] == 200 { [4, 0, 0] } else { [0, 0, 0] }
    })
  })
}

test "attendance counts once, whatever the network does" with test_tabs {
  play(() => {
    team = three_continents()
    id = team.ana.book(1, 14)
    wait(5h)
    tab = team.ana.client.open_tab("/calls/{id}")
    tab.click("Record who came")
    tab.set_network(each(:lost_request(1), :lost_reply(1), :repeat(5s)))
    tab.click("Save attendance")
    wait(45s)
    expect team.ana.tallies() == [4, 0, 2] and tab.count(css("dialog")) == 0
  })
}
