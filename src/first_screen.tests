// The first screen, which lists the team's calls.
import test_tabs { css }
import server/scenarios { becomes_true, wait }
import ../share/meeting { Details }
import ./helpers/accounts { signed_in }
import ./helpers/actions { booking_of, recording_of }
import ./helpers/screens { table_column }
import ./helpers/teams { three_continents }
import ./main { play }

with scenarios, test_tabs

test "the first screen sorts the calls by what became of them, in my own time" {
  play(() => {
    team = three_continents()
    (came, missed) = (team.ana.book(1, 14, "Came to"), team.ana.book(1, 16, "Slept through"))
    (_, canceled) = (team.ana.book(1, 17, "Unrecorded"), team.ana.book(1, 18, "Dropped"))
    (_, _) = (team.ana.book(9, 4, "Later"), team.ana.book(3, 18, "Sooner"))
    without_her = team.ana.offers(2, [team.ana.id, team.ben.id])
    _ = team.ana.client.send(booking_of(without_her[0], Details { title: "Not hers" }))
    wait(10h)
    team.ana.client.send(recording_of(came, [team.ana, team.chitra]))
    team.ana.client.send(recording_of(missed, [team.ben]))
    team.ana.cancel(canceled)

    tab = team.chitra.client.open_tab("/")
    expect tab.texts(css(".headline strong")) == ["Wed 3 Mar, 23:30"]
    expect tab.is_visible("Sooner · 5 points if you come") and not tab.is_visible("Plan a call")
    expect tab.texts(css("#coming a")) == ["Not hers", "Sooner", "Later"]
    expect tab.texts(css("#coming .swatch")) == ["5", "0"]
    expect tab.texts(css("#unrecorded small")) == ["Mon 1 Mar 2027, 22:30 · 3 attendees"]
    expect table_column(tab, 1) == ["Dropped", "Slept through", "Came to"]
    expect table_column(tab, 3) == ["Canceled", "1 of 3 came", "2 of 3 came"]
    expect table_column(tab, 4) == ["–", "Missed", "Came"]
    expect table_column(tab, 5) == ["0", "0", "2"]
    expect tab.texts(css(".clocks b")) == ["11:00", "20:00", "00:30"]
    expect tab.texts(css(".daytime b")) == ["11:00"]
    expect tab.has_text(css(".alert"), "This device is at UTC, but your offset is UTC+05:30.")
  })
}

test "a call stays on top while it's under way, and then waits to be recorded" {
  play(() => {
    team = three_continents()
    _ = team.ana.book(1, 13)
    wait(4h + 58m)
    tab = team.ben.client.open_tab("/")
    expect tab.is_visible("Happening now") and tab.count(css("#unrecorded a")) == 0
    wait(3m)
    expect not tab.is_visible("Happening now") and tab.texts(css("#unrecorded a")) == ["Sync"]
  })
}

test "a new team's first screen says what to do, and then follows the others" {
  play(() => {
    tab = signed_in("admin").open_tab("/")
    expect tab.is_visible("Rate my hours") and tab.is_visible("No calls are booked.")
    expect tab.is_visible("No calls have been held yet.")
    _ = three_continents().ana.book(2, 16)
    expect becomes_true(15s, () => tab.texts(css("#coming a")) == ["Sync"])
  })
}
