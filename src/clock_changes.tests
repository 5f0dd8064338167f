// What the screens show when someone's clocks change. The planner's part is in planning.tests.
import test_tabs { css, open_blank_tab }
import server/scenarios { wait }
import ./helpers/accounts { sign_in_by_form }
import ./helpers/actions { recording_of }
import ./helpers/screens { table_column }
import ./helpers/teams { team_with_zones, three_continents }
import ./main { play }
import ./meetings

with scenarios, test_tabs

test "each call is shown by what my clock will show then" {
  play(() => {
    team = team_with_zones()
    (before, _) = (team.ana.book(9, 15), team.ana.book(16, 15))
    team.ana.client.send(Server.meetings.cancel(team.ana.book(17, 15)))
    tab = team.ana.client.open_tab("/")
    expect tab.is_visible("Times are yours, in America/Los_Angeles.")
    expect tab.texts(css("#coming small"))
      == ["Tue 9 Mar 2027, 07:00 · 3 attendees", "Tue 16 Mar 2027, 08:00 · 3 attendees"]

    team.ana.cancel(before)
    tab.reload()
    expect table_column(tab, 2) == ["Wed 17 Mar 2027, 08:00", "Tue 9 Mar 2027, 07:00"]
    expect tab.texts(css(".headline strong")) == ["Tue 16 Mar, 08:00"]
    tab.click("See the call")
    expect tab.is_visible("Your time, UTC−07:00")
    expect table_column(tab, 2) == ["Tue 16 Mar, 08:00", "Tue 16 Mar, 16:00", "Tue 16 Mar, 20:30"]
  })
}

test "choosing a zone leaves a booked call and the tallies as they were" {
  play(() => {
    team = three_continents()
    (held, id) = (team.ana.book(1, 14), team.ana.book(16, 8))
    wait(6h)
    team.ana.client.send(recording_of(held, [team.ana, team.ben, team.chitra]))
    booked = team.ana.call(id)
    team.ana.choose_zone("America/Los_Angeles")
    expect team.ana.call(id) == booked and team.ana.tallies() == [4, 0, 2]

    tab = team.ana.client.open_tab("/")
    expect tab.texts(css(".headline strong")) == ["Tue 16 Mar, 01:00"]
    tab.click("See the call")
    expect tab.texts(css(".headline strong")) == ["Tue 16 Mar, 01:00"]
    expect tab.has_text(css(".alert"), "This is now in one of your forbidden hours.")
    expect table_column(tab, 2)[0] == "Tue 16 Mar, 00:00"
      and table_column(tab, 3) == ["5", "0", "0"]
  })
}

test "my device only disagrees after a clock change if I have a fixed offset" {
  play(() => {
    (team, has_zone, tab) = (three_continents(), each(true, false), open_blank_tab())
    if has_zone { team.ana.choose_zone("America/Los_Angeles") }
    wait(24h * 13 + 58m)
    tab.set_time_zone("America/Los_Angeles")
    tab.visit("/")
    sign_in_by_form(tab, "ana", "a-password")
    expect tab.texts(css(".clocks small"))[0] == "UTC−08:00" and tab.count(css(".alert")) == 0

    wait(3m)
    expect tab.texts(css(".clocks small"))[0] == if has_zone { "UTC−07:00" } else { "UTC−08:00" }
    expect (tab.count(css(".alert")) == 0) == has_zone
    tab.reload()
    expect (tab.count(css(".alert")) == 0) == has_zone
  })
}

test "someone whose device isn't in their zone is told" {
  play(() => {
    tab = team_with_zones().ana.client.open_tab("/")
    expect tab.has_text(css(".alert"), "This device is at UTC, but your time zone is at UTC−08:00.")
  })
}
