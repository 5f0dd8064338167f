import test_tabs { BrowserTab, css }
import server/scenarios { anonymous }
import ./account { joined }
import ./main { play }
import ./sample_team { three_continents }
import ./team

with scenarios

// The cells of the attendees' table in one column, counting from 1.
fn seat_column(tab: BrowserTab, number: Int) -> List<Text> {
  tab.texts(css("tbody td:nth-child({number})"))
}

test "a call shows each attendee's local time and points" with test_tabs {
  play(() => {
    team = three_continents()
    tab = team.chitra.client.open_tab("/calls/{team.book(2, 16)}")
    expect tab.is_visible("Tue 2 Mar 2027, 16:00 UTC · booked by Ana")
    expect tab.texts(css(".my-seat strong")) == ["Tue 2 Mar, 21:30"]
    expect tab.is_visible("It adds 3 points to your tally if you come.")
    expect tab.texts(css("tbody .name")) == ["Ana", "Ben", "Chitra"]
    expect seat_column(tab, 2) == ["Tue 2 Mar, 08:00", "Tue 2 Mar, 17:00", "Tue 2 Mar, 21:30"]
    expect seat_column(tab, 3) == ["1", "0", "3"]
    expect tab.has_text(css(".reason"), "This was the suggested hour.")
  })
}

test "everyone can see that a chair passed over the suggestion" with test_tabs {
  play(() => {
    team = three_continents()
    tab = team.ben.client.open_tab("/calls/{team.book(2, 4)}")
    expect seat_column(tab, 2)[0] == "Mon 1 Mar, 20:00"
    expect tab.has_text(css(".reason"), "over the suggested 16:00 UTC")
    expect tab.has_text(css(".reason"), "at 5, against 3 for the suggestion.")
  })
}

test "new ratings and a new offset leave a booked call as it was" with test_tabs {
  play(() => {
    team = three_continents()
    id = team.book(2, 16)
    booked = team.ben.client.send(Server.meetings.one(id))
    team.ben.rate([17], :brutal)
    team.chitra.move_to(600)
    expect team.ben.client.send(Server.meetings.one(id)) == booked

    tab = team.chitra.client.open_tab("/calls/{id}")
    expect tab.texts(css(".my-seat strong")) == ["Wed 3 Mar, 02:00"]
    expect tab.has_text(css(".alert"), "This is now in one of your forbidden hours.")
    expect seat_column(tab, 3) == ["1", "0", "3"]
  })
}

test "a newcomer or a visitor can't see a call or the team" {
  play(() => {
    (id, newcomer) = (three_continents().book(2, 16), joined("stranger"))
    expect newcomer.send(Server.meetings.one(id)) fails e and e.kind is :forbidden
    expect newcomer.send(Server.team.list()) fails e and e.kind is :forbidden
    expect anonymous().send(Server.meetings.one(id)) fails e and e.kind is :signed_out
  })
}
