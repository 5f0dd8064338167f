// Editing and canceling a call that's booked. Their mail is tested in notices.tests.
import calls { Edit }
import test_tabs
import server/scenarios { wait }
import ../share/meeting { Details }
import ./helpers/actions { recording_of }
import ./helpers/teams { three_continents }
import ./main { play }
import ./meetings

with scenarios, test_tabs

test "a chair edits a call, and cancels it, which frees its hour" {
  play(() => {
    team = three_continents()
    tab = team.ana.client.open_tab("/calls/{team.ana.book(2, 16)}")
    tab.click("More")
    tab.click("Edit details")
    tab.type("Title", "Abandoned")
    tab.click("Back")
    tab.click("More")
    tab.click("Edit details")
    expect tab.value("Title") == "Sync"
    tab.type("Agenda (optional)", "Version 2.0")
    tab.click("Save details")
    expect tab.is_visible("Version 2.0")

    tab.click("More")
    tab.click("Cancel this call")
    tab.click("Cancel the call")
    expect tab.is_visible("This call was canceled, so it adds nothing to anyone's tally.")
    tab.click("More")
    tab.click("Plan the next one")
    expect tab.is_visible("Tue 9 Mar, 16:00 UTC")
    _ = team.ana.book(2, 16)
  })
}

test "a member is offered none of a chair's actions, and the server refuses them" {
  play(() => {
    team = three_continents()
    (ben, id) = (team.ben.client, team.ana.book(1, 14))
    wait(5h)
    tab = ben.open_tab("/calls/{id}")
    expect tab.is_visible("Sync")
      and not tab.is_visible("Record who came")
      and not tab.is_visible("More")

    renaming = Edit.of(Details { title: "Sync" }, Details { title: "Mine" })
    expect ben.send(Server.meetings.set_details(id, renaming)) fails e and e.kind is :forbidden
    expect ben.send(Server.meetings.cancel(id)) fails e and e.kind is :forbidden
    expect ben.send(recording_of(id, [team.ben])) fails e and e.kind is :forbidden
  })
}
