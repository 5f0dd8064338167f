// The three dialogs that take a call's title, link and agenda.
import test_tabs { BrowserTab, css }
import server/scenarios { wait }
import ./helpers/accounts { signed_in }
import ./helpers/actions { Member }
import ./helpers/screens { the_six, the_third }
import ./helpers/teams { team_with_kenji }
import ./main { play }
import ./people

with scenarios, test_tabs

// `books` is the planner's button, and `confirms` is the dialog's.
table Planner | address: Str | books: Str       | confirms: Str {
  call        | the_third    | "Book 06:00 UTC" | "Book the call"
  series      | the_six      | "Book 6 calls"   | "Book the series"
}

fn Planner.open_dialog(self, chair: Member) -> BrowserTab {
  tab = chair.client.open_tab(@address)
  tab.click(@books)
  tab
}

fn expect_link_refused(tab: BrowserTab, submit: Str) {
  tab.type("Title", "Retro")
  tab.type("Link to join (optional)", "http://meet.example/abc")
  tab.click(submit)
  expect tab.is_visible("Enter a link that starts with https://, of up to 1,000 characters.")
  expect tab.value("Title") == "Retro"
}

test "a link that doesn't start with https:// stops a booking, and the title stays" {
  play(() => {
    (team, planner) = (team_with_kenji(), each(Planner.all))
    expect_link_refused(planner.open_dialog(team.ana), planner.confirms)
    expect team.ana.call_count() == 0
  })
}

test "a link that doesn't start with https:// stops an edit, and the title stays" {
  play(() => {
    team = team_with_kenji()
    id = team.book_the_call()
    (booked, tab) = (team.ana.call(id), team.ana.client.open_tab("/calls/{id}"))
    for label in ["More", "Edit details"] { tab.click(label) }
    expect_link_refused(tab, "Save details")
    expect team.ana.call(id) == booked
  })
}

test "each planner's dialog keeps a draft of its own" {
  play(() => {
    tab = Planner.call.open_dialog(team_with_kenji().ana)
    expect tab.is_visible("Book Wed 3 Mar 2027, 06:00 UTC")
    expect tab.has_text(css("dialog"), "3 attendees, 6 points in all.")
    tab.type("Title", "One")
    for label in ["Back", "Plan a series", "Book 13 calls"] { tab.click(label) }
    expect tab.value("Title") == ""
    tab.type("Title", "Many")
    tab.click("Back")

    tab.back()
    tab.click("Book 06:00 UTC")
    expect tab.value("Title") == "One"
    for label in ["Back", "Plan a series", "Book 13 calls"] { tab.click(label) }
    expect tab.value("Title") == "Many"
  })
}

test "a chair is told if an attendee is disabled while they type, and keeps their title" {
  play(() => {
    (team, planner) = (team_with_kenji(), each(Planner.all))
    tab = planner.open_dialog(team.ana)
    tab.type("Title", "Sync")
    signed_in("admin").send(Server.people.set_disabled(team.ben.id, true))
    wait(15s)
    tab.click(planner.confirms)
    expect tab.is_visible(
      "Someone in this {planner.name} has left the team, or hasn't saved their hours."
    )
    expect tab.value("Title") == "Sync" and team.ana.call_count() == 0
  })
}

test "a booking dialog starts in its title, and is blank again once that's booked" {
  play(() => {
    (team, planner) = (team_with_kenji(), each(Planner.all))
    tab = planner.open_dialog(team.ana)
    expect tab.is_focused("Title")
    tab.type("Title", "Sync")
    tab.click(planner.confirms)
    expect tab.is_visible("The {planner.name} is booked.")
    tab.back()
    tab.click(css(".sky button"))
    expect tab.value("Title") == ""
  })
}

test "a booking dialog stays open if the hour that the chair chose closes behind it" {
  play(() => {
    (team, planner) = (team_with_kenji(), each(Planner.all))
    tab = team.ana.client.open_tab("{planner.address}&hour=6&chosen=2027-03-02T6")
    tab.click(planner.books)
    tab.type("Title", "Sync")
    team.kenji.rate([15], :forbidden)
    wait(15s)
    expect tab.has_text(css(".sky"), "isn't open.") and tab.value("Title") == "Sync"
  })
}
