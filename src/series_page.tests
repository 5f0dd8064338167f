// The scenes that plan a series through the page, and read it back there.
import test_tabs { BrowserTab, css }
import server/scenarios { wait }
import ./helpers/actions { member_at }
import ./helpers/screens { the_six }
import ./helpers/teams { team_with_kenji }
import ./main { play }

with scenarios, test_tabs

// The hour of each date that has a call.
fn hours_shown(tab: BrowserTab) -> Text {
  days = ["2 Mar", "9 Mar", "16 Mar", "23 Mar", "30 Mar", "6 Apr"].map(day => "Hour on Tue {day}")
  days.filter(label => tab.is_visible(label)).map(label => tab.value(label)).join(" ")
}

fn totals_shown(tab: BrowserTab) -> Text { tab.texts(css("#totals td:last-child")).join(" ") }

test "the preview has each date's hour, local times and points, and the totals" {
  play(() => {
    tab = team_with_kenji().ana.client.open_tab("/plan")
    tab.click("Plan a series")
    expect tab.count(css("#dates tbody tr")) == 13 and totals_shown(tab) == "28 26 24"
    tab.type("Dates", "26")
    expect tab.count(css("#dates tbody tr")) == 26

    tab.type("Dates", "6")
    expect hours_shown(tab) == "6 20 7 21 6 15" and tab.is_visible("How the hours were chosen")
    expect totals_shown(tab) == "13 10 14"
    expect tab.texts(css("#dates th"))[2..] == ["Ana", "Ben", "Kenji"]
    expect tab.texts(css("#dates .swatch")).join("") == "330025510034410105"
    expect tab.texts(css("#dates .local"))[..9] == [
      "Mon 1 Mar, 22:00", "Tue 2 Mar, 07:00", "Tue 2 Mar, 15:00",
      "Tue 9 Mar, 12:00", "Tue 9 Mar, 21:00", "Wed 10 Mar, 05:00",
      "Tue 16 Mar, 00:00", "Tue 16 Mar, 08:00", "Tue 16 Mar, 16:00",
    ]
  })
}

test "a chair skips a date, chooses another hour, and undoes each" {
  play(() => {
    tab = team_with_kenji().ana.client.open_tab(the_six)
    tab.click("Skip Tue 9 Mar")
    expect (hours_shown(tab), totals_shown(tab)) == ("6 15 5 15 4", "10 11 10")
    expect tab.texts(css(".why"))[1] == "You skipped this date."
    tab.click("Undo skipping Tue 9 Mar")
    expect hours_shown(tab) == "6 20 7 21 6 15"

    tab.type("Hour on Tue 9 Mar", "14")
    tab.reload()
    expect (hours_shown(tab), totals_shown(tab)) == ("6 14 22 5 15 5", "14 14 12")
    expect tab.texts(css(".why"))[..2] == [
      "It leaves the highest expected total at 3.",
      "Your choice leaves the highest expected total at 7, against 5 for the suggested 20:00.",
    ]

    for label in ["Skip Tue 9 Mar", "Undo skipping Tue 9 Mar"] { tab.click(label) }
    expect hours_shown(tab) == "6 14 22 5 15 5"
    tab.click("Undo the choice for Tue 9 Mar")
    expect (hours_shown(tab), totals_shown(tab)) == ("6 20 7 21 6 15", "13 10 14")
  })
}

test "the expected totals start from the calls that are booked" {
  play(() => {
    team = team_with_kenji()
    _ = team.ana.book(3, 6)
    tab = team.ana.client.open_tab("/plan/series?count=3")
    tab.type("Gap", "2")
    expect hours_shown(tab) == "20 7 15" and totals_shown(tab) == "9 6 10"
    expect tab.texts(css("#totals td:nth-child(2)")) == ["3", "3", "0"]
  })
}

test "the preview says which dates have no open hour" {
  play(() => {
    team = team_with_kenji()
    team.leave_kenji_one_hour()
    tab = team.ana.client.open_tab("/plan/series?count=4")
    expect hours_shown(tab) == "8 8"
    expect tab.texts(css(".why"))[2..]
      == List.filled(2, "No hour is open, so this date is left out.")
    expect tab.is_visible("Book 2 calls")
    tab.visit("/plan/series?first=2027-03-09&count=4")
    expect tab.is_visible("This can't be booked, since a series needs at least two calls.")
    expect tab.count(css(".sky button")) == 0
  })
}

test "a chair is told if an hour that they chose has closed, and chooses another" {
  play(() => {
    team = team_with_kenji()
    tab = team.ana.client.open_tab(the_six)
    tab.type("Hour on Tue 9 Mar", "14")
    team.kenji.rate([23], :forbidden)
    wait(15s)
    expect tab.is_visible("You chose 14:00, which is no longer open.")
    expect tab.has_text(css(".sky"), "the hour that you chose for Tue 9 Mar 2027 isn't open.")
    expect tab.count(css(".sky button")) == 0
    tab.type("Hour on Tue 9 Mar", "20")
    expect hours_shown(tab) == "6 20 7 21 6 15" and tab.is_visible("Book 6 calls")
  })
}

test "a series starts from the single planner's date and attendees" {
  play(() => {
    team = team_with_kenji()
    tab = team.ana.client.open_tab("/plan?date=2027-03-09&who={team.ben.id},{team.kenji.id}")
    tab.click("Plan a series")
    expect tab.value("First date in UTC") == "2027-03-09"
    expect tab.texts(css("#totals .name")) == ["Ben", "Kenji"]
    tab.press_in(css("#attendees"), "backspace")
    expect tab.is_visible("Choose at least two attendees.")
  })
}

test "at 1280 pixels the headings and six attendees fit, and it's plain when there are more" {
  play(() => {
    team = team_with_kenji()
    member_at("Dee", 0).rename("Oluwaseun Adeyemi-Williams")
    member_at("Eli", 0).rename("Kenji")
    _ = member_at("Flo", 0)
    tab = team.ana.client.open_tab("/plan/series?first=2027-03-10&count=26&chosen=2027-03-17T20")
    tab.resize(1280, 800)

    // "Before" was cut short by under a pixel, which isn't seen as an overflow. So this looks for
    // room to spare, past the 6 pixels at each side of its button.
    heading = tab.bounding_box(css("#totals th:nth-child(2)"))
    expect tab.bounding_box(css("#totals button", text: "Before")).width + 12.0 < heading.width
    expect tab.count(css("#dates th")) == 8 and not tab.overflows_horizontally(css(".date-table"))
    expect tab.count(css(".scroll-hint, .has-more")) == 0

    _ = member_at("Gil", 0)
    wait(15s)
    expect tab.is_visible("Scroll sideways to see all 7 attendees")
      and tab.count(css(".has-more")) == 1
    tab.scroll_by(css(".date-table"), 1000.0, 0.0)
    wait(1s)
    expect tab.count(css(".has-more")) == 0

    // On a phone the rows are cards, which list everyone.
    tab.resize(390, 800)
    wait(1s)
    expect tab.count(css(".scroll-hint, .has-more")) == 0
  })
}

// ## Booking

test "a chair books what the preview shows, once, whatever the network does" {
  play(() => {
    team = team_with_kenji()
    tab = team.ana.client.open_tab(the_six)
    tab.click("Skip Tue 9 Mar")
    tab.click("Book 5 calls")
    expect tab.texts(css(".times li")).join(" · ")
      == "Tue 2 Mar, 06:00 · Tue 16 Mar, 15:00 · Tue 23 Mar, 05:00 · Tue 30 Mar, 15:00 · Tue 6 Apr, 04:00"
    tab.type("Title", "Sync")
    tab.set_network(each(:ok, :lost_reply(1), :repeat(5s)))
    tab.click("Book the series")
    wait(45s)
    expect tab.texts(css("h1")) == ["Sync"]
    tab.click("Calls")
    expect tab.texts(css("#coming .swatch")) == ["3", "1", "3", "1", "2"]
  })
}

test "a chair whose series changes as they type is told, and keeps their typing" {
  play(() => {
    team = team_with_kenji()
    tab = team.ana.client.open_tab(the_six)
    tab.click("Book 6 calls")
    tab.type("Title", "Sync")
    team.kenji.rate([5], :forbidden)
    wait(15s)
    tab.click("Book the series")
    expect tab.has_text(css("dialog"), "Check the preview again.") and team.ana.call_count() == 0
    tab.click("Back")
    expect hours_shown(tab) == "6 21 13 5 15 4"
    tab.click("Book 6 calls")
    expect tab.value("Title") == "Sync"
    tab.click("Book the series")
    expect team.ana.call_count() == 6
  })
}

// ## A call's page

test "a call's page gives its place, and explains its hour by expected totals" {
  play(() => {
    team = team_with_kenji()
    chairs = team.ana.client.open_tab(the_six)
    chairs.type("Hour on Tue 9 Mar", "14")
    chairs.click("Book 6 calls")
    chairs.type("Title", "Sync")
    chairs.click("Book the series")
    expect chairs.texts(css(".reason")) == [
      "This was the suggested hour. When it was booked, it stood to leave the highest expected total at 3, and no open hour would have left it lower.",
    ]

    chairs.click("Call 2")
    tab = team.ben.client.open_tab(chairs.address())
    expect tab.is_visible("Call 2 of 6 · Tue 9 Mar 2027, 14:00 UTC · booked by Ana")
    expect tab.texts(css("#series a")) == ["Call 1", "Call 3", "Call 4", "Call 5", "Call 6"]
    expect tab.texts(css("#series li small"))[3..5] == ["Tue 23 Mar, 06:00", "Tue 30 Mar, 17:00"]
    reason = "The chair chose this over the suggested 20:00 UTC. When it was booked, it stood to leave the highest expected total at 7"
    expect tab.texts(css(".reason")) == ["{reason}."]
    expect chairs.texts(css(".reason")) == ["{reason}, against 5 for the suggestion."]
  })
}

// Opens the menu to look.
fn offers_to_cancel_later(tab: BrowserTab, id: Str) -> Bool {
  tab.visit("/calls/{id}")
  tab.click("More")
  tab.is_visible("Cancel this and all later calls")
}

test "a chair cancels a call and the later ones, which keep their numbers" {
  play(() => {
    team = team_with_kenji()
    ids = team.ana.book_series(team.ana.preview())
    wait(24h * 9)
    team.ana.cancel(ids[4])
    tab = team.ana.client.open_tab("/")
    for at in [1, 4, 5] { expect not offers_to_cancel_later(tab, ids[at]) }
    expect offers_to_cancel_later(tab, ids[3])

    tab.click("Cancel this and all later calls")
    expect tab.is_visible("Cancel this call and 1 later call?")
    tab.click("Cancel the calls")
    tab.click("Call 3")
    expect tab.is_visible("Call 3 of 6 · Tue 16 Mar 2027, 07:00 UTC · booked by Ana")
    expect tab.texts(css("#series li small"))[2..] == [
      "Tue 16 Mar, 00:00",
      "Tue 23 Mar, 14:00 · canceled",
      "Mon 29 Mar, 23:00 · canceled",
      "Tue 6 Apr, 08:00 · canceled",
    ]
  })
}
