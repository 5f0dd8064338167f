// Scenes run the real main on a simulated network, disk and clock.
import test_tabs { BrowserTab, css }
import server/scenarios
import ./helpers/accounts { joined }                                     // so that stet eval has it
import ./helpers/teams { busy_team, team_with_kenji, three_continents }  // for stet eval too

// Starts the server and runs a scene. Put any settings that the server needs here, as in "LIMIT=5".
pub fn play(scene: fn()) {
  settings: [Str] = [
    "ADMIN_EMAIL=admin@example.com",
    "ADMIN_PASSWORD=a-password",
    "SMTP={scenarios.mail_relay_address("smtp")}",
    "MAIL_FROM=app@example.com",
    "SITE_URL=https://app.example",
  ]

  scenarios.run(main, settings: settings, scene)
}

test "every screen fits a phone" with scenarios, test_tabs {
  set_time_limit(2m)
  play(() => {
    tab = busy_team().ana.client.open_tab("/")
    tab.resize(390, 800)
    tab.click(css("#unrecorded a"))
    expect not tab.overflows_horizontally(css("html"))
    for screen in ["Calls", "Plan", "Tally", "My hours", "People"] {
      tab.click(screen)
      expect not tab.overflows_horizontally(css("html"))
    }

    tab.resize(360, 800)
    tab.visit("/plan/series?first=2027-03-13&chosen=2027-03-20T15")
    expect not tab.overflows_horizontally(css("html"))
    for box in tab.bounding_boxes(css("td, td button")) { expect box.x + box.width <= 360.0 }
  })
}

test "a chair who clicks at random never breaks the page" with scenarios, test_tabs {
  set_time_limit(2m)
  play(
    () => busy_team().ana.client
      .open_tab(each("/", "/plan", "/plan/series", "/tally", "/hours"))
      .run_random_steps(40)
  )
}

// ## Work that hasn't been saved

// The forms that take a while to fill in. Add each new one.
type LongForm = booking | series | details | hours
type Interruption = escape | stray_click | reload | link

// The hours have a screen of their own, and the others are dialogs.
fn open_form(tab: BrowserTab, form: LongForm) {
  match form {
    :booking => tab.click("Book 15:00 UTC")
    :series => tab.click("Book 13 calls")
    :details => for label in ["More", "Edit details"] { tab.click(label) }
    :hours => {}
  }
}

fn interrupt(tab: BrowserTab, interruption: Interruption) {
  match interruption {
    :escape => tab.press("escape")
    :stray_click => if tab.count(css("dialog")) == 0 {
      tab.click(css("h1"))
    } else {
      tab.point_at(css("dialog"), -10.0, -10.0)  // just outside it
      tab.pointer_down()
      tab.pointer_up()
      expect tab.count(css("dialog")) == 0
    }
    :reload => tab.reload()
    :link => {
      address = tab.address()
      tab.press("escape")
      tab.click("Tally")
      if tab.address() != address { tab.back() }
    }
  }
}

// If the page asks before it's left, a test's tab says no.
test "what someone has entered outlasts an interruption" with scenarios, test_tabs {
  set_time_limit(2m)
  play(() => {
    team = three_continents()
    (id, form) = (team.ana.book(2, 16), each(LongForm.booking, :series, :details, :hours))
    tab = team.ana.client.open_tab(match form {
      :booking => "/plan"
      :series => "/plan/series"
      :details => "/calls/{id}"
      :hours => "/hours"
    })

    open_form(tab, form)
    if form is :hours {
      tab.click("12:00, Fine")
    } else {
      tab.type("Agenda (optional)", "Version 2.0")
    }

    interrupt(tab, each(Interruption.escape, :stray_click, :reload, :link))
    if tab.count(css("dialog")) == 0 { open_form(tab, form) }
    if form is :hours {
      expect tab.is_visible("12:00, Forbidden")
    } else {
      expect tab.value("Agenda (optional)") == "Version 2.0"
    }
  })
}
