// Scenes run the real main on a simulated network, disk and clock.
import test_tabs { css }
import server/scenarios
import ./account { joined }  // so that stet eval has it
import ./sample_team { busy_team }

// Starts the server and runs a scene. Put any settings that the server needs here, as in "LIMIT=5".
pub fn play(scene: fn()) {
  settings: [Str] = [
    "ADMIN_EMAIL=admin@example.com",
    "ADMIN_PASSWORD=a-password",
    "SMTP={scenarios.mail_relay_address("smtp")}",
    "MAIL_FROM=app@example.com",
    "SITE_URL=https://app.example",
  ]

  scenarios.run(main, settings: settings, scene)
}

test "every screen fits a phone" with scenarios, test_tabs {
  set_time_limit(2m)
  play(() => {
    tab = busy_team().ana.client.open_tab("/")
    tab.resize(390, 800)
    tab.click(css("#unrecorded a"))
    expect not tab.overflows_horizontally(css("html"))
    for screen in ["Calls", "Plan", "Tally", "My hours", "People"] {
      tab.click(screen)
      expect not tab.overflows_horizontally(css("html"))
    }
  })
}

test "a chair who clicks at random never breaks the page" with scenarios, test_tabs {
  set_time_limit(2m)
  play(
    () => busy_team().ana.client
      .open_tab(each("/", "/plan", "/tally", "/hours"))
      .run_random_steps(40)
  )
}
