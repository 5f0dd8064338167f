// Follows "A first call" in README.md, step by step. Change the two together.
import test_tabs { BrowserTab, css, open_tab }
import server/scenarios { checkpoint, wait }
import ./helpers/accounts { mailed_code, sign_in_by_form }
import ./main { play }

fn save_offset(tab: BrowserTab, minutes: Int) {
  for label in ["My hours", "Use a fixed offset"] { tab.click(label) }
  tab.type("Offset from universal time", "{minutes}")
  tab.click("Save my hours")
}

// Its runs start on a morning in March, and on each side of a later midnight in UTC.
test "the README's example gives its hour, points and tallies on any date"
    with scenarios, test_tabs {
  set_time_limit(2m)
  play(() => {
    wait(each(0h, 24h * 130 + 14h + 50m, 24h * 305 + 15h))
    (tab, since) = (open_tab("/"), checkpoint())
    sign_in_by_form(tab, "admin", "a-password")
    save_offset(tab, -480)
    tab.click("People")
    for name in ["Ben", "Chitra"] {
      tab.click("Invite someone")
      tab.type("Their name", name)
      tab.type("Their email", "{name.lower_ascii()}@example.com")
      tab.click("Invite")
    }

    for (name, offset) in [("ben", 60), ("chitra", 330)] {
      tab.visit("/reset#{mailed_code(name, since)}")
      tab.type("Password", "a-long-password")
      for label in ["Set password", "Sign in with it"] { tab.click(label) }
      sign_in_by_form(tab, name, "a-long-password")
      save_offset(tab, offset)
      tab.click("Sign out")
    }

    sign_in_by_form(tab, "admin", "a-password")
    tab.click("Plan")
    expect tab.texts(css(".effects .name")) == ["Admin", "Ben", "Chitra"]
    expect tab.texts(css(".best .cell small")) == ["08:00", "17:00", "21:30"]
    expect tab.texts(css(".effects .sum")) == ["0 + 1 = 1", "0 + 0 = 0", "0 + 3 = 3"]
    expect tab.is_visible(
      "It leaves the highest tally at 3 (Chitra), and no open hour leaves it lower."
    )
    tab.click("Book 16:00 UTC")
    tab.type("Title", "Sync")
    tab.click("Book the call")

    call_page = tab.address()
    tab.click("Tally")
    expect tab.texts(css(".burden strong")) == ["0", "0", "0"]
    tab.close()
    wait(48h)
    later = open_tab(call_page)
    for label in ["Record who came", "Save attendance", "Tally"] { later.click(label) }
    expect later.texts(css(".burden .name")) == ["Chitra", "Admin", "Ben"]
    expect later.texts(css(".burden strong")) == ["3", "1", "0"]
    later.click("Plan")
    expect later.is_visible("Book 05:00 UTC")
    expect later.texts(css(".effects .sum")) == ["1 + 2 = 3", "0 + 4 = 4", "3 + 0 = 3"]
  })
}
