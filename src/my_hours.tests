import test_tabs { BrowserTab, css, open_blank_tab }
import server/scenarios { TestClient, anonymous, kill, start }
import ./helpers/accounts { joined, sign_in_by_form }
import ./main { play }

with scenarios

test "someone sets their offset and rates their hours, which outlast a restart" with test_tabs {
  play(() => {
    ann = joined("ann")
    tab = ann.open_tab("/hours")
    tab.click("Use a fixed offset")
    tab.type("Offset from universal time", "330")
    tab.click("12:00, Fine")
    tab.click("Tiring")
    tab.click("02:00, Forbidden")
    tab.click("Save my hours")
    expect tab.is_visible("Your hours have been saved.")

    kill()
    start([])
    tab.reload()
    expect tab.value("Offset from universal time") == "330"
    expect tab.texts(css(".hour strong")).join(",") == "5,,3,,,5,4,3,1,0,0,0,,0,0,0,0,0,1,1,2,2,3,4"
    expect ann.send(Server.my_hours.get()).is_saved
  })
}

test "a fixed offset starts from the device's, which is offered once it differs" with test_tabs {
  play(() => {
    (ann, tab) = (joined("ann"), open_blank_tab())
    tab.set_time_zone("Asia/Kathmandu")
    tab.visit("/hours")
    sign_in_by_form(tab, "ann", "a-password")
    tab.click("Use a fixed offset")
    tab.click("Save my hours")
    expect ann.send(Server.my_hours.get()).shown == HoursForm { ..usual, offset: 345 }

    abroad = open_blank_tab()
    abroad.set_time_zone("America/Sao_Paulo")
    abroad.visit("/hours")
    expect abroad.value("Offset from universal time") == "345"
    abroad.click("Use this device's offset, UTC−03:00")
    expect abroad.value("Offset from universal time") == "-180"
  })
}

test "the form starts with the device's zone, and offers it once that differs" with test_tabs {
  play(() => {
    (ann, tab) = (joined("ann"), open_blank_tab())
    tab.set_time_zone("America/Los_Angeles")
    tab.visit("/hours")
    sign_in_by_form(tab, "ann", "a-password")
    expect tab.value("Time zone") == "America/Los_Angeles"
    expect not tab.is_visible("Offset from universal time")
    tab.click("Save my hours")
    expect ann.send(Server.my_hours.get()).shown.zone == "America/Los_Angeles"

    abroad = open_blank_tab()
    abroad.set_time_zone("Europe/Berlin")
    abroad.visit("/hours")
    expect abroad.value("Time zone") == "America/Los_Angeles"
    abroad.click("Use this device's zone, Europe/Berlin")
    expect abroad.value("Time zone") == "Europe/Berlin"
    abroad.click("Save my hours")
    expect ann.send(Server.my_hours.get()).shown.zone == "Europe/Berlin"
  })
}

test "someone keeps their fixed offset until they choose a zone, and can go back" with test_tabs {
  play(() => {
    (ann, fixed) = (joined("ann"), HoursForm { ..usual, offset: -480 })
    _ = ann.send(Server.my_hours.save(Edit.of(usual, fixed)))
    tab = ann.open_tab("/hours")
    tab.click("Save my hours")
    expect ann.send(Server.my_hours.get()).shown == fixed

    tab.type("Time zone", "los ang")
    tab.click(css("[role=option]", text: "America/Los_Angeles"))
    tab.click("Save my hours")
    kill()
    start([])
    tab.reload()
    expect tab.value("Time zone") == "America/Los_Angeles"
    expect ann.send(Server.my_hours.get()).shown.zone == "America/Los_Angeles"

    tab.click("Use a fixed offset")
    tab.click("Save my hours")
    expect ann.send(Server.my_hours.get()).shown == fixed
  })
}

test "a zone that isn't known is refused, and nothing is saved" with test_tabs {
  play(() => {
    (ben, berlin) = (joined("ben"), HoursForm { ..usual, zone: "Europe/Berlin" })
    _ = ben.send(Server.my_hours.save(Edit.of(usual, berlin)))
    for zone in ["Mars/Olympus", "", "Europe", "../Europe/Berlin", "JST-9"] {
      saving = Server.my_hours.save(Edit.of(berlin, HoursForm { ..usual, offset: 60, zone }))
      expect ben.send(saving) fails e and e.message == "That time zone isn't known."
    }

    tab = ben.open_tab("/hours")
    tab.type("Time zone", "Mars/Olympus")
    tab.click("Save my hours")
    expect tab.is_visible("That time zone isn't known.")
    expect ben.send(Server.my_hours.get()).shown == berlin
  })
}

test "saving changes nobody else's hours, and a visitor can't save any" {
  play(() => {
    (ann, bo) = (joined("ann"), joined("bo"))
    saving = Server.my_hours.save(Edit.of(usual, HoursForm { ..usual, offset: 60 }))
    _ = ann.send(saving)
    expect bo.send(Server.my_hours.get()) == MyHours { shown: usual, is_saved: false }
    expect anonymous().send(saving) fails e and e.kind is :signed_out
  })
}

test "a form that's out of date doesn't undo a save from another device" {
  play(() => {
    ann = joined("ann")
    _ = ann.send(Server.my_hours.save(Edit.of(usual, HoursForm { ..usual, offset: 60 })))
    stale = Server.my_hours.save(Edit.of(usual, HoursForm { ..usual, offset: 120 }))
    expect ann.send(stale) fails e and e.code == "changed_elsewhere"
    expect ann.send(Server.my_hours.get()).shown.offset == 60
  })
}

test "dragging rates each hour that the pointer passes, and hovering rates none" with test_tabs {
  play(() => {
    tab = joined("ann").open_tab("/hours")
    tab.click("Awkward")
    tab.hover("17:00, Fine")
    tab.hover("12:00, Fine")
    tab.pointer_down()
    for hour in ["13:00, Fine", "14:00, Fine"] { tab.hover(hour) }
    tab.pointer_up()
    tab.hover("15:00, Fine")
    expect tab.texts(css(".hour strong"))[11..18].join("") == "0222000"
  })
}

test "leaving is only questioned while there's something to save" with test_tabs {
  play(() => {
    (_, tab) = (joined("ann"), open_blank_tab())
    tab.set_time_zone("Asia/Kathmandu")
    tab.visit("/hours")
    sign_in_by_form(tab, "ann", "a-password")
    if each(false, true) {
      tab.click("12:00, Fine")
      tab.click("Your account")
      expect tab.address() == "/hours"
      tab.click("Save my hours")
    }

    tab.click("Your account")
    expect tab.address() == "/account"
  })
}

test "signing out leaves no unsaved ratings on the device" with test_tabs {
  play(() => {
    tab = joined("ann").open_tab("/hours")
    tab.click("12:00, Fine")
    tab.set_allowed(:dialogs, true)
    tab.click("Sign out")
    sign_in_by_form(tab, "ann", "a-password")
    tab.visit("/hours")
    expect tab.is_visible("12:00, Fine") and not tab.is_visible("Discard")
  })
}

// ## After a search for a city

// Ben is in Europe/Berlin, and his device is in Asia/Tokyo.
fn hours_in_tokyo(ben: TestClient) -> BrowserTab {
  _ = ben.send(Server.my_hours.save(Edit.of(usual, HoursForm { ..usual, zone: "Europe/Berlin" })))
  tab = open_blank_tab()
  tab.set_time_zone("Asia/Tokyo")
  tab.visit("/hours")
  sign_in_by_form(tab, "ben", "a-password")
  tab
}

test "each button for a zone or an offset replaces what was typed, and that's saved"
    with test_tabs {
  play(() => {
    ben = joined("ben")
    tab = hours_in_tokyo(ben)
    tab.type("Time zone", "Delhi")
    tab.click("Use this device's zone, Asia/Tokyo")
    tab.click("Save my hours")
    expect tab.value("Time zone") == "Asia/Tokyo" and tab.is_visible("Your hours have been saved.")
    tab.reload()
    expect tab.value("Time zone") == "Asia/Tokyo"

    tab.type("Time zone", "Berlin")
    tab.click("Use a fixed offset")
    tab.type("Offset from universal time", "330")
    tab.click("Save my hours")
    expect tab.value("Time zone") == "" and tab.is_visible("Your hours have been saved.")
    expect ben.send(Server.my_hours.get()).shown == HoursForm { ..usual, offset: 330 }
  })
}

// "Berlin" finds a zone, but isn't one's whole name.
table Typed | words: Str {
  nothing   | ""
  no_match  | "Delhi"
  a_match   | "Berlin"
  whole     | "Europe/Berlin"
  devices   | "Asia/Tokyo"
}

type ClockStep = enter(Typed) | device_zone | fixed_offset | device_offset | save | reload
type ClockSteps = List<ClockStep> where 2 <= it.size <= 6

fn save_what_is_shown(tab: BrowserTab, ben: TestClient) {
  (words, was) = (tab.value("Time zone"), ben.send(Server.my_hours.get()).shown)
  offset = if words == "" { tab.value("Offset from universal time").to_int() } else { none }
  tab.click("Save my hours")
  saved = ben.send(Server.my_hours.get()).shown
  is_unknown = words is "Delhi" | "Berlin"
  expect tab.is_visible("That time zone isn't known.") == is_unknown
  if is_unknown {
    expect saved == was
  } else {
    expect (saved.zone else "") == words and (words != "" or offset == saved.offset)
    tab.click(css(".toast button"))  // Three of these would cover the button.
  }
}

test "the form shows what was last typed or pressed, and saves what it shows" (steps: ClockSteps)
    with test_tabs {
  set_time_limit(2m)
  play(() => {
    ben = joined("ben")
    tab = hours_in_tokyo(ben)
    tab.set_allowed(:dialogs, true)
    for step in steps {
      words = tab.value("Time zone")
      match step {
        :enter(typed) => {
          tab.type("Time zone", typed.words)
          tab.click(css("h1"))
        }
        :device_zone => {
          if words != "Asia/Tokyo" { tab.click("Use this device's zone, Asia/Tokyo") }
          expect tab.value("Time zone") == "Asia/Tokyo"
        }
        :fixed_offset => {
          if words != "" { tab.click("Use a fixed offset") }
          expect tab.value("Time zone") == ""
        }
        :device_offset => if tab.is_visible("Use this device's offset, UTC+09:00") {
          tab.click("Use this device's offset, UTC+09:00")
          expect (tab.value("Time zone"), tab.value("Offset from universal time")) == ("", "540")
        }
        :save => save_what_is_shown(tab, ben)
        :reload => tab.reload()
      }
    }

    save_what_is_shown(tab, ben)
  })
}
