import test_tabs { css, open_blank_tab }
import server/scenarios { anonymous, kill, start }
import ./account { joined, sign_in_by_form }
import ./main { play }

with scenarios

test "someone sets their offset and rates their hours, which outlast a restart" with test_tabs {
  play(() => {
    ann = joined("ann")
    tab = ann.open_tab("/hours")
    tab.type("Offset from universal time", "330")
    tab.click("12:00, Fine")
    tab.click("Tiring")
    tab.click("02:00, Forbidden")
    tab.click("Save my hours")
    expect tab.is_visible("Your hours have been saved.")

    kill()
    start([])
    tab.reload()
    expect tab.value("Offset from universal time") == "330"
    expect tab.texts(css(".hour strong")).join(",") == "5,,3,,,5,4,3,1,0,0,0,,0,0,0,0,0,1,1,2,2,3,4"
    expect ann.send(Server.my_hours.get()).is_saved
  })
}

test "the form starts from the device's offset, and offers it once that differs" with test_tabs {
  play(() => {
    (ann, tab) = (joined("ann"), open_blank_tab())
    tab.set_time_zone("Asia/Kathmandu")
    tab.visit("/hours")
    sign_in_by_form(tab, "ann", "a-password")
    tab.click("Save my hours")
    expect ann.send(Server.my_hours.get()).shown.offset == 345

    abroad = open_blank_tab()
    abroad.set_time_zone("America/Sao_Paulo")
    abroad.visit("/hours")
    expect abroad.value("Offset from universal time") == "345"
    abroad.click("Use this device's offset, UTC−03:00")
    expect abroad.value("Offset from universal time") == "-180"
  })
}

test "saving changes nobody else's hours, and a visitor can't save any" {
  play(() => {
    (ann, bo) = (joined("ann"), joined("bo"))
    saving = Server.my_hours.save(Edit.of(usual, HoursForm { ..usual, offset: 60 }))
    _ = ann.send(saving)
    expect bo.send(Server.my_hours.get()) == MyHours { shown: usual, is_saved: false }
    expect anonymous().send(saving) fails e and e.kind is :signed_out
  })
}

test "a form that's out of date doesn't undo a save from another device" {
  play(() => {
    ann = joined("ann")
    _ = ann.send(Server.my_hours.save(Edit.of(usual, HoursForm { ..usual, offset: 60 })))
    stale = Server.my_hours.save(Edit.of(usual, HoursForm { ..usual, offset: 120 }))
    expect ann.send(stale) fails e and e.code == "changed_elsewhere"
    expect ann.send(Server.my_hours.get()).shown.offset == 60
  })
}

test "dragging rates each hour that the pointer passes, and hovering rates none" with test_tabs {
  play(() => {
    tab = joined("ann").open_tab("/hours")
    tab.click("Awkward")
    tab.hover("17:00, Fine")
    tab.hover("12:00, Fine")
    tab.pointer_down()
    for hour in ["13:00, Fine", "14:00, Fine"] { tab.hover(hour) }
    tab.pointer_up()
    tab.hover("15:00, Fine")
    expect tab.texts(css(".hour strong"))[11..18].join("") == "0222000"
  })
}

test "leaving is only questioned while there's something to save" with test_tabs {
  play(() => {
    (_, tab) = (joined("ann"), open_blank_tab())
    tab.set_time_zone("Asia/Kathmandu")
    tab.visit("/hours")
    sign_in_by_form(tab, "ann", "a-password")
    if each(false, true) {
      tab.click("12:00, Fine")
      tab.click("Your account")
      expect tab.address() == "/hours"
      tab.click("Save my hours")
    }

    tab.click("Your account")
    expect tab.address() == "/account"
  })
}

test "signing out leaves no unsaved ratings on the device" with test_tabs {
  play(() => {
    tab = joined("ann").open_tab("/hours")
    tab.click("12:00, Fine")
    tab.set_allowed(:dialogs, true)
    tab.click("Sign out")
    sign_in_by_form(tab, "ann", "a-password")
    tab.visit("/hours")
    expect tab.is_visible("12:00, Fine") and not tab.is_visible("Discard")
  })
}
