import test_tabs { BrowserTab, css }
import server/scenarios { wait }
import ./helpers/accounts { joined, signed_in }
import ./helpers/actions { Member, recording_of }
import ./helpers/teams { team_with_zones, three_continents }
import ./main { play }
import ./meetings
import ./people
import ./planning
import ./tallies

with scenarios

fn offsets_sent_to(name: Str) -> List<Int> {
  signed_in(name).send(Server.team.list()).filter_map(it => it.offset)
}

test "others are sent my offset at present, and never my zone's name" {
  play(() => {
    sample = team_with_zones()
    id = sample.ana.book(30, 16)
    expect offsets_sent_to("Chitra") == [-480, 60, 330]
    for other in [copy sample.chitra.client, signed_in("admin")] {
      replies = [
        other.post_call(Server.team.list()),
        other.post_call(Server.tallies.ledger()),
        other.post_call(Server.meetings.list()),
        other.post_call(Server.meetings.one(id)),
        other.post_call(Server.people.list()),
        other.post_call(Server.planning.plan(none, none)),
      ]

      expect not replies.any(reply => reply.contains("Berlin"))
    }

    wait(24h * 14)
    expect offsets_sent_to("Chitra") == [-420, 60, 330]
  })
}

// ## Namesakes

test "a chair records the right one of two Chitras, until Ben takes back his name" with test_tabs {
  play(() => {
    sample = three_continents()
    id = sample.ana.book(1, 18)
    sample.ben.rename("chitra ")
    wait(10h)
    tab = sample.ana.client.open_tab("/calls/{id}")
    tab.click("Record who came")
    expect tab.has_text(css("dialog"), "ben@example.com") and tab.is_visible("Ana came")
    tab.click("Chitra (chitra@example.com) came")
    tab.click("Save attendance")
    expect sample.ana.tallies() == [0, 1, 0]

    sample.ben.rename("Ben")
    wait(5s)
    expect not tab.screen().contains("@")
    for screen in ["Plan", "Tally"] {
      tab.click(screen)
      expect not tab.screen().contains("@")
    }
  })
}

// Whatever the screen has on it, each mention of the shared name is followed by an address, and no
// other address is shown.
fn expect_told_apart(tab: BrowserTab) {
  shown = tab.screen().lower_ascii()
  after_names = shown.split_text("jo lee").list().map(it => Text(it))
  expect shown.contains("ben@example.com") and not shown.contains("ana@example.com")
  for rest in after_names[1..] {
    next = rest.replace("(left)", "").replace("(", "")
    expect next.trim().starts_with("ben@example.com")
      or next.trim().starts_with("chitra@example.com")
  }
}

test "a chair is never shown a shared name without its address" with test_tabs {
  set_time_limit(2m)
  play(() => {
    sample = three_continents()
    (id, _) = (sample.ana.book(1, 18), sample.ana.book(9, 18))
    wait(10h)
    sample.ana.client.send(recording_of(id, [sample.ben, sample.chitra]))
    sample.chitra.rename("Jo Lee")
    sample.ben.rename("JO LEE ")
    if each(false, true) {
      sample.ana.client.send(Server.people.set_disabled(sample.chitra.id, true))
    }

    tab = sample.ana.client.open_tab("/calls/{id}")
    expect_told_apart(tab)
    tab.click("Correct who came")
    expect_told_apart(tab)
    tab.visit("/tally?person={sample.ben.id}")
    expect_told_apart(tab)
    tab.visit("/plan/series?count=2")
    expect_told_apart(tab)
    tab.visit("/plan?hour=16")
    expect_told_apart(tab)

    tab.click("Book 16:00 UTC")
    tab.type("Title", "Sync")
    sample.ben.rate([17], :forbidden)
    wait(15s)
    tab.click("Book the call")
    expect tab.has_text(css("dialog"), "(ben@example.com) has marked that hour as forbidden.")
    tab.click("Back")
    sample.ben.rate([0, 5, 6, 7, 8, 9, 14, 15, 16, 17, 18, 19, 20, 21, 22, 23], :forbidden)
    wait(15s)
    expect tab.is_visible("No hour on that date is open to everyone.")
    expect_told_apart(tab)
  })
}

test "names are the same but for capitals and spaces, and only a chair is sent the addresses" {
  play(() => {
    sample = three_continents()
    newcomer = joined("stranger")
    Member { client: newcomer, id: "" }.rename("Ana")
    sample.chitra.rename("Zoë Weiß")
    for (name, is_same) in [
      (" ZOË   WEISS ", true), ("zoë weiß", true), ("ZoëWeiß", false), ("Zoe Weiß", false),
    ] {
      sample.ben.rename(name)
      sent = sample.ana.client.send(Server.team.namesakes()).emails.values().join(" ")
      expect sent == if is_same { "ben@example.com chitra@example.com" } else { "" }
      expect sample.chitra.client.send(Server.team.namesakes()).emails.size == 0
    }
  })
}
