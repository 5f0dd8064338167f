import test_tabs { css }
import server/scenarios { wait }
import ./account { signed_in }
import ./main { play }
import ./meetings
import ./people
import ./planning
import ./sample_team { team_with_zones, three_continents }
import ./tallies

with scenarios

fn offsets_sent_to(name: Str) -> List<Int> {
  signed_in(name).send(Server.team.list()).filter_map(it => it.offset)
}

test "others are sent my offset at present, and never my zone's name" {
  play(() => {
    sample = team_with_zones()
    id = sample.book(30, 16)
    expect offsets_sent_to("Chitra") == [-480, 60, 330]
    for other in [copy sample.chitra.client, signed_in("admin")] {
      replies = [
        other.post_call(Server.team.list()),
        other.post_call(Server.tallies.ledger()),
        other.post_call(Server.meetings.list()),
        other.post_call(Server.meetings.one(id)),
        other.post_call(Server.people.list()),
        other.post_call(Server.planning.plan(none, none)),
      ]

      expect not replies.any(reply => reply.contains("Berlin"))
    }

    wait(24h * 14)
    expect offsets_sent_to("Chitra") == [-420, 60, 330]
  })
}

// ## Namesakes

test "a chair records the right one of two Chitras, until Ben takes back his name" with test_tabs {
  play(() => {
    sample = three_continents()
    id = sample.book(1, 18)
    sample.ben.rename("chitra ")
    wait(10h)
    tab = sample.ana.client.open_tab("/calls/{id}")
    tab.click("Record who came")
    expect tab.has_text(css("dialog"), "ben@example.com") and tab.is_visible("Ana came")
    tab.click("Chitra (chitra@example.com) came")
    tab.click("Save attendance")
    expect sample.tallies() == [0, 1, 0]

    sample.ben.rename("Ben")
    wait(5s)
    expect not tab.screen().contains("@")
    for screen in ["Plan", "Tally"] {
      tab.click(screen)
      expect not tab.screen().contains("@")
    }
  })
}
