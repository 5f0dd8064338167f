// Bringing back a call that was canceled. Its mail is tested in notices.tests.
import calls { Edit }
import tasks
import test_tabs { css }
import server/scenarios { anonymous, kill, start, wait }
import ../share/meeting { Details, Meeting }
import ./helpers/accounts { joined, signed_in }
import ./helpers/actions { booking_of, final_totals, hours_of, recording_of, totals_before }
import ./helpers/teams { team_with_kenji }
import ./main { play }
import ./meetings
import ./people
import ./series

with scenarios

test "a call that's brought back is the same call, and adds to no tally until it's recorded" {
  play(() => {
    team = team_with_kenji()
    id = team.book_the_call()
    booked = team.ana.call(id)
    expect booked.booking.seats.map(it => it.points) == [3, 3, 0]
    team.ana.cancel(id)
    team.ana.bring_back(id)
    expect team.ana.call(id) == Meeting { ..booked, times_brought_back: 1 }
    expect team.ben.client.send(Server.meetings.list()).map(it => it.stage) == [:booked]
    expect team.ana.tallies() == [0, 0, 0]

    wait(72h)
    team.ana.client.send(recording_of(id, [team.ana, team.kenji]))
    expect team.ana.tallies() == [3, 0, 0]
  })
}

test "a call that's brought back counts toward a series again" {
  play(() => {
    team = team_with_kenji()
    id = team.book_the_call()
    team.ana.cancel(id)
    before = team.ana.preview(gap: 2, count: 3)
    expect hours_of(before) == [6, 15, 4] and final_totals(before) == [6, 7, 5]
    team.ana.bring_back(id)
    after = team.ana.preview(gap: 2, count: 3)
    expect hours_of(after) == [20, 7, 15] and final_totals(after) == [9, 6, 10]
  })
}

test "calls that were canceled together come back one at a time" {
  play(() => {
    team = team_with_kenji()
    ids = team.ana.book_series(team.ana.preview())
    team.ana.client.send(Server.series.cancel_from(ids[3]))
    team.ana.bring_back(ids[4])
    back = team.ana.call(ids[4])
    expect back.place_text(ids[4]) == "Call 5 of 6" and back.booking.hour == 6
    expect back.booking.seats.map(it => it.points) == [4, 1, 0]
    expect ids[3..].map(id => team.ana.call(id).status) == [:canceled, :booked, :canceled]
    expect totals_before(team.ana.preview()) == [12, 7, 5]

    team.ana.client.send(Server.series.cancel_from(ids[2]))
    expect team.ana.call(ids[4]).status is :canceled
  })
}

test "only a chair can bring a call back, and only before it starts" {
  play(() => {
    team = team_with_kenji()
    id = team.book_the_call()
    team.ana.cancel(id)
    (canceled, asking) = (team.ana.call(id), Server.meetings.bring_back(id))
    for other in [copy team.ben.client, joined("stranger")] {
      expect other.send(asking) fails e and e.kind is :forbidden
    }

    expect anonymous().send(asking) fails e and e.kind is :signed_out
    expect team.ana.bring_back("unknown") fails e and e.message == "There's no such call."
    wait(45h)
    expect team.ana.bring_back(id) fails e and e.message == "This call has already begun."
    expect team.ana.call(id) == canceled
  })
}

test "bringing back a call that's booked or recorded changes nothing" {
  play(() => {
    team = team_with_kenji()
    id = team.book_the_call()
    booked = team.ana.call(id)
    team.ana.bring_back(id)
    wait(72h)
    team.ana.bring_back(id)
    expect team.ana.call(id) == booked

    team.ana.client.send(recording_of(id, [team.ana, team.ben, team.kenji]))
    expect team.ana.bring_back(id) fails e
      and e.message == "This call has been recorded as held, so it can't be brought back."
    expect team.ana.tallies() == [3, 3, 0]
  })
}

test "a call comes back with its terms, its booker and any edit, whatever else has changed" {
  play(() => {
    (team, admin) = (team_with_kenji(), signed_in("admin"))
    id = team.book_the_call()
    (booked, details) = (team.ana.call(id), Details { title: "Retro" })
    team.ana.cancel(id)
    team.ana.rate([22], :brutal)
    team.ben.move_to(330)
    admin.send(Server.people.set_disabled(team.kenji.id, true))
    _ = admin.send(Server.meetings.set_details(id, Edit.of(booked.details, details)))
    admin.send(Server.meetings.bring_back(id))
    kill()
    start([])
    expect team.ana.call(id)
      == Meeting { ..booked, details, times_brought_back: 1, times_edited: 1 }

    _ = admin.send(Server.meetings.set_details(id, Edit.of(details, booked.details)))
    expect team.ana.call(id) == Meeting { ..booked, times_brought_back: 1, times_edited: 2 }
  })
}

type Forbidding = by_rating | by_zone | in_part

test "a call doesn't come back in an hour that's now forbidden" {
  play(() => {
    team = team_with_kenji()
    id = team.book_the_call()
    team.ana.cancel(id)
    canceled = team.ana.call(id)
    match each(Forbidding.all) {
      :by_rating => team.kenji.rate([15], :forbidden)
      :by_zone => team.kenji.choose_zone("America/New_York")
      :in_part => team.kenji.move_to(-330)
    }

    expect team.ana.bring_back(id) fails e
      and e.message == "Kenji has marked that hour as forbidden."
    expect team.ana.call(id) == canceled
  })
}

test "a call doesn't come back while an attendee has another call then" {
  play(() => {
    team = team_with_kenji()
    id = team.book_the_call()
    team.ana.cancel(id)
    canceled = team.ana.call(id)
    _ = team.ana.book(3, 6, ids: [team.ben.id, team.kenji.id])
    expect team.ana.bring_back(id) fails e and e.message == "Ben already has a call at that hour."
    expect team.ana.call(id) == canceled

    for listed in team.ana.client.send(Server.meetings.list()) { team.ana.cancel(listed.id) }
    _ = team.ana.book(3, 7)
    team.ana.bring_back(id)
    expect team.ana.call(id).status is :booked
  })
}

test "when chairs race for one hour, just one call gets it" {
  play(() => {
    team = team_with_kenji()
    chairs = [copy team.ana.client, signed_in("admin")]
    ids = List.filled_by(2, _ => {
      id = team.book_the_call()
      team.ana.cancel(id)
      id
    })

    afresh = booking_of(team.ana.call(ids[0]).booking)
    simulate(only: [], () => {
      statuses = tasks.map_index(3, i => {
        if i == 2 {
          chairs[0].post_call(afresh).status()
        } else {
          chairs[i].post_call(Server.meetings.bring_back(ids[i])).status()
        }
      })

      expect statuses.sorted() == [200, 400, 400]
      expect chairs[0].send(Server.meetings.list()).count(it => it.stage is :booked) == 1
    })
  })
}

// ## On the page

test "a chair cancels a call and brings it back, and a member sees it again" with test_tabs {
  play(() => {
    team = team_with_kenji()
    id = team.book_the_call()
    (anas, bens) =
      (team.ana.client.open_tab("/calls/{id}"), team.ben.client.open_tab("/calls/{id}"))
    as_booked = bens.screen()
    for label in ["More", "Cancel this call"] { anas.click(label) }
    expect anas.is_visible("Nobody gets its points. A chair can bring it back until it starts.")
    anas.click("Cancel the call")
    wait(15s)
    expect not bens.is_visible("Join the call")

    anas.click("Bring back this call")
    expect anas.is_visible("The call is back on.") and not anas.is_visible("Bring back this call")
    wait(15s)
    expect bens.attribute("Join the call", "href") == "https://meet.example/abc"
    expect bens.is_visible("Version 2.0") and bens.screen() == as_booked
    bens.click("Calls")
    expect bens.texts(css("#coming a")) == ["Sync"]
  })
}

test "bringing back is only offered to a chair, and only until the call starts" with test_tabs {
  play(() => {
    team = team_with_kenji()
    id = team.book_the_call()
    team.ana.cancel(id)
    wait(44h + 58m)
    (anas, bens) =
      (team.ana.client.open_tab("/calls/{id}"), team.ben.client.open_tab("/calls/{id}"))
    expect anas.is_visible("Bring back this call") and not bens.is_visible("Bring back this call")
    wait(2m + 10s)
    expect not anas.is_visible("Bring back this call")
  })
}

test "a chair is told why a call can't come back" with test_tabs {
  play(() => {
    team = team_with_kenji()
    id = team.book_the_call()
    team.ana.cancel(id)
    team.kenji.rate([15], :forbidden)
    tab = team.ana.client.open_tab("/calls/{id}")
    tab.click("Bring back this call")
    expect tab.is_visible("Kenji has marked that hour as forbidden.")
    expect tab.is_visible("Bring back this call") and not tab.is_visible("The call is back on.")
  })
}

test "canceling only speaks of bringing back calls that haven't begun" with test_tabs {
  play(() => {
    team = team_with_kenji()
    ids = team.ana.book_series(team.ana.preview())
    wait(21h)
    tab = team.ana.client.open_tab("/calls/{ids[0]}")
    for label in ["More", "Cancel this call"] { tab.click(label) }
    expect tab.is_visible("Nobody gets its points.")
    for label in ["Keep it", "Call 2", "More", "Cancel this and all later calls"] {
      tab.click(label)
    }

    expect tab.is_visible(
      "Nobody gets their points. A chair can bring each one back until it starts. Earlier calls stay as they are."
    )
  })
}
