import calls { Edit, Seen }
import json
import server/access_test { Customer }
import server/request_search
import server/scenarios { TestClient, anonymous, wait }
import server/two_worlds
import ../share/meeting { Booking, Details }
import ./account
import ./helpers/accounts { id_of, joined, signed_in }
import ./helpers/actions { Member, booking_all_of, booking_of, march, member_at, recording_of }
import ./helpers/teams { team_with_kenji, three_continents }
import ./main { play }
import ./meetings
import ./people
import ./planning
import ./series
import ./turns { Changes, ChosenHour, Outline }

// This fails if a user can see or change what's another's, or use what's only for staff. It finds
// each export by itself.
test "each route keeps users apart" with scenarios {
  set_time_limit(5m)
  access_test.run(play, set_up_users, [
    :shared("/_calls/account/join"),
    :shared("/_calls/reset/*"),
    :shared("/_calls/team/list"),
    :shared("/_calls/team/namesakes"),
    :shared("/_calls/tallies/ledger"),
    :shared("/_calls/meetings/list"),
    :shared("/_calls/meetings/one"),
    :shared("/_calls/meetings/in_series"),
    :shared("/_calls/meetings/on_my_clock"),
  ])
}

// The test above lets a `:shared` route send anything. The next seven play a scene twice, changing
// only a secret, and fail if any route then sends an outsider something different.
test "only chairs can tell what a member's email address is" with scenarios {
  set_time_limit(5m)
  two_worlds.run(play, worlds => {
    (admin, team) = (signed_in("admin"), three_continents())
    (offer, id) = (team.ana.offer(3, 16), team.ana.book(2, 16))
    outsiders = [copy team.ben.client, anonymous()]
    team.chitra.rename("Ann")  // so that a chair is sent the address as a namesake's too
    _ = worlds.secretly_either(
      owner: admin,
      outsiders: outsiders,
      () => admin.post_call(Server.people.invite("Ann", "ann@example.com", :member)),
      () => admin.post_call(Server.people.invite("Ann", "amy@example.com", :member)),
    )

    for outsider in outsiders {
      try_chairs_writes(outsider, offer, id)

      // A chair would be told here that the address is already invited, or would replace it.
      _ = outsider.post_call(Server.people.invite("Ann", "ann@example.com", :member))
    }
  })
}

test "a member can't tell how someone else has rated an hour" with scenarios {
  set_time_limit(5m)
  two_worlds.run(play, worlds => {
    team = three_continents()
    (offer, id) = (team.ana.offer(3, 16), team.ana.book(2, 16))
    outsiders = [copy team.ben.client, joined("stranger"), anonymous()]
    _ = worlds.secretly_either(
      owner: team.chitra.client,
      outsiders: outsiders,
      () => team.chitra.client.post_call(team.chitra.rating([21], :forbidden)),
      () => team.chitra.client.post_call(team.chitra.rating([21], :fine)),
    )

    // A chair would be told here whose forbidden hour this is.
    for outsider in outsiders { try_chairs_writes(outsider, offer, id) }
  })
}

// Berlin and Lagos are both at UTC+01:00 until 28 March.
test "a member can't tell which zone gives someone their offset" with scenarios {
  set_time_limit(5m)
  two_worlds.run(play, worlds => {
    team = three_continents()
    outsiders = [copy team.chitra.client, anonymous()]
    _ = worlds.secretly_either(
      owner: team.ben.client,
      outsiders: outsiders,
      () => team.ben.client.post_call(team.ben.choosing_zone("Europe/Berlin")),
      () => team.ben.client.post_call(team.ben.choosing_zone("Africa/Lagos")),
    )

    (offer, id) = (team.ana.offer(3, 16), team.ana.book(2, 16))
    for outsider in outsiders { try_chairs_writes(outsider, offer, id) }
  })
}

// Either rating leaves 16:00 UTC as the suggestion, and Chitra's tally as its highest.
test "a member can't tell how someone rated a suggested hour that wasn't booked" with scenarios {
  set_time_limit(5m)
  two_worlds.run(play, worlds => {
    team = three_continents()
    _ = worlds.secretly_either(
      owner: team.chitra.client,
      outsiders: [copy team.ben.client],
      () => team.chitra.client.post_call(team.chitra.rating([21, 22], :awkward)),
      () => team.chitra.client.post_call(team.chitra.rating([21, 22], :tiring)),
    )

    id = team.ana.book(2, 4)
    _ = team.ben.call(id)
    try_chairs_writes(team.ben.client, team.ana.offer(3, 4), id)
  })
}

// Either rating leaves 20:00 UTC as the suggestion for 9 March, and Kenji's total as its highest.
test "a member can't tell how someone rated a series' suggested hour that wasn't booked"
    with scenarios {
  set_time_limit(5m)
  two_worlds.run(play, worlds => {
    team = team_with_kenji()
    _ = worlds.secretly_either(
      owner: team.kenji.client,
      outsiders: [copy team.ben.client],
      () => team.kenji.client.post_call(team.kenji.rating([5], :painful)),
      () => team.kenji.client.post_call(team.kenji.rating([5], :brutal)),
    )

    changes = Changes { chosen: [ChosenHour { date: march(9), hour: 14 }] }
    shown = team.ana.preview(count: 2, changes: changes)
    id = team.ana.book_series(shown)[1]
    _ = team.ben.call(id)
    _ = team.ben.client.send(Server.meetings.in_series(id))
    try_chairs_writes(team.ben.client, shown.bookings[1], id)
  })
}

test "not even a chair can tell how a newcomer has rated an hour" with scenarios {
  set_time_limit(5m)
  two_worlds.run(
    play,
    worlds => {
      (team, client) = (three_continents(), joined("stranger"))
      newcomer = Member { client, id: client.send(Server.account.me()).id }
      var offer = team.ana.offer(3, 16)
      id = team.ana.book(2, 16)
      _ = worlds.secretly_either(
        owner: client,
        outsiders: [copy team.ana.client],
        () => client.post_call(newcomer.rating([16], :forbidden)),
        () => client.post_call(newcomer.rating([16], :fine)),
      )

      _ = team.ana.client.post_call(Server.planning.plan(march(3), [team.ben.id, newcomer.id]))
      asked: List<Text> = [team.ana.id, team.ben.id, newcomer.id]
      turns = team.ana.client.send(Server.series.preview(march(4), 1, 2, asked, Changes {}))
      team.ana.client.send(
        Server.series.cancel_from(team.ana.client.send(booking_all_of(turns))[0])
      )
      offer.seats[0].person_id = newcomer.id
      try_chairs_writes(team.ana.client, offer, id)
      wait(32h)
      team.ana.client.send(recording_of(id, [team.ben]))
    },
    except: ["POST /_calls/people/let_in"],
  )
}

test "a newcomer can't tell that a call has been booked" with scenarios {
  set_time_limit(5m)
  two_worlds.run(play, worlds => {
    (team, newcomer) = (three_continents(), joined("stranger"))
    (offer, outsiders) = (team.ana.offer(2, 16), [newcomer, anonymous()])
    booked = worlds.secretly(
      owner: team.ana.client,
      outsiders: outsiders,
      () => team.ana.client.post_call(booking_of(offer)),
    )

    id = json.decode<Text>(booked.body)
    for outsider in outsiders { try_chairs_writes(outsider, offer, id) }
  })
}

// `two_worlds` can't make up the arguments of these, which have to agree with what's saved.
fn try_chairs_writes(outsider: TestClient, offer: Booking, call_id: Str) {
  renaming = Edit.of(Details { title: "Sync" }, Details { title: "Mine" })
  _ = outsider.post_call(booking_of(offer))
  outline = Outline { first: offer.date, gap: 1, count: 2, changes: Changes {} }
  _ = outsider.post_call(Server.series.preview(offer.date, 1, 2, none, Changes {}))
  _ = outsider.post_call(Server.series.book(outline, Seen.of([offer, offer]), Details {
    title: "Sync",
  }))

  _ = outsider.post_call(Server.series.cancel_from(call_id))
  _ = outsider.post_call(Server.meetings.bring_back(call_id))
  _ = outsider.post_call(Server.meetings.set_details(call_id, renaming))
}

// This sends generated requests, moves the clock and restarts the server.
test "no request breaks a rule or panics" (seed: request_search.Seed) with scenarios {
  set_time_limit(5m)
  request_search.run(play, seed, set_up_users)
}

// List what a lower role may use after `except`, so that a route that's added later is refused too.
const only_for_admins = """
  /_calls/people/* except /_calls/people/list /_calls/people/invite /_calls/people/withdraw
  /_calls/people/set_disabled /_calls/people/let_in
  """

const only_for_the_team = """
  /_calls/* except /_calls/account/* /_calls/my_hours/* /_calls/reset/* /_calls/session
  /_calls/sign_out /_calls/live
  """

// This is called for each of two users, on one server. Each has a call that was held, one that's
// waiting to be recorded, one that was canceled and one to come, a series, and an invitation
// that's open.
fn set_up_users(name: Str) -> Customer {
  (member, chair) = (member_at(name, 60), member_at("chair-{name}", 0, :chair))
  (newcomer, signed_out, admin) = (joined("new-{name}"), joined("old-{name}"), signed_in("admin"))
  leaver = member_at("left-{name}", 0, :chair)
  expect signed_out.post("/_calls/sign_out", "").status() == 204

  admin.send(Server.people.set_role(chair.id, :chair))
  for invitee in ["late-{name}", "due-{name}"] {
    admin.send(Server.people.invite(invitee, "{invitee}@example.com", :member))
  }

  late_id = id_of(admin, "late-{name}")
  ids: List<Text> = [member.id, chair.id, leaver.id]
  held = book_suggested(chair, 1, ids, "A call with {name}")
  _ = book_suggested(chair, 1, ids, "A call about {name}")
  dropped = book_suggested(chair, 2, ids, "A call without {name}")
  wait(2h)
  coming = copy chair.offers(2, ids)[0]
  turns = chair.client.send(Server.series.preview(march(3), 1, 2, ids, Changes {}))

  // Each of these only works once, so the other roles try it first. That's why they come last.
  details = Details { title: "A call for {name}", link: "https://meet.example/{name}" }
  in_series = chair.client.send(booking_all_of(turns, details))
  _ = chair.client.send(booking_of(coming, details))
  chair.client.send(Server.series.cancel_from(in_series[1]))
  chair.client.send(Server.meetings.bring_back(in_series[1]))
  chair.client.send(recording_of(held, [copy chair]))
  chair.client.send(Server.meetings.cancel(dropped))
  admin.send(Server.people.withdraw(late_id))
  Customer {
    people: [member.client],
    staff: [copy admin, copy chair.client],  // They may see every user's data.
    staff_only: [
      "/_calls/people/*", "/_calls/planning/*", "/_calls/series/*", "/_calls/meetings/record",
      "/_calls/meetings/cancel", "/_calls/meetings/bring_back", "/_calls/meetings/set_details",
    ],
    refused: [
      (signed_out, "/_calls/account/me"),
      (newcomer, only_for_the_team),
      (chair.client, only_for_admins),
    ],
    leavers: [(leaver.client, admin.new_call(Server.people.set_disabled(leaver.id, true)))],
  }
}

fn book_suggested(chair: Member, day: Int, ids: List<Text>, title: Str) -> Text {
  chair.client.send(booking_of(chair.offers(day, ids)[0], Details { title }))
}
