import server/access_test { Customer }
import server/request_search
import server/scenarios { anonymous, wait }
import server/two_worlds
import ./account { joined, signed_in }
import ./main { play }
import ./people { id_of, invited }
import ./sample_team { booking_of, march, member_at, recording_of, three_continents }
import ./planning

// This fails if a user can see or change what's another's, or use what's only for staff. It finds
// each export by itself.
test "each route keeps users apart" with scenarios {
  set_time_limit(5m)
  access_test.run(play, set_up_users, [
    :shared("/_calls/account/join"),
    :shared("/_calls/reset/*"),
    :shared("/_calls/team/list"),
    :shared("/_calls/tallies/ledger"),
    :shared("/_calls/meetings/list"),
    :shared("/_calls/meetings/one"),
  ])
}

// The test above lets a `:shared` route send anything. The next three play a scene twice, changing
// only a secret, and fail if any route then sends an outsider something different.
test "only chairs can tell what a member's email address is" with scenarios {
  set_time_limit(5m)
  two_worlds.run(play, worlds => {
    (admin, (bo, _)) = (signed_in("admin"), invited("bo"))
    _ = worlds.secretly_either(
      owner: admin,
      outsiders: [bo, anonymous()],
      () => admin.post_call(Server.people.invite("Ann", "ann@example.com", :member)),
      () => admin.post_call(Server.people.invite("Ann", "amy@example.com", :member)),
    )
  })
}

test "a member can't tell how someone else has rated an hour" with scenarios {
  set_time_limit(5m)
  two_worlds.run(play, worlds => {
    team = three_continents()
    (offer, _) = (team.offer(3, 16), team.book(2, 16))
    _ = worlds.secretly_either(
      owner: team.chitra.client,
      outsiders: [copy team.ben.client, joined("stranger"), anonymous()],
      () => team.chitra.client.post_call(team.chitra.rating([21], :forbidden)),
      () => team.chitra.client.post_call(team.chitra.rating([21], :fine)),
    )

    // A chair would be told here whose forbidden hour this is.
    _ = team.ben.client.post_call(booking_of(offer))
  })
}

test "a newcomer can't tell that a call has been booked" with scenarios {
  set_time_limit(5m)
  two_worlds.run(play, worlds => {
    (team, newcomer) = (three_continents(), joined("stranger"))
    booking = booking_of(team.offer(2, 16))
    _ = worlds.secretly(
      owner: team.ana.client,
      outsiders: [copy newcomer, anonymous()],
      () => team.ana.client.post_call(booking),
    )
    _ = newcomer.post_call(booking)
  })
}

// This sends generated requests, moves the clock and restarts the server.
test "no request breaks a rule or panics" (seed: request_search.Seed) with scenarios {
  set_time_limit(5m)
  request_search.run(play, seed, set_up_users)
}

// List what a lower role may use after `except`, so that a route that's added later is refused too.
const only_for_admins = """
  /_calls/people/* except /_calls/people/list /_calls/people/invite /_calls/people/withdraw
  /_calls/people/set_disabled /_calls/people/let_in
  """

const only_for_the_team = """
  /_calls/* except /_calls/account/* /_calls/my_hours/* /_calls/reset/* /_calls/session
  /_calls/sign_out /_calls/live
  """

// This is called for each of two users, on one server. Each has been to a call, and has one to
// come.
fn set_up_users(name: Str) -> Customer {
  (member, chair) = (member_at(name, 60), member_at("chair-{name}", 0, :chair))
  (newcomer, signed_out, admin) = (joined("new-{name}"), joined("old-{name}"), signed_in("admin"))
  (leaver, leaver_id) = invited("left-{name}", :chair)
  expect signed_out.post("/_calls/sign_out", "").status() == 204

  admin.send(Server.people.set_role(chair.id, :chair))
  admin.send(Server.people.invite("late-{name}", "late-{name}@example.com", :member))
  admin.send(Server.people.withdraw(id_of(admin, "late-{name}")))

  ids: List<Text> = [member.id, chair.id]
  today = chair.client.send(Server.planning.plan(march(1), ids))
  held = chair.client.send(booking_of(today.choices[0], "A call with {name}"))
  wait(1h)
  chair.client.send(recording_of(held, [copy member]))
  tomorrow = chair.client.send(Server.planning.plan(none, ids))
  _ = chair.client.send(booking_of(tomorrow.choices[0], "A call for {name}"))
  Customer {
    people: [member.client],
    staff: [copy admin, copy chair.client],  // They may see every user's data.
    staff_only: [
      "/_calls/people/*", "/_calls/planning/*", "/_calls/meetings/record",
      "/_calls/meetings/cancel", "/_calls/meetings/set_details",
    ],
    refused: [
      (signed_out, "/_calls/account/me"),
      (newcomer, only_for_the_team),
      (chair.client, only_for_admins),
    ],
    leavers: [(leaver, admin.new_call(Server.people.set_disabled(leaver_id, true)))],
  }
}
