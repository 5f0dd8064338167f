import tasks
import server/scenarios { anonymous, kill, start, wait }
import ./account { joined, signed_in }
import ./main { play }
import ./people { invited }
import ./sample_team { Team, booking_of, march, member_at, three_continents }

with scenarios

fn ranked_hours(team: Team, day: Int, ids: List<Text>? = none) -> List<Hour> {
  team.ana.client.send(Server.planning.plan(march(day), ids)).choices.map(choice => choice.hour)
}

test "the open hours are ranked, and each has everyone's points" {
  play(() => {
    team = three_continents()
    expect ranked_hours(team, 2) == [16, 15, 6, 7, 17, 5, 14, 8, 13, 18, 4]
    expect team.offer(2, 16).seats.map(seat => seat.points) == [1, 0, 3]
    expect (team.offer(2, 4).suggested_hour, team.offer(2, 4).suggested_highest) == (16, 3)
  })
}

test "an hour that has begun isn't offered, and can't be booked from an old screen" {
  play(() => {
    team = three_continents()
    expect ranked_hours(team, 1) == [16, 15, 17, 14, 13, 18]
    offer = team.offer(1, 13)
    wait(4h)
    expect team.ana.client.send(booking_of(offer)) fails e
      and e.message == "That hour has already begun."
    wait(24h)
    expect ranked_hours(team, 1).is_empty()
  })
}

test "a booking is refused if a rating has changed since the chair saw it" {
  play(() => {
    team = three_continents()
    stale = booking_of(team.offer(2, 16))
    team.ben.rate([17], :tiring)
    expect team.ana.client.send(stale) fails e and e.code == "changed_elsewhere"
    team.ben.rate([17], :forbidden)
    expect team.ana.client.send(stale) fails e
      and e.message == "Ben has marked that hour as forbidden."
  })
}

test "a chair can't make up the points, the suggestion or the attendees" {
  play(() => {
    team = three_continents()
    offer = team.offer(2, 18)
    var (cheaper, praised) = (copy offer, copy offer)
    cheaper.seats[2].points = 0
    praised.suggested_hour = 18
    at_night = Booking { ..offer, hour: 10 }
    alone = Booking { ..offer, seats: [offer.seats[0]] }
    twice = Booking { ..offer, seats: offer.seats + [offer.seats[0]] }
    chair = team.ana.client
    for forged in [cheaper, praised] {
      expect chair.send(booking_of(forged)) fails e and e.code == "changed_elsewhere"
    }

    expect chair.send(booking_of(at_night)) fails e
      and e.message == "Ana has marked that hour as forbidden."
    expect chair.send(booking_of(alone)) fails e
      and e.message == "A call needs at least two attendees."
    expect chair.send(booking_of(twice)) fails e and e.kind is :invalid
    expect ranked_hours(team, 2).has(18)
  })
}

test "only those on the team who have saved their hours can be booked" {
  play(() => {
    team = three_continents()
    (_, _) = (invited("Dee"), joined("stranger"))
    offer = team.offer(2, 16)
    signed_in("admin").send(Server.people.set_disabled(team.ben.id, true))

    shown = team.ana.client.send(Server.planning.plan(none, none))
    expect shown.timelines.map(it => it.name) == ["Ana", "Chitra"]
    expect shown.candidates.map(it => it.name).sorted() == ["Admin", "Ana", "Chitra", "Dee"]
    expect team.ana.client.send(booking_of(offer)) fails e
      and e.message.contains("has left the team")
  })
}

test "only a chair can plan or book" {
  play(() => {
    team = three_continents()
    (planning, booking) = (Server.planning.plan(none, none), booking_of(team.offer(2, 16)))
    for other in [copy team.ben.client, joined("stranger")] {
      expect other.send(planning) fails e and e.kind is :forbidden
      expect other.send(booking) fails e and e.kind is :forbidden
    }

    expect anonymous().send(booking) fails e and e.kind is :signed_out
  })
}

test "a call takes up its hour for its attendees alone" {
  play(() => {
    team = three_continents()
    _ = team.book(2, 16)
    (dee, eli) = (member_at("Dee", 0), member_at("Eli", 0))
    expect not ranked_hours(team, 2, [dee.id, team.ben.id]).has(16)
    expect ranked_hours(team, 2, [dee.id, eli.id]).has(16) and ranked_hours(team, 3).has(16)
  })
}

test "when chairs race for one hour, just one of them gets it" {
  play(() => {
    team = three_continents()
    chairs = [copy team.ana.client, signed_in("admin"), invited("Dee", :chair).0]
    booking = booking_of(team.offer(2, 16))
    simulate(only: [], () => {
      replies = tasks.map_index(chairs.size, i => chairs[i].post_call(booking))
      expect replies.count(reply => reply.status() == 200) == 1
      expect replies.count(reply => reply.contains("Ana already has a call at that hour.")) == 2
    })
  })
}

test "a booking that's sent again after a crash is made once" {
  play(() => {
    team = three_continents()
    (same_call, booking) =
      (team.ana.client.with_header("idempotency-key", "k1"), booking_of(team.offer(2, 16)))
    _ = simulate(() => same_call.post_call(booking))
    id = same_call.send(booking)
    kill()
    start([])
    expect same_call.send(booking) == id
    expect team.ana.client.send(Server.planning.plan(none, none)).timelines[2].booked_points == 3
  })
}
