// Previewing, booking and canceling a series. series_page.tests does so through the page.
import tasks
import server/scenarios { anonymous, kill, start, wait }
import ./helpers/accounts { joined, signed_in }
import ./helpers/actions {
  booking_all_of, booking_of, final_totals, hours_of, march, recording_of, totals_before,
}
import ./helpers/teams { TeamWithKenji, team_with_kenji }
import ./main { play }
import ./meetings
import ./people
import ./turns { ChosenHour }

with scenarios

fn points_of(shown: Preview) -> List<Text> {
  shown.bookings.map(booking => booking.seats.map(seat => "{seat.points}").join(" "))
}

fn choosing(day: Int, hour: Hour) -> Changes {
  Changes { chosen: [ChosenHour { date: march(day), hour }] }
}

test "the attendees of a series take turns at the bad hours" {
  play(() => {
    team = team_with_kenji()
    six = team.ana.preview()
    expect hours_of(six) == [6, 20, 7, 21, 6, 15]
    expect points_of(six) == ["3 3 0", "0 2 5", "5 1 0", "0 3 4", "4 1 0", "1 0 5"]
    expect totals_before(six) == [0, 0, 0] and final_totals(six) == [13, 10, 14]
    expect final_totals(team.ana.preview(count: 13)) == [28, 26, 24]
  })
}

test "a skip or another hour ranks the later dates again" {
  play(() => {
    team = team_with_kenji()
    skipping = team.ana.preview(changes: Changes { skipped: [march(9)] })
    expect hours_of(skipping) == [6, 15, 5, 15, 4] and final_totals(skipping) == [10, 11, 10]
    expect skipping.dates.size == 6 and skipping.dates[1].fate is :skipped

    chosen = team.ana.preview(changes: choosing(9, 14))
    expect hours_of(chosen) == [6, 14, 22, 5, 15, 5] and final_totals(chosen) == [14, 14, 12]
    expect chosen.bookings[0] == team.ana.preview().bookings[0]

    // A later choice outlasts a change to an earlier date.
    both = team.ana.preview(changes: Changes { ..choosing(16, 20), skipped: [march(9)] })
    expect hours_of(both)[..2] == [6, 20] and both.dates[2].fate is :chosen
  })
}

test "a booked call counts toward a series, but not toward a single call" {
  play(() => {
    team = team_with_kenji()
    expect team.ana.call(team.ana.book(3, 6)).booking.seats.map(seat => seat.points) == [3, 3, 0]
    shown = team.ana.preview(gap: 2, count: 3)
    expect shown.dates.map(it => it.date) == [march(2), march(16), march(30)]
    expect hours_of(shown) == [20, 7, 15]
    expect totals_before(shown) == [3, 3, 0] and final_totals(shown) == [9, 6, 10]
    expect team.ana.offers(2)[0].hour == 6
  })
}

test "a series isn't planned at an hour when an attendee has another call" {
  play(() => {
    team = team_with_kenji()
    other = team.ana.book(9, 20, ids: [team.ben.id, team.kenji.id])
    expect team.ana.call(other).booking.seats.map(it => it.points) == [2, 5]
    shown = team.ana.preview(count: 2)
    expect hours_of(shown) == [7, 5] and final_totals(shown) == [6, 7, 5]
    expect team.ana.preview(count: 2, changes: choosing(9, 20)).dates[1].fate == :closed(20)
  })
}

test "a date with no open hour is left out, and isn't replaced" {
  play(() => {
    team = team_with_kenji()
    team.leave_kenji_one_hour()
    shown = team.ana.preview(count: 4)
    expect shown.bookings.map(it => (it.date, it.hour)) == [(march(2), 8), (march(9), 8)]
    expect shown.dates.map(it => it.fate) == [:suggested, :suggested, :no_open_hour, :no_open_hour]
    expect team.ana.preview(day: 9, count: 4).bookings.size == 1
  })
}

test "a series has 2 to 26 dates, 1 to 4 weeks apart" {
  play(() => {
    team = team_with_kenji()
    (valid, invalid) = each(
      (`"count":26`, `"count":1`),
      (`"count":26`, `"count":27`),
      (`"gap":4`, `"gap":0`),
      (`"gap":4`, `"gap":5`),
    )

    for request in [
      team.ana.client.new_call(Server.series.preview(none, 4, 26, none, Changes {})),
      team.ana.client.new_call(booking_all_of(team.ana.preview(gap: 4, count: 26))),
    ] {
      var spoiled = copy request
      spoiled.body = request.body.replace(valid, invalid)
      expect spoiled.send().status() == 400 and request.send().status() == 200
    }
  })
}

test "only a chair can preview or book a series" {
  play(() => {
    (team, asking) = (team_with_kenji(), Server.series.preview(march(2), 1, 6, none, Changes {}))
    for other in [copy team.ben.client, joined("stranger")] {
      expect other.send(asking) fails e and e.kind is :forbidden
      expect other.send(booking_all_of(team.ana.preview())) fails e and e.kind is :forbidden
    }

    expect anonymous().send(asking) fails e and e.kind is :signed_out
  })
}

test "hours that have begun aren't planned, and nor are dates past the end of the calendar" {
  play(() => {
    team = team_with_kenji()
    expect team.ana.preview(day: 1).dates[0].open_hours.all(hour => hour > 9)
    wait(48h)
    expect team.ana.preview().dates[0].fate is :no_open_hour
      and team.ana.preview().bookings.size == 5

    chair = team.ana.client
    (fits, too_late) = (time.Date.of(9999, 12, 24), time.Date.of(9999, 12, 25))
    expect chair.send(Server.series.preview(fits, 1, 2, none, Changes {})).bookings.size == 2
    expect chair.send(Server.series.preview(too_late, 1, 2, none, Changes {})) fails e
      and e.message == "A series can't run past the year 9999."
  })
}

test "a series is for those who were asked for, once each, and needs two of them" {
  play(() => {
    team = team_with_kenji()
    ids: List<Text> = [team.kenji.id, "nobody", team.ben.id, team.kenji.id]
    shown = team.ana.client.send(Server.series.preview(none, 1, 2, ids, Changes {}))
    expect shown.attendees.map(it => it.name) == ["Ben", "Kenji"]
      and shown.outline.first == march(2)
    expect shown.bookings.map(it => it.seats.size) == [2, 2]

    alone = team.ana.client.send(Server.series.preview(none, 1, 2, ids[..2], Changes {}))
    expect alone.dates.is_empty() and alone.bookings.is_empty()
  })
}

// ## Booking

test "a series is booked as it was shown, and adds to no tally" {
  play(() => {
    team = team_with_kenji()
    (six, details) =
      (team.ana.preview(), Details { title: "Sync", link: "https://a.example", agenda: "Bugs" })
    ids = team.ana.client.send(booking_all_of(six, details))
    expect ids.map(id => team.ana.call(id)) == six.bookings.map(booking => Meeting {
      details,
      booking,
      booked_by: team.ana.id,
      series: ids,
    })

    expect team.ana.tallies() == [0, 0, 0] and totals_before(team.ana.preview()) == [13, 10, 14]
  })
}

test "only a chair is sent the total that a suggestion would have left" {
  play(() => {
    team = team_with_kenji()
    second =
      Server.meetings.one(team.ana.book_series(team.ana.preview(changes: choosing(9, 14)))[1])
    (anas, bens) = (team.ana.client.send(second).booking, team.ben.client.send(second).booking)
    expect (anas.hour, anas.suggested_hour, anas.suggested_highest) == (14, 20, 5)
    expect bens == Booking { ..anas, suggested_highest: none }
  })
}

test "if a chosen hour is taken, no date is booked" {
  play(() => {
    team = team_with_kenji()
    stale = team.ana.preview(count: 2, changes: choosing(9, 20))
    _ = team.ana.book(9, 20, ids: [team.ben.id, team.kenji.id])
    expect team.ana.book_series(stale) fails e
      and e.message.starts_with("Tue 9 Mar, 20:00 UTC isn't open")

    // Nor are the other dates booked without it.
    expect team.ana.book_series(team.ana.preview(changes: choosing(9, 20))) fails e
      and e.message.contains("isn't open")
    expect team.ana.call_count() == 1
  })
}

test "two calls can be booked as a series, and one can't" {
  play(() => {
    team = team_with_kenji()
    team.leave_kenji_one_hour()
    expect team.ana.book_series(team.ana.preview(day: 9, count: 4)) fails e
      and e.message == "A series needs at least two calls."
    expect team.ana.book_series(team.ana.preview(count: 4)).size == 2 and team.ana.call_count() == 2
  })
}

test "a series is refused once one of the hours that the chair saw is forbidden" {
  play(() => {
    team = team_with_kenji()
    six = team.ana.preview()
    team.kenji.rate([5], :forbidden)
    expect team.ana.book_series(six) fails e and e.code == "changed_elsewhere"
    expect team.ana.call_count() == 0 and hours_of(team.ana.preview()) == [6, 21, 13, 5, 15, 4]
  })
}

type Meanwhile = rating | booking | cancellation | absence | suggestion | departure | time_passing

test "a series is refused if anything that it was planned by has changed" {
  play(() => {
    team = team_with_kenji()
    other = team.ana.client.send(booking_of(team.ana.preview(day: 1).bookings[0]))
    wait(12h)
    shown = team.ana.preview(changes: choosing(2, 6))
    match each(Meanwhile.all) {
      :rating => team.kenji.rate([15], :slight)
      :booking => _ = team.ana.book(4, 6)
      :cancellation => team.ana.cancel(other)
      :absence => team.ana.client.send(recording_of(other, []))
      :suggestion => team.ana.rate([21], :fine)
      :departure => signed_in("admin").send(Server.people.set_disabled(team.ben.id, true))
      :time_passing => wait(9h)
    }

    count = team.ana.call_count()
    expect team.ana.book_series(shown) fails e
      and (e.code == "changed_elsewhere" or e.kind is :invalid)
    expect team.ana.call_count() == count
  })
}

test "a change that leaves the calls and the expected totals as they were doesn't stop a booking" {
  play(() => {
    team = team_with_kenji()
    other = team.ana.client.send(booking_of(team.ana.preview(day: 1).bookings[0]))
    wait(12h)
    shown = team.ana.preview()
    team.ana.client.send(recording_of(other, [team.ana, team.ben, team.kenji]))
    team.ben.rate([0], :forbidden)
    expect team.ana.book_series(shown).size == 6
  })
}

test "a chair can't make up any part of a series" {
  play(() => {
    team = team_with_kenji()
    six = team.ana.preview()
    var forged = List.filled(7, six)
    forged[0].bookings[5].seats[2].points = 0
    forged[1].bookings[5].seats[0].tally = 0
    forged[2].bookings[5].suggested_hour = 4
    forged[3].bookings[5].hour = 10
    forged[4].bookings.truncate(5)
    forged[5].bookings.reverse()
    forged[6].bookings[5].seats.truncate(2)
    for shown in forged {
      expect team.ana.book_series(shown) fails e and e.code == "changed_elsewhere"
    }

    seats = six.bookings[0].seats
    for odd in [List<meeting.Seat>(), [seats[0]], seats + [seats[0]]] {
      bookings = six.bookings.map(it => Booking { ..it, seats: odd })
      expect team.ana.book_series(Preview { ..six, bookings }) fails e and e.kind is :invalid
    }

    expect team.ana.call_count() == 0
  })
}

test "when chairs race, one series or the single call is booked, and nothing else" {
  play(() => {
    team = team_with_kenji()
    (chairs, six) = ([copy team.ana.client, signed_in("admin")], booking_all_of(team.ana.preview()))
    single = booking_of(team.ana.offer(9, 20))
    simulate(only: [], () => {
      statuses = tasks.map_index(3, i => {
        if i == 2 {
          chairs[0].post_call(single).status()
        } else {
          chairs[i].post_call(six).status()
        }
      })

      expect statuses.count(status => status == 200) == 1 and statuses.all(status => status < 500)
      expect team.ana.call_count() == if statuses[2] == 200 { 1 } else { 6 }
    })
  })
}

test "a crash leaves all of a series or none, and sending it again books it once" {
  play(() => {
    team = team_with_kenji()
    (same_call, booking) =
      (team.ana.client.with_header("idempotency-key", "k1"), booking_all_of(team.ana.preview()))
    _ = simulate(() => same_call.post_call(booking))
    expect team.ana.call_count() is 0 | 6
    ids = same_call.send(booking)
    kill()
    start([])
    expect same_call.send(booking) == ids and team.ana.call_count() == 6
  })
}

// ## Afterward

fn stages(team: TeamWithKenji) -> Text {
  team.ben.client.send(Server.meetings.list()).map(it => it.stage.name).join(" ")
}

test "each call is recorded or canceled by itself, or canceled with the later ones" {
  play(() => {
    team = team_with_kenji()
    (chair, six) = (team.ana.client, team.ana.preview())
    ids = team.ana.book_series(six)
    wait(24h * 9)
    chair.send(recording_of(ids[0], [team.ana, team.ben, team.kenji]))
    chair.send(recording_of(ids[1], [team.ana, team.ben]))
    expect team.ana.tallies() == [3, 5, 0]
      and stages(team) == "held held booked booked booked booked"

    chair.send(Server.meetings.cancel(ids[4]))
    expect stages(team) == "held held booked booked canceled booked"
    chair.send(Server.series.cancel_from(ids[3]))
    expect stages(team) == "held held booked canceled canceled canceled"

    saved = ids.map(id => chair.send(Server.meetings.one(id)))
    expect saved.map(it => it.booking) == six.bookings
      and saved[2].place_text(ids[2]) == "Call 3 of 6"
    expect totals_before(team.ana.preview(day: 17)) == [8, 6, 0]
  })
}

test "the rest of a series is only canceled by a chair, from a booked call that hasn't begun" {
  play(() => {
    team = team_with_kenji()
    (chair, ids) = (team.ana.client, team.ana.book_series(team.ana.preview(count: 3)))
    single = chair.send(booking_of(team.ana.offers(20)[0]))
    chair.send(Server.meetings.cancel(ids[1]))
    expect team.ben.client.send(Server.series.cancel_from(ids[0])) fails e and e.kind is :forbidden

    wait(21h)
    for (id, message) in [
      (ids[0], "This call has already begun."),
      (ids[1], "This call is no longer booked."),
      (single, "This call isn't part of a series."),
      (Text("unknown"), "There's no such call."),
    ] {
      expect chair.send(Server.series.cancel_from(id)) fails e and e.message == message
    }

    expect stages(team) == "booked canceled booked booked"
    chair.send(Server.series.cancel_from(ids[2]))
    expect stages(team) == "booked canceled canceled booked"
  })
}
