// The numbered cases are those of the ticket that added series.
import server/scenarios { anonymous, wait }
import ./account { joined }
import ./main { play }
import ./meetings
import ./sample_series { Trio, hours_of, trio }
import ./sample_team { booking_of, march }

with scenarios

fn points_of(shown: Preview) -> List<Text> {
  shown.bookings.map(booking => booking.seats.map(seat => "{seat.points}").join(" "))
}

fn totals_before(shown: Preview) -> List<Int> { shown.attendees.map(it => it.before) }

fn totals_after(shown: Preview) -> List<Int> {
  (shown.bookings.last() else never).seats.map(seat => seat.tally_after())
}

fn choosing(day: Int, hour: Hour) -> Changes {
  Changes { chosen: [ChosenHour { date: march(day), hour }] }
}

fn book_single(team: Trio, day: Int, hour: Hour, ids: List<Text>? = none) -> Booking {
  choices = team.ana.client.send(Server.planning.plan(march(day), ids)).choices
  offer = choices.first_where(it => it.hour == hour) else panic("that hour isn't open")
  _ = team.ana.client.send(booking_of(offer))
  copy offer
}

test "case 1: the six take turns" {
  play(() => {
    team = trio()
    six = team.preview()
    expect hours_of(six) == [6, 20, 7, 21, 6, 15]
    expect points_of(six) == ["3 3 0", "0 2 5", "5 1 0", "0 3 4", "4 1 0", "1 0 5"]
    expect totals_before(six) == [0, 0, 0] and totals_after(six) == [13, 10, 14]
    expect totals_after(team.preview(count: 13)) == [28, 26, 24]
  })
}

test "case 2: a skip or another hour ranks the later dates again" {
  play(() => {
    team = trio()
    skipping = team.preview(changes: Changes { skipped: [march(9)] })
    expect hours_of(skipping) == [6, 15, 5, 15, 4] and totals_after(skipping) == [10, 11, 10]
    expect skipping.dates.size == 6 and skipping.dates[1].fate is :skipped

    chosen = team.preview(changes: choosing(9, 14))
    expect hours_of(chosen) == [6, 14, 22, 5, 15, 5] and totals_after(chosen) == [14, 14, 12]
    expect chosen.bookings[0] == team.preview().bookings[0]

    // A later choice outlasts a change to an earlier date.
    both = team.preview(changes: Changes { ..choosing(16, 20), skipped: [march(9)] })
    expect hours_of(both)[..2] == [6, 20] and both.dates[2].fate is :chosen
  })
}

test "case 3: a booked call counts toward a series, but not toward a single call" {
  play(() => {
    team = trio()
    expect book_single(team, 3, 6).seats.map(seat => seat.points) == [3, 3, 0]
    shown = team.preview(gap: 2, count: 3)
    expect shown.dates.map(it => it.date) == [march(2), march(16), march(30)]
    expect hours_of(shown) == [20, 7, 15]
    expect totals_before(shown) == [3, 3, 0] and totals_after(shown) == [9, 6, 10]
    expect team.ana.client.send(Server.planning.plan(march(2), none)).choices[0].hour == 6
  })
}

test "case 4: another call takes up its hour" {
  play(() => {
    team = trio()
    expect book_single(team, 9, 20, [team.ben.id, team.kenji.id]).seats.map(it => it.points)
      == [2, 5]
    shown = team.preview(count: 2)
    expect hours_of(shown) == [7, 5] and totals_after(shown) == [6, 7, 5]
    expect team.preview(count: 2, changes: choosing(9, 20)).dates[1].fate == :closed(20)
  })
}

test "case 5: a date with no open hour is left out, and isn't replaced" {
  play(() => {
    team = trio()
    team.leave_kenji_one_hour()
    shown = team.preview(count: 4)
    expect shown.bookings.map(it => (it.date, it.hour)) == [(march(2), 8), (march(9), 8)]
    expect shown.dates.map(it => it.fate) == [:suggested, :suggested, :no_open_hour, :no_open_hour]
    expect team.preview(day: 9, count: 4).bookings.size == 1
  })
}

test "case 6: a series has 2 to 26 dates, 1 to 4 weeks apart" {
  play(() => {
    var request = trio().ana.client.new_call(Server.series.preview(none, 4, 26, none, Changes {}))
    expect request.send().status() == 200
    (valid, invalid) = each(
      (`"count":26`, `"count":1`),
      (`"count":26`, `"count":27`),
      (`"gap":4`, `"gap":0`),
      (`"gap":4`, `"gap":5`),
    )
    request.body = request.body.replace(valid, invalid)
    expect request.send().status() == 400
  })
}

test "case 6: only a chair can preview a series" {
  play(() => {
    asking = Server.series.preview(march(2), 1, 6, none, Changes {})
    for other in [trio().ben.client, joined("stranger")] {
      expect other.send(asking) fails e and e.kind is :forbidden
    }

    expect anonymous().send(asking) fails e and e.kind is :signed_out
  })
}

test "hours that have begun aren't planned, and nor are dates past the end of the calendar" {
  play(() => {
    team = trio()
    expect team.preview(day: 1).dates[0].open_hours.all(hour => hour > 9)
    wait(48h)
    expect team.preview().dates[0].fate is :no_open_hour and team.preview().bookings.size == 5

    chair = team.ana.client
    (fits, too_late) = (time.Date.of(9999, 12, 24), time.Date.of(9999, 12, 25))
    expect chair.send(Server.series.preview(fits, 1, 2, none, Changes {})).bookings.size == 2
    expect chair.send(Server.series.preview(too_late, 1, 2, none, Changes {})) fails e
      and e.message == "A series can't run past the year 9999."
  })
}

test "a series is for those who were asked for, once each, and needs two of them" {
  play(() => {
    team = trio()
    ids: List<Text> = [team.kenji.id, "nobody", team.ben.id, team.kenji.id]
    shown = team.ana.client.send(Server.series.preview(none, 1, 2, ids, Changes {}))
    expect shown.attendees.map(it => it.name) == ["Ben", "Kenji"]
      and shown.outline.first == march(2)
    expect shown.bookings.map(it => it.seats.size) == [2, 2]

    alone = team.ana.client.send(Server.series.preview(none, 1, 2, ids[..2], Changes {}))
    expect alone.dates.is_empty() and alone.bookings.is_empty()
  })
}
