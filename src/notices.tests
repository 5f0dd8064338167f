import server/scenarios { Checkpoint, becomes_true, checkpoint, last_as_reply, wait }
import ./account { signed_in }
import ./main { play }
import ./meetings
import ./people
import ./sample_team { booking_of, member_at, team_with_zones, three_continents }

with scenarios

fn mail_count(name: Str, since: Checkpoint) -> Int {
  since.outgoing_calls("MAIL {name}@example.com").size
}

fn newest_mail(name: Str, since: Checkpoint) -> Text {
  expect becomes_true(20s, () => mail_count(name, since) > 0)
  copy last_as_reply(since.outgoing_calls("MAIL {name}@example.com")).body
}

test "each attendee is mailed their own time and points, and nobody else is" {
  play(() => {
    team = three_continents()
    offer = team.offer(2, 4)
    _ = member_at("Dee", 0)
    since = checkpoint()
    id = team.ana.client.send(booking_of(offer))
    expect newest_mail("ana", since).contains("Mon 1 Mar 2027, 20:00 (UTC−08:00). It adds 2 points")
    expect newest_mail("ben", since).contains("Tue 2 Mar 2027, 05:00 (UTC+01:00). It adds 5 points")
    expect newest_mail("chitra", since).contains("https://app.example/calls/{id}")
    expect mail_count("dee", since) == 0
  })
}

test "the mail has the offset that someone's zone will have at the call's start" {
  play(() => {
    (team, since) = (team_with_zones(), checkpoint())
    _ = team.book(16, 15)
    expect newest_mail("ana", since).contains("Tue 16 Mar 2027, 08:00 (UTC−07:00). It adds 1 point")
    expect newest_mail("ben", since).contains("Tue 16 Mar 2027, 16:00 (UTC+01:00).")
  })
}

test "a cancellation is mailed once, and not to someone who has left" {
  play(() => {
    team = three_continents()
    id = team.book(2, 16)
    wait(1m)
    signed_in("admin").send(Server.people.set_disabled(team.chitra.id, true))
    since = checkpoint()
    for _ in 0..2 { team.ana.client.send(Server.meetings.cancel(id)) }
    wait(1m)
    expect newest_mail("ben", since).contains("17:00 (UTC+01:00) has been canceled.")
    expect (mail_count("ben", since), mail_count("chitra", since)) == (1, 0)
  })
}

test "nobody is mailed about canceling a call that's already over" {
  play(() => {
    team = three_continents()
    id = team.book(1, 14)
    wait(6h)
    since = checkpoint()
    team.ana.client.send(Server.meetings.cancel(id))
    wait(1m)
    expect mail_count("ben", since) == 0
  })
}
