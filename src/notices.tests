import calls { Edit }
import tasks
import test_tabs { BrowserTab }
import server/scenarios {
  Checkpoint, OutgoingCall, becomes_true, checkpoint, last_as_reply, set_peer, wait,
}
import ../share/meeting { Details, Link }
import ./helpers/accounts { signed_in }
import ./helpers/actions { booking_of, member_at, recording_of }
import ./helpers/teams { TeamWithKenji, team_with_kenji, team_with_zones, three_continents }
import ./main { play }
import ./meetings
import ./people
import ./series

with scenarios

fn mail_count(name: Str, since: Checkpoint) -> Int {
  since.outgoing_calls("MAIL {name}@example.com").size
}

fn newest_mail(name: Str, since: Checkpoint) -> Text {
  expect becomes_true(20s, () => mail_count(name, since) > 0)
  copy last_as_reply(since.outgoing_calls("MAIL {name}@example.com")).body
}

fn lines_with(prefix: Str, text: Str) -> List<Text> {
  text.lines().filter_map(line => Text(try line.strip_prefix(prefix)))
}

// The value that each event in the mail's only calendar file has for this property.
fn events(mail: OutgoingCall, property: Str) -> List<Text> {
  expect lines_with("attachment;", mail.body).size == 1
  expect lines_with("BEGIN:VCALENDAR", mail.body).size == 1
  lines_with("{property}:", mail.body)
}

fn only_mail(name: Str, since: Checkpoint) -> OutgoingCall {
  expect mail_count(name, since) == 1
  copy since.outgoing_calls("MAIL {name}@example.com")[0]
}

fn subjects(name: Str, since: Checkpoint) -> List<Text> {
  since.outgoing_calls("MAIL {name}@example.com").map(mail => mail.header("subject"))
}

// All that a mail says, without its calendar file.
fn words_of(mail: OutgoingCall) -> Text { Text(mail.body.cut_text("\nattachment;").0) }

// ## One call

test "each attendee is mailed their own time and points, and nobody else is" {
  play(() => {
    team = three_continents()
    offer = team.ana.offer(2, 4)
    _ = member_at("Dee", 0)
    since = checkpoint()
    id = team.ana.client.send(booking_of(offer))
    expect newest_mail("ana", since).contains("Mon 1 Mar 2027, 20:00 (UTC−08:00). It adds 2 points")
    expect newest_mail("ben", since).contains("Tue 2 Mar 2027, 05:00 (UTC+01:00). It adds 5 points")
    expect newest_mail("chitra", since).contains("https://app.example/calls/{id}")
    expect mail_count("dee", since) == 0
  })
}

test "the mail has the offset that someone's zone will have at the call's start" {
  play(() => {
    (team, since) = (team_with_zones(), checkpoint())
    _ = team.ana.book(16, 15)
    expect newest_mail("ana", since).contains("Tue 16 Mar 2027, 08:00 (UTC−07:00). It adds 1 point")
    expect newest_mail("ben", since).contains("Tue 16 Mar 2027, 16:00 (UTC+01:00).")
  })
}

test "a cancellation is mailed once, and not to someone who has left" {
  play(() => {
    team = three_continents()
    id = team.ana.book(2, 16)
    wait(1m)
    signed_in("admin").send(Server.people.set_disabled(team.chitra.id, true))
    since = checkpoint()
    for _ in 0..2 { team.ana.cancel(id) }
    wait(1m)
    expect newest_mail("ben", since).contains("17:00 (UTC+01:00) has been canceled.")
    expect (mail_count("ben", since), mail_count("chitra", since)) == (1, 0)
  })
}

test "nobody is mailed about canceling a call that's already over" {
  play(() => {
    team = three_continents()
    id = team.ana.book(1, 14)
    wait(6h)
    since = checkpoint()
    team.ana.cancel(id)
    wait(1m)
    expect mail_count("ben", since) == 0
  })
}

test "if a call is canceled before its booking is mailed, both mails say that it's canceled" {
  play(() => {
    team = team_with_kenji()
    set_peer("smtp", :down)
    id = team.book_the_call()
    team.ana.cancel(id)
    wait(1m)
    since = checkpoint()
    set_peer("smtp", :ok)
    wait(20m)
    expect subjects("ben", since) == ["Canceled: Sync", "Canceled: Sync"]
    for mail in since.outgoing_calls("MAIL ben@example.com") {
      expect mail.body.contains("The call on Wed 3 Mar 2027, 07:00 (UTC+01:00) has been canceled.")
      expect events(mail, "STATUS") == ["CANCELLED"] and events(mail, "SEQUENCE") == ["1"]
    }
  })
}

test "each kind of mail about one call has its own words, and ends with the call's page" {
  play(() => {
    (team, since) = (team_with_kenji(), checkpoint())
    id = team.book_the_call()
    for link in [Room.second.link, Room.no_room.link, Room.first.link] {
      wait(1m)
      change_details(team, id, (edit it) => { it.link = link })
    }

    wait(1m)
    team.ana.cancel(id)
    wait(1m)
    team.ana.bring_back(id)
    wait(1m)
    when = "Wed 3 Mar 2027, 07:00 (UTC+01:00)"
    sentences: List<Text> = [
      "You have a call on {when}. It adds 3 points to your tally if you come.",
      "The link has changed for the call on {when}. Join at https://meet.example/new",
      "The link has been removed from the call on {when}.",
      "A link has been added to the call on {when}. Join at https://meet.example/abc",
      "The call on {when} has been canceled.",
      "The call is back on, for {when}. It adds 3 points to your tally if you come.",
    ]
    expect since.outgoing_calls("MAIL ben@example.com").map(words_of)
      == sentences.map(it => "{it}\n\nhttps://app.example/calls/{id}\n")
  })
}

// ## A series

test "a series that's booked on the page is mailed with its details, and so is its cancellation"
    with test_tabs {
  play(() => {
    (team, since) = (team_with_kenji(), checkpoint())
    tab = team.ana.client.open_tab("/plan/series?first=2027-03-02&count=2")
    tab.click("Book 2 calls")
    expect tab.is_visible("Book 2 calls, at these times in UTC")
    tab.type("Title", "Sync")
    tab.type("Link to join (optional)", "https://meet.example/abc")
    tab.type("Agenda (optional)", "Bugs")
    tab.click("Book the series")
    wait(1m)
    (mail, listed) = (only_mail("ben", since), team.ben.client.send(Server.meetings.list()))
    expect mail.header("subject") == "Booked: Sync (2 calls)"
    expect events(mail, "LOCATION") == List.filled(2, "https://meet.example/abc")
    expect events(mail, "DESCRIPTION") == ["Bugs", "Bugs"]
    expect words_of(mail) == """
      You have a series of calls. Each adds its points to your tally if you come.

      Call 1 of 2: Tue 2 Mar 2027, 07:00 (UTC+01:00), 3 points
      https://app.example/calls/{listed[0].id}

      Call 2 of 2: Tue 9 Mar 2027, 21:00 (UTC+01:00), 2 points
      https://app.example/calls/{listed[1].id}

      """

    later = checkpoint()
    team.ana.client.send(Server.series.cancel_from(listed[0].id))
    wait(1m)
    expect words_of(only_mail("ben", later))
      .starts_with("These calls have been canceled.\n\nCall 1 of 2: ")
  })
}

test "each attendee of a series gets one mail, with every call in their own time" {
  play(() => {
    (team, since) = (team_with_kenji(), checkpoint())
    ids = team.ana.book_series(team.ana.preview())
    wait(1m)
    expect lines_with("Call ", newest_mail("ana", since)) == [
      "1 of 6: Mon 1 Mar 2027, 22:00 (UTC−08:00), 3 points",
      "2 of 6: Tue 9 Mar 2027, 12:00 (UTC−08:00), 0 points",
      "3 of 6: Tue 16 Mar 2027, 00:00 (UTC−07:00), 5 points",
      "4 of 6: Tue 23 Mar 2027, 14:00 (UTC−07:00), 0 points",
      "5 of 6: Mon 29 Mar 2027, 23:00 (UTC−07:00), 4 points",
      "6 of 6: Tue 6 Apr 2027, 08:00 (UTC−07:00), 1 point",
    ]
    expect newest_mail("kenji", since)
      .contains("2 of 6: Wed 10 Mar 2027, 05:00 (UTC+09:00), 5 points")

    for name in ["ana", "ben", "kenji"] {
      mail = only_mail(name, since)
      expect mail.header("subject") == "Booked: Sync (6 calls)"
      expect lines_with("https://app.example/calls/", mail.body) == ids
      expect events(mail, "UID") == ids.map(id => "{id}@fair-hours")
      expect events(mail, "DTSTART").join(" ")
        == "20270302T060000Z 20270309T200000Z 20270316T070000Z 20270323T210000Z 20270330T060000Z 20270406T150000Z"
    }
  })
}

test "a series that's refused is mailed to nobody" {
  play(() => {
    (team, since) = (team_with_kenji(), checkpoint())
    six = team.ana.preview()
    team.kenji.rate([5], :forbidden)
    expect team.ana.book_series(six) fails _
    wait(1m)
    expect since.outgoing_calls("MAIL").is_empty()
  })
}

test "a series' mail that's late leaves out what's over, and doesn't bring back what's canceled" {
  play(() => {
    team = team_with_kenji()
    set_peer("smtp", :down)
    ids = team.ana.book_series(team.ana.preview(count: 3))
    team.ana.cancel(ids[2])
    wait(23h)
    since = checkpoint()
    set_peer("smtp", :ok)
    wait(20m)
    mails = since.outgoing_calls("MAIL ben@example.com")
    late = mails.first_where(it => it.header("subject") == "Booked: Sync (2 calls)") else never
    expect mails.size == 2 and events(late, "STATUS") == ["CONFIRMED", "CANCELLED"]
    expect lines_with("Call ", late.body) == [
      "2 of 3: Tue 9 Mar 2027, 21:00 (UTC+01:00), 2 points",
      "3 of 3: Tue 16 Mar 2027, 08:00 (UTC+01:00), canceled",
    ]
  })
}

test "canceling the rest of a series sends one mail, for just the calls that it canceled" {
  play(() => {
    team = team_with_kenji()
    ids = team.ana.book_series(team.ana.preview())
    wait(24h * 9)
    alone = checkpoint()
    team.ana.cancel(ids[4])
    wait(1m)
    expect events(only_mail("ben", alone), "UID") == ["{ids[4]}@fair-hours"]

    since = checkpoint()
    team.ana.client.send(Server.series.cancel_from(ids[3]))
    wait(1m)
    expect lines_with("Call ", only_mail("ben", since).body) == [
      "4 of 6: Tue 23 Mar 2027, 22:00 (UTC+01:00), canceled",
      "6 of 6: Tue 6 Apr 2027, 17:00 (UTC+02:00), canceled",
    ]

    for name in ["ana", "ben", "kenji"] {
      mail = only_mail(name, since)
      expect mail.header("subject") == "Canceled: Sync (2 calls)"
      expect events(mail, "UID") == ["{ids[3]}@fair-hours", "{ids[5]}@fair-hours"]
      expect events(mail, "STATUS") == ["CANCELLED", "CANCELLED"]
      expect events(mail, "SEQUENCE") == ["1", "1"]
    }
  })
}

test "when chairs cancel parts of a series at once, each call's cancellation is mailed once" {
  play(() => {
    team = team_with_kenji()
    (chair, ids) = (team.ana.client, team.ana.book_series(team.ana.preview()))
    wait(1m)
    since = checkpoint()
    sent = [
      Server.series.cancel_from(ids[1]),
      Server.series.cancel_from(ids[3]),
      Server.meetings.cancel(ids[4]),
    ]

    simulate(only: [], () => {
      _ = tasks.map_index(sent.size, i => chair.post_call(sent[i]).status())
      wait(1m)
      mailed = since.outgoing_calls("MAIL ben@example.com").flat_map(mail => events(mail, "UID"))
      expect mailed.sorted() == ids[1..].map(id => "{id}@fair-hours").sorted()
    })
  })
}

// ## Bringing a call back

test "each attendee is told that the call is back on, with their own time and points" {
  play(() => {
    (team, since) = (team_with_kenji(), checkpoint())
    id = team.book_the_call()
    wait(1m)
    team.ana.cancel(id)
    wait(1m)
    team.ana.bring_back(id)
    wait(1m)
    for (name, theirs) in [
      ("ana", "Tue 2 Mar 2027, 22:00 (UTC−08:00). It adds 3 points"),
      ("ben", "Wed 3 Mar 2027, 07:00 (UTC+01:00). It adds 3 points"),
      ("kenji", "Wed 3 Mar 2027, 15:00 (UTC+09:00). It adds 0 points"),
    ] {
      expect subjects(name, since) == ["Booked: Sync", "Canceled: Sync", "Back on: Sync"]
      expect newest_mail(name, since).contains("The call is back on, for {theirs}")
    }
  })
}

test "each calendar file is a newer version of the same event" with test_tabs {
  play(() => {
    (team, since) = (team_with_kenji(), checkpoint())
    id = team.book_the_call()
    for is_canceling in [true, false, true, false, false] {
      wait(1m)
      if is_canceling { team.ana.cancel(id) } else { team.ana.bring_back(id) }
    }

    wait(1m)
    mails = since.outgoing_calls("MAIL ben@example.com")
    expect mails.flat_map(mail => events(mail, "UID")) == List.filled(5, "{id}@fair-hours")
    expect mails.flat_map(mail => events(mail, "STATUS"))
      == ["CONFIRMED", "CANCELLED", "CONFIRMED", "CANCELLED", "CONFIRMED"]
    expect mails.flat_map(mail => events(mail, "SEQUENCE")) == ["0", "1", "2", "3", "4"]

    tab = team.ben.client.open_tab("/calls/{id}")
    tab.click("Add to my calendar")
    file = tab.downloads()[0].text()
    expect lines_with("UID:", file) == ["{id}@fair-hours"]
      and lines_with("SEQUENCE:", file) == ["4"]
  })
}

test "the mail for a series' call that's back on is for that call alone" {
  play(() => {
    team = team_with_kenji()
    ids = team.ana.book_series(team.ana.preview())
    team.ana.client.send(Server.series.cancel_from(ids[3]))
    wait(1m)
    since = checkpoint()
    team.ana.bring_back(ids[4])
    wait(1m)
    expect newest_mail("ana", since)
      .contains("Mon 29 Mar 2027, 23:00 (UTC−07:00). It adds 4 points")
    for name in ["ana", "ben", "kenji"] {
      mail = only_mail(name, since)
      expect mail.header("subject") == "Back on: Sync"
      expect lines_with("https://app.example/calls/", mail.body) == [ids[4]]
      expect events(mail, "UID") == ["{ids[4]}@fair-hours"] and events(mail, "SEQUENCE") == ["2"]
    }
  })
}

type Obstacle = no_chair | begun | recorded | forbidden | busy

test "a refusal to bring a call back is mailed to nobody" {
  play(() => {
    (team, obstacle) = (team_with_kenji(), each(Obstacle.all))
    id = team.book_the_call()
    if obstacle is not :recorded { team.ana.cancel(id) }
    match obstacle {
      :no_chair => {}
      :begun => wait(45h)
      :recorded => {
        wait(45h)
        team.ana.client.send(recording_of(id, [team.ana]))
      }
      :forbidden => team.kenji.rate([15], :forbidden)
      :busy => _ = team.book_the_call()
    }

    wait(1m)
    (asker, since) = (if obstacle is :no_chair { team.ben } else { team.ana }, checkpoint())
    expect asker.client.send(Server.meetings.bring_back(id)) fails e
      and e.kind == if obstacle is :no_chair { :forbidden } else { :invalid }
    wait(1m)
    expect since.outgoing_calls("MAIL").is_empty()
  })
}

test "mail that's late leaves out news that has been undone" {
  play(() => {
    team = team_with_kenji()
    ids = team.ana.book_series(team.ana.preview())
    wait(1m)
    set_peer("smtp", :down)
    team.ana.client.send(Server.series.cancel_from(ids[3]))
    for id in ids[4..] { team.ana.bring_back(id) }
    team.ana.cancel(ids[5])
    wait(1m)
    since = checkpoint()
    set_peer("smtp", :ok)
    wait(20m)
    told = since.outgoing_calls("MAIL ben@example.com").map(mail => {
      numbers = events(mail, "UID").map(uid => "{1 + (ids.find(uid.cut('@').0) else never)}")
      "{mail.header("subject")}: call {numbers.join(" ")}, sequence {events(mail, "SEQUENCE").join(" ")}"
    })

    expect told.sorted() == [
      "Back on: Sync: call 5, sequence 2",
      "Canceled: Sync (2 calls): call 4 6, sequence 1 3",
      "Canceled: Sync: call 6, sequence 3",
    ]
  })
}

test "when two chairs bring a call back at once, it's mailed once" {
  play(() => {
    team = team_with_kenji()
    (chairs, id) = ([copy team.ana.client, signed_in("admin")], team.book_the_call())
    team.ana.cancel(id)
    wait(1m)
    since = checkpoint()
    simulate(only: [], () => {
      statuses =
        tasks.map_index(2, i => chairs[i].post_call(Server.meetings.bring_back(id)).status())
      wait(1m)
      expect statuses == [200, 200] and events(only_mail("ben", since), "SEQUENCE") == ["2"]
    })
  })
}

// ## Changing a call's details

const new_link = "https://meet.example/new"

fn change_details(team: TeamWithKenji, id: Str, change: fn(edit Details)) {
  was = team.ana.call(id).details
  var edited = copy was
  change(edit edited)
  _ = team.ana.client.send(Server.meetings.set_details(id, Edit.of(was, edited)))
}

fn downloaded_sequence(tab: BrowserTab) -> List<Text> {
  tab.reload()
  tab.click("Add to my calendar")
  lines_with("SEQUENCE:", (tab.downloads().last() else never).text())
}

test "a changed link is mailed, and any change raises the sequence number" with test_tabs {
  play(() => {
    team = team_with_kenji()
    id = team.book_the_call()
    wait(1m)
    since = checkpoint()
    change_details(team, id, (edit it) => { it.link = new_link })
    wait(1m)
    for (name, theirs) in [
      ("ana", "Tue 2 Mar 2027, 22:00 (UTC−08:00)"),
      ("ben", "Wed 3 Mar 2027, 07:00 (UTC+01:00)"),
      ("kenji", "Wed 3 Mar 2027, 15:00 (UTC+09:00)"),
    ] {
      mail = only_mail(name, since)
      expect mail.header("subject") == "Link changed: Sync"
      expect mail.body.contains("The link has changed for the call on {theirs}.")
      expect events(mail, "UID") == ["{id}@fair-hours"] and events(mail, "SEQUENCE") == ["1"]
      expect events(mail, "LOCATION") == [new_link]
    }

    tab = team.ben.client.open_tab("/calls/{id}")
    expect downloaded_sequence(tab) == ["1"]
    for _ in 0..2 {
      change_details(team, id, (edit it) => { it.agenda = "Version 3.0" })
      wait(1m)
      expect downloaded_sequence(tab) == ["2"] and since.outgoing_calls("MAIL").size == 3
    }
  })
}

test "a link that changes while a call is canceled or over isn't mailed by itself" {
  play(() => {
    (team, since) = (team_with_kenji(), checkpoint())
    id = team.book_the_call()
    booking = team.ana.call(id).booking
    for step in 0..4 {
      wait(1m)
      match step {
        1 => team.ana.cancel(id)
        3 => team.ana.bring_back(id)
        else => change_details(team, id, (edit it) => { it.link = "https://meet.example/{step}" })
      }
    }

    wait(72h)
    change_details(team, id, (edit it) => { it.link = new_link })
    wait(1m)
    expect subjects("ben", since)
      == ["Booked: Sync", "Link changed: Sync", "Canceled: Sync", "Back on: Sync"]
    mails = since.outgoing_calls("MAIL ben@example.com")
    expect mails.flat_map(mail => events(mail, "SEQUENCE")) == ["0", "1", "2", "4"]
    expect events(mails[3], "LOCATION") == ["https://meet.example/2"]
    expect mails[3].body.contains("Wed 3 Mar 2027, 07:00 (UTC+01:00). It adds 3 points")
    expect team.ana.call(id).booking == booking
  })
}

table Room | link: Link? {
  no_room  | none
  first    | "https://meet.example/abc"
  second   | "https://meet.example/new"
}

type CallStep =
  | set_link(Room)
  | set_title(is_sync: Bool)
  | set_agenda(is_blank: Bool)
  | cancel
  | bring_back
  | start_it
  | record
  | end_it
  | disable_or_enable_ben

type CallSteps = List<CallStep> where it.size <= 10

// What the mail's subject says, by NOTES.md, of a call that isn't over.
fn news_between(was: Meeting, current: Meeting) -> Str? {
  match (
    was.status is :canceled,
    current.status is :canceled,
    was.details.link,
    current.details.link,
  ) {
    (false, true, _, _) => "Canceled"
    (true, false, _, _) => "Back on"
    (false, false, none, some(_)) => "Link added"
    (false, false, some(_), none) => "Link removed"
    (false, false, some(old_link), some(link)) if link != old_link => "Link changed"
    else => none
  }
}

// The call's sequence number, and the rest of what its file tells a calendar.
fn version_of(id: Str, call: Meeting) -> (Int, List<Text>) {
  file = calendar_file.write([(Text(id), copy call)], Moment.epoch())
  sequence = lines_with("SEQUENCE:", file)[0].to_int() else never
  (sequence, lines_with("", file).filter(line => not line.starts_with("SEQUENCE:")))
}

test "a file that differs has a higher number, and just the right changes are mailed" (
  steps: CallSteps,
) {
  set_time_limit(2m)
  play(() => {
    team = team_with_kenji()
    (chair, id) = (team.ana.client, team.book_the_call())
    var hours_gone = 0, has_ben_left = false  // It starts after 45 hours.
    wait(1m)
    for step in steps {
      (was, since) = (team.ana.call(id), checkpoint())
      match step {
        :set_link(room) => change_details(team, id, (edit it) => { it.link = room.link })
        :set_title(is_sync) => change_details(team, id, (edit it) => {
          it.title = if is_sync { "Sync" } else { "Retro" }
        })
        :set_agenda(is_blank) => change_details(team, id, (edit it) => {
          it.agenda = if is_blank { "" } else { "Bugs" }
        })
        :cancel => _ = chair.post_call(Server.meetings.cancel(id))
        :bring_back => _ = chair.post_call(Server.meetings.bring_back(id))
        :record => _ = chair.post_call(recording_of(id, [team.ana]))
        :start_it | :end_it => {
          until = max(hours_gone, if step is :start_it { 45 } else { 46 })
          wait(1h * (until - hours_gone))
          hours_gone = until
        }
        :disable_or_enable_ben => {
          has_ben_left = not has_ben_left
          chair.send(Server.people.set_disabled(team.ben.id, has_ben_left))
        }
      }

      wait(1m)
      current = team.ana.call(id)
      ((earlier, old_lines), (later, lines)) = (version_of(id, was), version_of(id, current))
      expect if lines == old_lines { later == earlier } else { later > earlier }
      for name in ["ana", "ben", "kenji"] {
        is_mailed = hours_gone < 46 and not (name == "ben" and has_ben_left)
        if is_mailed and news_between(was, current) is some(news) {
          mail = only_mail(name, since)
          expect mail.header("subject") == "{news}: {current.details.title}"
          expect events(mail, "SEQUENCE") == ["{later}"]
          expect events(mail, "LOCATION").join("") == (current.details.link else "")
        } else {
          expect mail_count(name, since) == 0
        }
      }
    }
  })
}

type Meanwhile = nothing | link_removed | canceled | over

test "a late mail about a link says how things stand, and isn't sent if the call is off" {
  play(() => {
    (team, meanwhile) = (team_with_kenji(), each(Meanwhile.all))
    id = team.book_the_call()
    wait(44h)
    set_peer("smtp", :down)
    change_details(team, id, (edit it) => { it.link = new_link })
    match meanwhile {
      :nothing => {}
      :link_removed => change_details(team, id, (edit it) => { it.link = none })
      :canceled => team.ana.cancel(id)
      :over => wait(2h)
    }

    wait(1m)
    since = checkpoint()
    set_peer("smtp", :ok)
    wait(30m)
    expect subjects("ben", since).join(", ") == match meanwhile {
      :nothing => "Link changed: Sync"
      :link_removed => "Link removed: Sync, Link removed: Sync"
      :canceled => "Canceled: Sync"
      :over => ""
    }
  })
}

test "if a link is removed and another added before either is mailed, both mails give the new one" {
  play(() => {
    team = team_with_kenji()
    id = team.book_the_call()
    wait(1m)
    set_peer("smtp", :down)
    change_details(team, id, (edit it) => { it.link = none })
    change_details(team, id, (edit it) => { it.link = new_link })
    wait(1m)
    since = checkpoint()
    set_peer("smtp", :ok)
    wait(20m)
    expect subjects("ben", since).sorted() == ["Link added: Sync", "Link changed: Sync"]
    for mail in since.outgoing_calls("MAIL ben@example.com") {
      expect mail.body.contains("Join at https://meet.example/new")
      expect events(mail, "LOCATION") == [new_link] and events(mail, "SEQUENCE") == ["2"]
    }
  })
}

test "the mail about a series' link is for that call alone, and says what became of it" {
  play(() => {
    team = team_with_kenji()
    id = team.ana.book_series(team.ana.preview())[1]
    for (link, opening) in [
      (Room.first.link, "A link has been added to the call on"),
      (Room.no_room.link, "The link has been removed from the call on"),
    ] {
      wait(1m)
      since = checkpoint()
      change_details(team, id, (edit it) => { it.link = link })
      wait(1m)
      mail = only_mail("ben", since)
      expect mail.body.contains("{opening} Tue 9 Mar 2027, 21:00 (UTC+01:00).")
      expect mail.body.contains("Join at https://meet.example/abc") == (link is not none)
      expect events(mail, "UID") == ["{id}@fair-hours"]
    }
  })
}

test "when two chairs save the same new link at once, it's mailed once" {
  play(() => {
    team = team_with_kenji()
    (chairs, id) = ([copy team.ana.client, signed_in("admin")], team.book_the_call())
    was = team.ana.call(id).details
    saving = Server.meetings.set_details(id, Edit.of(was, Details { ..was, link: new_link }))
    wait(1m)
    since = checkpoint()
    simulate(only: [], () => {
      _ = tasks.map_index(2, i => chairs[i].post_call(saving).status())
      wait(1m)
      expect events(only_mail("ben", since), "SEQUENCE") == ["1"]
    })
  })
}
