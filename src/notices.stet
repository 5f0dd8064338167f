// Mails each attendee when calls are booked, canceled or brought back, or a call's link changes,
// since some will be asleep.
import error
import json { Json }
import smtp
import server/backend { Tx }
import server/jobs
import server/mail
import ../share/calendar_file
import ../share/clock
import ../share/meeting { Booking, Meeting, Status }
import ./access
import ./mail_settings { Mailer }
import ./state { database }

// Removing a link counts as changing it.
pub type News = booked | canceled | back_on | link_added | link_changed

pub News is Json

// A job has only the calls' ids, so that a mail which is late says how things stand when it's sent.
// `later_ids` has the other calls of a series that go in the same mail.
data Notice { meeting_id: Text, person_id: Text, later_ids: List<Text> = [], news: News = :booked }

Notice is Json { is_saved = true }

data Notices {}

Notices is jobs.Queue {
  name = "notices"
  Value = Notice
}

// Call this in the change that the news is of. Its calls all have the same attendees.
pub fn queue(edit tx: Tx, news: News, meeting_id: Str, booking: Booking, later_ids: [Text] = []) {
  for seat in booking.seats {
    Notices {}.add(edit tx, meeting_id, Notice {
      meeting_id,
      person_id: seat.person_id,
      later_ids: copy later_ids,
      news,
    })
  }
}

// Runs until the server stops. `account_mail.send_links` logs what's wrong with the settings.
pub fn send_all() {
  (mailer, site_url) = (mail_settings.mailer(), mail_settings.site_url()) catch _ { return }
  Notices {}.run_calls(database, :one_peer, job => send(mailer, site_url, job.value))
}

fn send(mailer: Mailer, site_url: Href, notice: Notice) {
  (db, now) = (database.state(), Clock.now())
  listed = ([copy notice.meeting_id] + notice.later_ids).filter_map(id => {
    call = try access.meeting_to_mail(db, notice.person_id, id)
    is_wanted = now < call.booking.ends() and still_lists(notice.news, call.status)
    if is_wanted { (copy id, call) } else { none }
  })

  if listed.is_empty() { return }
  email = database.members().get(notice.person_id)?.name else return

  address =
    smtp.Address.parse_international(email) else fail jobs.give_up(error.other("bad address"))
  message = smtp.Mail {
    sender: smtp.Mailbox { name: "Fair Hours", address: mailer.sender },
    to: [smtp.Mailbox { name: "", address }],
    subject: subject_of(notice.news, listed),
    text: text_of(notice.news, listed, notice.person_id, site_url),
    attachments: [
      smtp.Attachment {
        name: calendar_file.file_name,
        media_type: "text/calendar",
        bytes: calendar_file.write(listed, now).into_bytes(),
      },
    ],
  }

  jobs.require_sent(mail.try_send_smtp(mailer.relay, "", message))
}

// A late mail leaves out news that has been undone, since the change that undid it has a mail of
// its own. A booking's says what has been canceled instead.
table still_lists(news: News, status: Status) -> Bool {
  :booked   | _         => true
  :canceled | :canceled => true
  :canceled | _         => false
  _         | :canceled => false
  _         | _         => true
}

// How the subject and the text begin, for a call that isn't canceled. A mail about a link goes by
// whether the call has one when it's sent.
table wording(news: News, has_link: Bool) -> (Str, Str) {
  :booked or :canceled | _     => ("Booked", "You have a call on")
  :back_on             | _     => ("Back on", "The call is back on, for")
  _                    | false => ("Link removed", "The link has been removed from the call on")
  :link_added          | true  => ("Link added", "A link has been added to the call on")
  :link_changed        | true  => ("Link changed", "The link has changed for the call on")
}

fn are_all_canceled(listed: [(Text, Meeting)]) -> Bool {
  listed.all(((_, call)) => call.status is :canceled)
}

fn subject_of(news: News, listed: [(Text, Meeting)]) -> Text {
  (title, link) = (listed[0].1.details.title, listed[0].1.details.link)
  state = if are_all_canceled(listed) { "Canceled" } else { wording(news, link is not none).0 }
  if listed.size == 1 { "{state}: {title}" } else { "{state}: {title} ({listed.size} calls)" }
}

fn text_of(news: News, listed: [(Text, Meeting)], person_id: Str, site_url: Href) -> Text {
  if listed is [(id, call)] {
    (when, cost) = time_and_cost(call.booking, person_id)
    link = "{site_url}/calls/{id}"
    if call.status is :canceled { return "The call on {when} has been canceled.\n\n{link}\n" }
    opening: Text = "{wording(news, call.details.link is not none).1} {when}"
    if news is :link_added | :link_changed {
      where_to_join = call.details.link.map(room => " Join at {room}") else ""
      return "{opening}.{where_to_join}\n\n{link}\n"
    }

    return "{opening}. It adds {cost} to your tally if you come.\n\n{link}\n"
  }

  var text: Text = if are_all_canceled(listed) {
    "These calls have been canceled.\n"
  } else {
    "You have a series of calls. Each adds its points to your tally if you come.\n"
  }

  for (id, call) in listed {
    (when, cost) = time_and_cost(call.booking, person_id)
    place = call.place_text(id) else panic("only a series' calls share a mail")
    text.add("\n{place}: {when}, {if call.status is :canceled { "canceled" } else { cost }}\n")
    text.add("{site_url}/calls/{id}\n")
  }

  text
}

fn time_and_cost(booking: Booking, person_id: Str) -> (Text, Text) {
  seat = booking.seat_of(person_id) else panic("only attendees are mailed")
  when = "{clock.full_text(booking.starts(), seat.offset)} ({clock.offset_text(seat.offset)})"
  (when, Int(seat.points).with_noun("point", "points"))
}
