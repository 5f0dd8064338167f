// Mails each attendee when calls are booked, canceled or brought back, or a call's link changes,
// since some will be asleep.
import error
import json { Json }
import smtp
import server/backend { Tx }
import server/jobs
import server/mail
import ../share/calendar_file
import ../share/clock
import ../share/meeting { Booking, Meeting, Seat }
import ./access
import ./mail_settings { Mailer }
import ./state { database }

// Removing a link counts as changing it.
pub type News = booked | canceled | back_on | link_added | link_changed

pub News is Json

// A job has only the calls' ids, so that a mail which is late says how things stand when it's sent.
// `later_ids` has the other calls of a series that go in the same mail.
data Notice { meeting_id: Text, person_id: Text, later_ids: List<Text> = [], news: News = :booked }

Notice is Json { is_saved = true }

data Notices {}

Notices is jobs.Queue {
  name = "notices"
  Value = Notice
}

// Call this in the change that the news is of. Its calls all have the same attendees.
pub fn queue(edit tx: Tx, news: News, meeting_id: Str, booking: Booking, later_ids: [Text] = []) {
  for seat in booking.seats {
    Notices {}.add(edit tx, meeting_id, Notice {
      meeting_id,
      person_id: seat.person_id,
      later_ids: copy later_ids,
      news,
    })
  }
}

// Runs until the server stops. `account_mail.send_links` logs what's wrong with the settings.
pub fn send_all() {
  (mailer, site_url) = (mail_settings.mailer(), mail_settings.site_url()) catch _ { return }
  Notices {}.run_calls(database, :one_peer, job => send(mailer, site_url, job.value))
}

fn send(mailer: Mailer, site_url: Href, notice: Notice) {
  (db, now) = (database.state(), Clock.now())
  not_over = ([copy notice.meeting_id] + notice.later_ids).filter_map(id => {
    call = try access.meeting_to_mail(db, notice.person_id, id)
    if now < call.booking.ends() { (copy id, call) } else { none }
  })

  if not_over.is_empty() { return }
  to = Recipient { person_id: notice.person_id, site_url }
  letter = letter_for(notice.news, to, not_over) else return
  email = database.members().get(notice.person_id)?.name else return
  address =
    smtp.Address.parse_international(email) else fail jobs.give_up(error.other("bad address"))
  message = smtp.Mail {
    sender: smtp.Mailbox { name: "Fair Hours", address: mailer.sender },
    to: [smtp.Mailbox { name: "", address }],
    subject: letter.subject(),
    text: letter.text,
    attachments: [
      smtp.Attachment {
        name: calendar_file.file_name,
        media_type: "text/calendar",
        bytes: calendar_file.write(letter.listed, now).into_bytes(),
      },
    ],
  }

  jobs.require_sent(mail.try_send_smtp(mailer.relay, "", message))
}

// ## What each mail says
// Each is given its calls as they are when it's sent, which may be long after its news. It returns
// none if that news has been undone, since the change that undid it has a mail of its own.

// One or more calls, each with its id.
type Listed = List<(Text, Meeting)>

// `listed` has the calls that it's about, which go in its calendar file.
data Letter { heading: Text, text: Text, listed: Listed }

fn Letter.subject(self) -> Text {
  (_, first) = @listed[0]
  count = if @listed.size == 1 { "" } else { " ({@listed.size} calls)" }
  "{@heading}: {first.details.title}{count}"
}

fn letter_for(news: News, to: Recipient, take listed: Listed) -> Letter? {
  match news {
    :booked => booking_letter(to, listed)
    :canceled => cancellation_letter(to, listed)
    :back_on => back_on_letter(to, listed)
    :link_added => link_letter(to, listed, was_added: true)
    :link_changed => link_letter(to, listed, was_added: false)
  }
}

// This one is always sent, and says which of its calls have been canceled since. A job from before
// `news` was saved comes here even if it was for a cancellation.
fn booking_letter(to: Recipient, take listed: Listed) -> Letter? {
  if listed.all(((_, call)) => call.status is :canceled) { return cancellation_letter(to, listed) }

  text = if listed is [(id, call)] {
    to.about_one(id, "You have a call on {to.time_of(call)}. {to.what_it_adds(call)}")
  } else {
    opening = "You have a series of calls. Each adds its points to your tally if you come."
    to.about_several(listed, opening)
  }

  Letter { heading: "Booked", text, listed }
}

fn cancellation_letter(to: Recipient, take listed: Listed) -> Letter? {
  listed.retain(((_, call)) => call.status is :canceled)
  text = match listed {
    [] => return none
    [(id, call)] => to.about_one(id, "The call on {to.time_of(call)} has been canceled.")
    else => to.about_several(listed, "These calls have been canceled.")
  }

  Letter { heading: "Canceled", text, listed }
}

fn back_on_letter(to: Recipient, take listed: Listed) -> Letter? {
  [(id, call)] = listed else panic("calls come back one at a time")
  if call.status is :canceled { return none }
  words = "The call is back on, for {to.time_of(call)}. {to.what_it_adds(call)}"
  Letter { heading: "Back on", text: to.about_one(id, words), listed }
}

// It gives the link as it is now, whatever the change was.
fn link_letter(to: Recipient, take listed: Listed, was_added: Bool) -> Letter? {
  [(id, call)] = listed else panic("links are changed one at a time")
  if call.status is :canceled { return none }
  when = to.time_of(call)
  (heading, words): (Text, Text) = match call.details.link {
    none => ("Link removed", "The link has been removed from the call on {when}.")
    some(link) if was_added =>
      ("Link added", "A link has been added to the call on {when}. Join at {link}")
    some(link) => ("Link changed", "The link has changed for the call on {when}. Join at {link}")
  }

  Letter { heading, text: to.about_one(id, words), listed }
}

// ## Writing for one attendee

data Recipient { person_id: Text, site_url: Href }

fn Recipient.about_one(self, id: Str, words: Str) -> Text { "{words}\n\n{@site_url}/calls/{id}\n" }

fn Recipient.about_several(self, listed: Listed, opening: Str) -> Text {
  var text: Text = "{opening}\n"
  for (id, call) in listed {
    place = call.place_text(id) else panic("only a series' calls share a mail")
    cost = if call.status is :canceled { "canceled" } else { @points_for(call) }
    text.add("\n{place}: {@time_of(call)}, {cost}\n{@site_url}/calls/{id}\n")
  }

  text
}

fn Recipient.time_of(self, call: Meeting) -> Text {
  offset = @seat_in(call).offset
  "{clock.full_text(call.booking.starts(), offset)} ({clock.offset_text(offset)})"
}

fn Recipient.what_it_adds(self, call: Meeting) -> Text {
  "It adds {@points_for(call)} to your tally if you come."
}

fn Recipient.points_for(self, call: Meeting) -> Text {
  Int(@seat_in(call).points).with_noun("point", "points")
}

fn Recipient.seat_in(self, call: Meeting) -> read Seat {
  call.booking.seat_of(@person_id) else panic("only attendees are mailed")
}
