// Mails each attendee when a call is booked or canceled, since some of them are always asleep.
import error
import json { Json }
import smtp
import server/backend { Tx }
import server/jobs
import server/mail
import ../share/calendar_file
import ../share/clock
import ../share/meeting { Booking, Meeting, Seat }
import ./access
import ./mail_settings { Mailer }
import ./state { database }

// A job has only ids, so that a mail which is late says how things stand when it's sent.
data Notice { meeting_id: Text, person_id: Text }

Notice is Json { is_saved = true }

data Notices {}

Notices is jobs.Queue {
  name = "notices"
  Value = Notice
}

// Call this in the change that books or cancels the call.
pub fn queue(edit tx: Tx, meeting_id: Str, booking: Booking) {
  for seat in booking.seats {
    Notices {}.add(edit tx, meeting_id, Notice { meeting_id, person_id: seat.person_id })
  }
}

// Runs until the server stops. `account_mail.send_links` logs what's wrong with the settings.
pub fn send_all() {
  (mailer, site_url) = (mail_settings.mailer(), mail_settings.site_url()) catch _ { return }
  Notices {}.run_calls(database, :one_peer, job => send(mailer, site_url, job.value))
}

fn send(mailer: Mailer, site_url: Href, notice: Notice) {
  call = access.meeting_to_mail(database.state(), notice.person_id, notice.meeting_id) else return
  seat = call.booking.seat_of(notice.person_id) else return
  email = database.members().get(notice.person_id)?.name else return
  now = Clock.now()
  if now >= call.booking.ends() { return }

  address =
    smtp.Address.parse_international(email) else fail jobs.give_up(error.other("bad address"))
  event = calendar_file.write(notice.meeting_id, call, now)
  message = smtp.Mail {
    sender: smtp.Mailbox { name: "Fair Hours", address: mailer.sender },
    to: [smtp.Mailbox { name: "", address }],
    subject: "{if call.status is :canceled { "Canceled" } else { "Booked" }}: {call.details.title}",
    text: text_of(call, seat, "{site_url}/calls/{notice.meeting_id}"),
    attachments: [
      smtp.Attachment {
        name: calendar_file.file_name,
        media_type: "text/calendar",
        bytes: event.into_bytes(),
      },
    ],
  }

  jobs.require_sent(mail.try_send_smtp(mailer.relay, "", message))
}

fn text_of(call: Meeting, seat: Seat, link: Href) -> Text {
  when = "{clock.full_text(call.booking.starts(), seat.offset)} ({clock.offset_text(seat.offset)})"
  if call.status is :canceled { return "The call on {when} has been canceled.\n\n{link}\n" }
  cost = Int(seat.points).with_noun("point", "points")
  "You have a call on {when}. It adds {cost} to your tally if you come.\n\n{link}\n"
}
