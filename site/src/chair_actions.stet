// What a chair can do to a call once it's booked.
import calls
import drafts
import editing { Draft }
import icons { Icon }
import time
import widgets/dialog
import widgets/menus { Menu, MenuItem, MenuLink }
import widgets/toasts
import ../../share/meeting { Details, Meeting }
import ../../share/names { Namesakes }
import ../../src/meetings { Summary }
import ../../src/series
import ../../src/team { Teammate }
import ./details_fields { DetailsFields }
import ./now
import ./parts { Person, label_in, name_in, points_text }
import ./who { who_text }

pub view ChairActions(
  id: Text,
  namesakes: Namesakes,
  call: Meeting,
  roster: [Teammate],
  in_series: [Summary],
) {
  live decision = calls.deciding_on(call.status)
  live who = who_text(call.booking.seats.map(seat => seat.person_id))
  live next_date = time.date(max(call.booking.starts() + 24h * 7, now.moment + 24h))
  live later_count =
    in_series.count(it => it.stage is :booked and it.starts > call.booking.starts())
  var is_recording = false
  var is_editing = false

  action cancel() {
    skip if running

    is_sure = await dialog.confirm(
      "Cancel “{call.details.title}”?",
      detail: if now.moment < call.booking.starts() {
        "Nobody gets its points. A chair can bring it back until it starts."
      } else {
        "Nobody gets its points."
      },
      accept: "Cancel the call",
      decline: "Keep it",
      is_destructive: true,
    )
    if is_sure { await Server.meetings.cancel(id) }
  }

  action cancel_with_later() {
    skip if running

    is_sure = await dialog.confirm(
      "Cancel this call and {@later_count.with_noun("later call", "later calls")}?",
      detail: "Nobody gets their points. A chair can bring each one back until it starts. Earlier calls stay as they are.",
      accept: "Cancel the calls",
      decline: "Keep them",
      is_destructive: true,
    )
    if is_sure { await Server.series.cancel_from(id) }
  }

  action bring_back() {
    skip if running

    await Server.meetings.bring_back(id)
    toasts.show("The call is back on.", kind: :success)
  }

  <div class="row">
    if call.status is :held(_) {
      <button on.click={@is_recording = true}>"Correct who came"</button>
    } else if call.status is :booked and now.moment >= call.booking.starts() {
      <button class="primary" on.click={@is_recording = true}>"Record who came"</button>
    } else if call.status is :canceled and now.moment < call.booking.starts() {
      <button on.click={bring_back()}>"Bring back this call"</button>
    }
    <Menu>
      view label() { "More" <Icon name={icons.chevron_down}/> }
      <MenuItem on.click={@is_editing = true}>"Edit details"</MenuItem>
      <MenuLink href="/plan?date={@next_date}&who={@who}">"Plan the next one"</MenuLink>
      if call.status is :booked {
        <MenuItem on.click={cancel()}>"Cancel this call"</MenuItem>
        if @later_count > 0 and now.moment < call.booking.starts() {
          <MenuItem on.click={cancel_with_later()}>"Cancel this and all later calls"</MenuItem>
        }
      }
    </Menu>
  </div>
  if @is_recording {
    <AttendanceDialog
      call={call}
      namesakes={namesakes}
      roster={roster}
      on.save={
        await Server.meetings.record(id, @decision.seen, value)
        @is_recording = false
      }
      on.close={@is_recording = false}
    />
  }
  if @is_editing {
    <DetailsDialog id={id} details={call.details} on.close={@is_editing = false}/>
  }
}

// Most people come, so a first record starts with everyone ticked.
view AttendanceDialog(
  call: Meeting,
  namesakes: Namesakes,
  roster: [Teammate],
  on.save: List<Text>,
  on.close,
) {
  var came = call.booking.seats
    .map(seat => seat.person_id)
    .filter(id => call.status is :booked or call.was_attended_by(id))

  fn mark(id: Str, has_come: Bool) {
    @came.retain(other => other != id)
    if has_come { @came.push(id) }
  }

  <dialog.Dialog aria-label="Who came?" on.close={on.close()}>
    <form on.submit={await on.save(@came)}>
      <hgroup><h2>"Who came?"</h2><p>"Points count only for those who are ticked."</p></hgroup>
      // The ticks don't follow another chair's record, and this dialog covers the page that does.
      if call.status is :held(recorded) {
        names = recorded.map(id => label_in(roster, namesakes, id))
        <p class="alert" role="status">
          "Recorded as there: {if names.is_empty() { "nobody" } else { names.join(", ") }}. Saving replaces that."
        </p>
      }
      <div>
        for seat in call.booking.seats {
          name = name_in(roster, seat.person_id)
          has_come = @came.has(seat.person_id)
          <label class="attendee">
            <input
              type="checkbox"
              aria-label="{namesakes.label(seat.person_id, name)} came"
              checked={has_come}
              on.change={mark(seat.person_id, checked)}
            />
            <Person name={name} email={namesakes.email_of(seat.person_id)}/>
            <span class="muted" class.missed={not has_come}>{points_text(seat.points)}</span>
          </label>
        }
      </div>
      <footer>
        <button type="button" on.click={on.close()}>"Back"</button>
        <button class="primary">"Save attendance"</button>
      </footer>
    </form>
  </dialog.Dialog>
}

view DetailsDialog(id: Text, details: Details, on.close) {
  var draft = Draft.of(details)

  <dialog.Dialog aria-label="Edit details" on.close={on.close()}>
    <form
      edits={edit @draft}
      key={id}
      on.submit={
        await Server.meetings.set_details(id, form)
        await on.close()
      }
    >
      <hgroup>
        <h2>"Edit details"</h2>
        <p>
          "A change to the link is emailed to the attendees, unless the call is canceled or over."
        </p>
      </hgroup>
      <DetailsFields details={edit @draft}/>
      <drafts.Autosave name="details"/>
      <footer>
        <button
          type="button"
          on.click={
            form.reset()
            on.close()
          }
        >
          "Back"
        </button>
        <button class="primary">"Save details"</button>
      </footer>
    </form>
  </dialog.Dialog>
}
