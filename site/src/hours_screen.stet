// Where a person sets their time zone or offset, and rates their own hours.
import drafts
import editing { Draft }
import form_state
import router
import widgets/toasts
import ../../src/my_hours
import ./clock_fields { ClockFields, offset_on_device, zone_of_device }
import ./day_painter { DayPainter }
import ./layout { Shell }

view HoursScreen() at "/hours" in Shell {
  live mine = await Server.my_hours.get()
  live zone_names = await Server.my_hours.zone_names()
  var device_offset = offset_on_device(Clock.now())
  var device_zone = zone_of_device(@zone_names)
  var draft = Draft.of(@mine.shown).preset((edit new) => {
    if @mine.is_saved { return }
    if @device_offset is some(offset) { new.offset.set(offset) }
    new.zone.set(@device_zone)
  })

  // A draft outlasts a reload, but the planner only goes by what's saved.
  task guard_unsaved {
    run while form_state.is_dirty("hours")

    await router.ask_before_leaving("Leave without saving your hours?")
  }

  <title>"My hours"</title>
  <header>
    <hgroup>
      <h1>"My hours"</h1>
      <p>
        "Say how much a call would cost you at each hour of your own day. Only you and the chairs see this."
      </p>
    </hgroup>
  </header>
  <form
    id="hours"
    class="card"
    edits={edit @draft}
    key={1}
    on.submit={
      await Server.my_hours.save(form)
      toasts.show("Your hours have been saved.", kind: :success)
    }
  >
    <ClockFields zone={edit @draft.zone} offset={edit @draft.offset} zone_names={@zone_names}/>
    <DayPainter ratings={edit @draft.ratings}/>
    <drafts.Autosave name="hours"/>
    <footer>
      <p class="muted">
        if @mine.is_saved {
          "Calls that are already booked keep their time and their points."
        } else {
          "These are typical ratings to start from. Nobody can book you until you've saved."
        }
      </p>
      <button class="primary">"Save my hours"</button>
    </footer>
  </form>
}
