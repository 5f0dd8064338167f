// Where a person sets their offset and rates their own hours.
import drafts
import editing { Draft }
import form_state
import locale
import router
import widgets/toasts
import ../../share/clock
import ../../share/hours { Offset, Rating }
import ../../src/my_hours
import ./day_painter { DayPainter }
import ./layout { Shell }

const offsets: List<Offset> = List.filled_by(105, quarter => quarter * 15 - 720)

view HoursScreen() at "/hours" in Shell {
  live mine = await Server.my_hours.get()
  var device_offset = offset_of_device()
  var draft = Draft.of(@mine.shown).preset((edit new) => {
    if not @mine.is_saved and @device_offset is some(offset) { new.offset.set(offset) }
  })

  // A draft outlasts a reload, but the planner only goes by what's saved.
  task guard_unsaved {
    run while form_state.is_dirty("hours")

    await router.ask_before_leaving("Leave without saving your hours?")
  }

  <title>"My hours"</title>
  <header>
    <hgroup>
      <h1>"My hours"</h1>
      <p>
        "Say how much a call would cost you at each hour of your own day. Only you and the chairs see this."
      </p>
    </hgroup>
  </header>
  <form
    id="hours"
    class="card"
    edits={edit @draft}
    key={1}
    on.submit={
      await Server.my_hours.save(form)
      toasts.show("Your hours have been saved.", kind: :success)
    }
  >
    <div class="row offset">
      <label>
        "Offset from universal time"
        <select value={edit @draft.offset}>
          for offset in offsets {
            <option value={offset}>{clock.offset_text(offset)}</option>
          }
        </select>
      </label>
      if @device_offset is some(offset) and @draft.offset.value() != offset {
        <button type="button" on.click={@draft.offset.set(offset)}>
          "Use this device's offset, {clock.offset_text(offset)}"
        </button>
      }
    </div>
    <DayPainter ratings={edit @draft.ratings}/>
    <drafts.Autosave name="hours"/>
    <footer>
      <p class="muted">
        if @mine.is_saved {
          "Calls that are already booked keep their time and their points."
        } else {
          "These are typical ratings to start from. Nobody can book you until you've saved."
        }
      </p>
      <button class="primary">"Save my hours"</button>
    </footer>
  </form>
}

pub fn offset_of_device() -> Offset? {
  Offset.of((try locale.utc_offset(Clock.now())).ms() / 60_000)
}
