// The field in which a chair chooses the attendees, in both planners.
import text_search
import widgets/combobox { MultiSelect, Option }
import ../../share/names { Namesakes }
import ../../src/availability { Candidate }

// The chips follow `ids` and not the plan, so that a second change needn't wait for the first's
// reply.
pub view AttendeePicker(
  candidates: [Candidate],
  namesakes: Namesakes,
  ids: List<Text>?,
  on.change: List<Text>,
) {
  var search = ""
  live bookable = candidates
    .filter(it => it.has_hours)
    .map(it => Option { value: it.id, label: namesakes.label(it.id, it.name) })
  live chosen = @bookable.filter(option => ids?.has(option.value) else true)
  live offered = @bookable.filter(option => text_search.contains(option.label, @search))
  live unrated =
    candidates.filter(it => not it.has_hours).map(it => namesakes.label(it.id, it.name))

  <div class="attendees">
    <label for="attendees">"Attendees"</label>
    <MultiSelect
      id="attendees"
      chosen={@chosen}
      options={@offered}
      no_options="There's nobody else to add."
      on.search={@search = value}
      on.change={on.change(value.map(option => option.value))}
    />
    if not @unrated.is_empty() {
      <small class="muted">
        "Can't be booked until they've saved their hours: {@unrated.join(", ")}."
      </small>
    }
  </div>
}
