// Where someone says what their clock goes by: a time zone, or else a fixed offset.
import editing { Draft }
import locale
import text_search
import widgets/combobox { Option, SelectField }
import ../../share/clock
import ../../share/hours { Offset }

const offsets: List<Offset> = List.filled_by(105, quarter => quarter * 15 - 720)

pub view ClockFields(edit zone: Draft<Text?>, edit offset: Draft<Offset>, zone_names: [Text]) {
  var device_offset = offset_on_device(Clock.now())
  var device_zone = zone_of_device(zone_names)
  var search = ""
  live chosen = @zone.value()
  live offered = zone_names.filter(name => text_search.contains(name, @search.replace(" ", "_")))
  live has_stray_words = @search != "" and @search != @chosen

  // The field keeps what was typed whatever its value is set to, so a new key starts it afresh.
  var field_key = 0

  fn set_zone(name: Text?) {
    @zone.set(name)
    @search = ""
    @field_key += 1
  }

  <div class="row">
    <div class="zone">
      <label for="zone">"Time zone"</label>
      <SelectField
        id="zone"
        key={@field_key}
        value={edit @zone}
        options={@offered.map(name => option_for(name))}
        saved={@chosen.map(name => option_for(name))}
        placeholder="None. Search for a city"
        no_options="No zone has that name. Try a large city near you."
        not_an_option="That time zone isn't known."
        on.search={@search = value}
      />
    </div>
    if @device_zone is some(name) and (@chosen != name or @has_stray_words) {
      <button type="button" on.click={set_zone(name)}>"Use this device's zone, {name}"</button>
    }
    if @chosen is not none or @has_stray_words {
      <button type="button" on.click={set_zone(none)}>"Use a fixed offset"</button>
    }
  </div>
  if @chosen is none {
    <div class="row">
      <label>
        "Offset from universal time"
        <select value={edit @offset}>
          for choice in offsets {
            <option value={choice}>{clock.offset_text(choice)}</option>
          }
        </select>
      </label>
      if @device_offset is some(here) and @offset.value() != here {
        <button
          type="button"
          on.click={
            set_zone(none)
            @offset.set(here)
          }
        >
          "Use this device's offset, {clock.offset_text(here)}"
        </button>
      }
    </div>
    <p class="muted">
      "A fixed offset stays as it is when your clocks change. A time zone follows them."
    </p>
  }
}

fn option_for(name: Str) -> Option { Option { value: name, label: name } }

// The device's own offset, or else what its rules give for the zone that's named.
pub fn offset_on_device(at: Moment, zone: Str = "") -> Offset? {
  Offset.of((try locale.utc_offset(at, zone)).ms() / 60_000)
}

// A browser may have a zone that's newer than the server's list.
pub fn zone_of_device(zone_names: [Text]) -> Text? {
  name = try locale.zone_name()
  if zone_names.has(name) { name } else { none }
}
