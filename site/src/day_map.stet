// A picture of the whole day, with a column for each UTC hour and a row for each attendee.
import icons { Icon }
import page
import ../../share/clock
import ../../share/hours { Hour }
import ../../share/meeting
import ../../share/names { Namesakes }
import ../../src/planning { Plan, Timeline }
import ./explanation { ordinal }
import ./parts { rating_for }

pub view DayMap(plan: Plan, namesakes: Namesakes, selected: Hour?, on.select: Hour) {
  task show_selected {
    restart on selected, plan.date

    _ = await Window.next_frame()
    if scroll_to_selected() is some(left) { Window.scroll("map", left, 0) }
  }

  <div class="map" id="map" role="group" aria-label="The hours of the day">
    <div class="column names">
      <span class="edge">"Hour in UTC"</span>
      for timeline in plan.timelines {
        <span class="who">
          <strong>{timeline.name}</strong>
          if namesakes.email_of(timeline.id) is some(email) { <small class="email">{email}</small> }
          <small>
            "{clock.offset_text(timeline.offsets[selected else 0])} · tally {timeline.tally}"
          </small>
        </span>
      }
      <span class="edge">"Highest tally after"</span>
    </div>
    for hour in 0..24 {
      <HourColumn
        plan={plan}
        namesakes={namesakes}
        hour={hour}
        aria-pressed={selected == hour}
        on.click={on.select(hour)}
      />
    }
  </div>
  <p class="legend muted">
    <span>"Each cell has the local time and its points."</span>
    <span><span class="swatch rated-forbidden"><Icon name={icons.ban}/></span>"Forbidden"</span>
    <span><span class="swatch busy"><Icon name={icons.video}/></span>"In another call"</span>
  </p>
}

// How far to scroll the map to center the selected hour beside the names, which stay in place. It's
// none if that hour is already in sight. `scroll_into_view` would move the page too.
fn scroll_to_selected() -> Int? {
  (map, names) = (try page.rect("#map"), try page.rect("#map .names"))
  (midnight, column) = (try page.rect("#map button"), try page.rect("#map [aria-pressed=true]"))
  (left, right) = (names.x + names.width, map.x + map.width)
  if left <= column.x and column.x + column.width <= right { return none }
  (column.x - midnight.x - (right - left - column.width) / 2.0).to_int()
}

view HourColumn(plan: Plan, namesakes: Namesakes, hour: Hour, ...button) {
  live place = plan.choices.find_where(choice => choice.hour == hour)

  <button
    type="button"
    class="plain column"
    class.best={@place == 0}
    class.past={hour < plan.first_hour}
    disabled={@place is none}
    aria-label="{clock.hour_text(hour)} UTC, {standing(plan, namesakes, hour, @place)}"
    ...
  >
    <span class="edge utc">"{hour.zero_pad(2)}"</span>
    for timeline in plan.timelines {
      <Cell timeline={timeline} hour={hour} starts={meeting.start_of(plan.date, hour)}/>
    }
    <span class="edge highest">
      if @place is some(at) { "{plan.choices[at].highest()}" } else { "–" }
    </span>
  </button>
}

view Cell(timeline: Timeline, hour: Hour, starts: Moment) {
  live local = clock.time_text(starts, timeline.offsets[hour])

  match timeline.slots[hour] {
    :costs(points) => <span class="cell rated-{rating_for(points).name}">
      <small>{@local}</small><b>"{points}"</b>
    </span>
    :forbidden => <span class="cell rated-forbidden">
      <small>{@local}</small><b><Icon name={icons.ban}/></b>
    </span>
    :busy => <span class="cell busy"><small>{@local}</small><b><Icon name={icons.video}/></b></span>
  }
}

fn standing(plan: Plan, namesakes: Namesakes, hour: Hour, place: Int?) -> Text {
  if place is some(at) { return "ranked {ordinal(at + 1)}" }
  if hour < plan.first_hour { return "already begun" }
  blocked = plan.timelines.filter(timeline => timeline.slots[hour] is not :costs(_))
  "not open to {blocked.map(timeline => namesakes.label(timeline.id, timeline.name)).join(", ")}"
}
