// A series' dates, with each one's hour and what it costs each attendee.
import browser
import fields
import icons { Icon }
import time
import extra/data_table { Query, column }
import ../../share/clock
import ../../share/hours { Hour }
import ../../share/meeting { Booking }
import ../../share/names { Namesakes }
import ../../src/series { Preview }
import ../../src/turns { PlannedDate }
import ./explanation { ordinal }
import ./parts { PointsSwatch }

pub data DateRow { date: time.Date }

pub DateRow is fields.Fields

// `on.choose` has no hour when the chair goes back to the suggestion, and `on.skip` has false when
// they undo a skip. Unless the preview `is_current`, its suggestions may be about to change, so an
// hour that's picked from it is always kept as a choice.
pub view SeriesDates(
  preview: Preview,
  namesakes: Namesakes,
  is_current: Bool,
  on.choose: (time.Date, Hour?),
  on.skip: (time.Date, Bool),
) {
  live rows = preview.dates.map(it => DateRow { date: it.date })

  // An attendee's column is named by their id.
  live columns = [
    column("date", "Date in UTC", sortable: false),
    column("hour", "Hour in UTC", cell_class: "wrap", has_data: false),
  ] + preview.attendees.map(it => column(it.id, namesakes.label(it.id, it.name), has_data: false))
  live table = data_table.table(@rows, row => "{row.date}", @columns, Query { page_size: 26 })

  var scrolls = false
  var has_more = false

  // `box` is what scrolls. A difference of a pixel is only rounding.
  fn measure(box: HTMLElement) {
    hidden = F64(box.scroll_width - box.client_width)
    @scrolls = hidden > 1.0
    @has_more = hidden - box.scroll_left > 1.0
  }

  fn watch(box: HTMLElement) {
    observer = ResizeObserver(_ => measure(box))
    observer.observe(box)
    observer.observe(box.query_selector("table") else panic("it's drawn with its box"))
    box.on_scroll(_ => measure(box))
  }

  if @scrolls {
    <p class="scroll-hint">
      "Scroll sideways to see all {preview.attendees.size} attendees"
      <Icon name={icons.move_horizontal}/>
    </p>
  }
  <data_table.Table
    table={@table}
    label="Dates"
    class="date-table pin-first"
    class.has-more={@has_more}
    on.mount={watch(element)}
  >
    view cell(row, field) {
      planned = preview.dates.first_where(it => it.date == row.date) else return
      booking = copy preview.bookings.first_where(it => it.date == row.date)
      if field == "date" {
        <strong>{clock.date_text(row.date)}</strong>
      } else if field == "hour" {
        <HourChoice
          planned={planned}
          booking={booking}
          is_current={is_current}
          on.choose={on.choose((row.date, value))}
          on.skip={on.skip((row.date, value))}
        />
      } else if booking is some(call) and call.seat_of(field) is some(seat) {
        <span class="seat">
          <PointsSwatch points={seat.points}/>
          <span class="local">
            "{clock.day_text(call.starts(), seat.offset)}, "
            <span>{clock.time_text(call.starts(), seat.offset)}</span>
          </span>
        </span>
      }
    }
  </data_table.Table>
}

view HourChoice(
  planned: PlannedDate,
  booking: Booking?,
  is_current: Bool,
  on.choose: Hour?,
  on.skip: Bool,
) {
  live day = clock.day_text(planned.date.start_of_day())
  live is_skipped = planned.fate is :skipped

  <div class="hour">
    if planned.fate is not :no_open_hour {
      <div class="row">
        if not @is_skipped and planned.open_hours.first() is some(best) {
          <select
            aria-label="Hour on {@day}"
            value={booking?.hour}
            on.change={on.choose(if is_current and value == best { none } else { value })}
          >
            if booking is none { <option value="">"Choose an hour"</option> }
            for place, hour in planned.open_hours key hour {
              <option value={hour}>
                "{clock.hour_text(hour)}, {if place == 0 { "suggested" } else { "ranked {ordinal(place + 1)}" }}"
              </option>
            }
          </select>
        }
        <button
          class="small"
          aria-label="{if @is_skipped { "Undo skipping" } else { "Skip" }} {@day}"
          on.click={on.skip(not @is_skipped)}
        >
          if @is_skipped { "Undo" } else { "Skip" }
        </button>
        if planned.fate is :chosen | :closed(_) {
          <button class="small" aria-label="Undo the choice for {@day}" on.click={on.choose(none)}>
            "Undo"
          </button>
        }
      </div>
    }
    <small class="why" class.danger={planned.fate is :closed(_)}>
      {reason_for(planned, booking)}
    </small>
  </div>
}

fn reason_for(planned: PlannedDate, booking: Booking?) -> Text {
  match (planned.fate, booking) {
    (:skipped, _) => "You skipped this date."
    (:closed(hour), _) => "You chose {clock.hour_text(hour)}, which is no longer open."
    (_, none) => "No hour is open, so this date is left out."
    (:chosen, some(call)) => "Your choice leaves the highest expected total at {call.highest()}, against {call.suggested_highest else panic("a chair is sent it")} for the suggested {clock.hour_text(call.suggested_hour)}."
    (_, some(call)) => "It leaves the highest expected total at {call.highest()}."
  }
}
