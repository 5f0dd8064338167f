// Where a chair plans a series of calls, and sees how the attendees would take turns.
import time
import ../../share/hours { Hour }
import ../../src/series { PreviewRequest }
import ../../src/team
import ../../src/turns { Changes, ChosenHour, DateCount, Weeks }
import ./attendee_picker { AttendeePicker }
import ./layout { Shell }
import ./series_card { SeriesCard }
import ./series_dates { SeriesDates }
import ./series_totals { SeriesTotals }
import ./who { ids_in, who_text }

// The choices are kept in the address, as a single call's are. Each of `chosen` is a date and an
// hour, as in 2027-03-09T14.
view SeriesScreen(
  edit first: time.Date? = none,
  edit gap: Weeks = 1,
  edit count: DateCount = 13,
  edit who: Text? = none,
  edit skipped: List<time.Date> = [],
  edit chosen: List<Text> = [],
) at "/plan/series" in Shell {
  live preview =
    await Server.series.preview(@first, @gap, @count, ids_in(@who), changes_in(@skipped, @chosen))
  live namesakes = await Server.team.namesakes()

  // The old preview stays on the screen until the one for this has come. The query can't be given
  // it, since Stet only lets an awaited query use the screen's parameters.
  live request = PreviewRequest {
    first: @first,
    gap: @gap,
    count: @count,
    ids: ids_in(@who),
    changes: changes_in(@skipped, @chosen),
  }

  live is_current = @preview.request == @request

  fn choose(date: time.Date, hour: Hour?) {
    @chosen.retain(text => chosen_hour_in(text)?.date != date)
    if hour is some(picked) { @chosen.push("{date}T{picked}") }
  }

  fn set_skipped(date: time.Date, is_skipped: Bool) {
    @skipped.retain(other => other != date)
    if is_skipped { @skipped.push(date) }
  }

  <title>"Plan a series"</title>
  <header>
    <hgroup>
      <h1>"Plan a series"</h1>
      <p>"The hour moves from date to date, so that the attendees take turns at the bad ones."</p>
    </hgroup>
  </header>
  <div class="controls">
    <label>
      "First date in UTC"
      <input
        type="date"
        value={some(@first else @preview.outline.first)}
        on.change={if value is not none { @first = value }}
      />
    </label>
    <label>
      "Gap"
      <select value={edit @gap}>
        for weeks in 1..=4 {
          <option value={weeks}>{weeks.with_noun("week", "weeks")}</option>
        }
      </select>
    </label>
    <label>
      "Dates"
      <select value={edit @count}>
        for number in 2..=26 { <option value={number}>"{number}"</option> }
      </select>
    </label>
    <AttendeePicker
      candidates={@preview.candidates}
      namesakes={@namesakes}
      ids={@request.ids}
      on.change={@who = who_text(value)}
    />
  </div>
  if @preview.attendees.size < 2 {
    <p class="empty">"Choose at least two attendees."</p>
  } else {
    <div class="columns">
      <SeriesCard preview={@preview} request={@request} is_current={@is_current}/>
      <section class="stack" id="totals">
        <h2>"Expected totals"</h2>
        <SeriesTotals preview={@preview} namesakes={@namesakes}/>
      </section>
    </div>
    <section class="stack" id="dates">
      <hgroup>
        <h2>"Date by date"</h2>
        <p>"Each attendee's points and local time. Changing a date ranks the later ones again."</p>
      </hgroup>
      <SeriesDates
        preview={@preview}
        namesakes={@namesakes}
        is_current={@is_current}
        on.choose={choose(value.0, value.1)}
        on.skip={set_skipped(value.0, value.1)}
      />
    </section>
  }
}

fn changes_in(skipped: [time.Date], chosen: [Text]) -> Changes {
  Changes { skipped, chosen: chosen.filter_map(text => chosen_hour_in(text)) }
}

fn chosen_hour_in(text: Str) -> ChosenHour? {
  (date, some(hour)) = text.cut('T') else return none
  ChosenHour { date: try time.Date.parse(date), hour: try Hour.of(try hour.to_int()) }
}
