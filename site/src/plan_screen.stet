// Where a chair chooses a date and attendees, compares the hours, and books one.
import time
import ../../share/names { Namesakes }
import ../../src/planning { Plan, PlanRequest }
import ../../src/team
import ./attendee_picker { AttendeePicker }
import ./choice_card { ChoiceCard }
import ./day_map { DayMap }
import ./explanation
import ./layout { Shell }
import ./ranking_table { RankingTable }
import ./who { ids_in, who_text }

// The choices are kept in the address, so a chair can send someone a link to them.
view PlanScreen(
  edit date: time.Date? = none,
  edit who: Text? = none,
  edit hour: Int? = none,
) at "/plan" in Shell {
  live plan = await Server.planning.plan(@date, ids_in(@who))
  live namesakes = await Server.team.namesakes()

  // The old plan stays on the screen until the one for this has come. The query can't be given it,
  // since Stet only lets an awaited query use the screen's parameters.
  live request = PlanRequest { date: @date, ids: ids_in(@who) }
  live is_current = @plan.request == @request
  live choice = @plan.choices.first_where(it => it.hour == @hour) else @plan.choices.first()

  fn choose_attendees(ids: [Text]) {
    @who = who_text(ids)
    @hour = none
  }

  <title>"Plan a call"</title>
  <header>
    <hgroup>
      <h1>"Plan a call"</h1>
      <p>"The fairest hour is the one that leaves the highest tally as low as it can be."</p>
    </hgroup>
    <a class="button" href="/plan/series?first={@date else @plan.date}&who={@who else ""}">
      "Plan a series"
    </a>
  </header>
  <div class="controls">
    <label>
      "Date in UTC"
      <input
        type="date"
        value={some(@date else @plan.date)}
        on.change={if value is not none { (@date, @hour) = (value, none) }}
      />
    </label>
    <AttendeePicker
      candidates={@plan.candidates}
      namesakes={@namesakes}
      ids={@request.ids}
      on.change={choose_attendees(value)}
    />
  </div>
  if @choice is some(chosen) {
    <ChoiceCard
      plan={@plan}
      namesakes={@namesakes}
      choice={chosen}
      request={@request}
      is_current={@is_current}
      hour={edit @hour}
    />
  } else {
    <NoChoice
      plan={@plan}
      namesakes={@namesakes}
      is_current={@is_current}
      on.change={choose_attendees(value)}
    />
  }
  if @plan.timelines.size >= 2 {
    <section class="stack">
      <hgroup><h2>"The day for everyone"</h2><p>{explanation.hours_summary(@plan)}</p></hgroup>
      <DayMap
        plan={@plan}
        namesakes={@namesakes}
        selected={@choice?.hour}
        on.select={@hour = value}
      />
    </section>
  }
  if @choice is some(chosen) {
    <section class="stack">
      <h2>"Open hours, fairest first"</h2>
      <RankingTable
        plan={@plan}
        namesakes={@namesakes}
        selected={chosen.hour}
        on.select={
          @hour = value
          Window.focus("choice")
        }
      />
    </section>
  }
}

view NoChoice(plan: Plan, namesakes: Namesakes, is_current: Bool, on.change: List<Text>) {
  <div class="empty">
    if plan.timelines.size < 2 {
      <p>"Choose at least two attendees."</p>
    } else if plan.first_hour == 24 {
      <p>"No hours are left on that date. Choose a later one."</p>
    } else {
      <p>"No hour on that date is open to everyone."</p>
      for absent in plan.timelines if plan.timelines.size > 2 {
        count = explanation.hours_open_without(plan, absent)
        if count == 0 { continue }
        <button
          disabled={not is_current}
          on.click={on.change(plan.timelines.map(it => it.id).filter(id => id != absent.id))}
        >
          "Leave out {namesakes.label(absent.id, absent.name)} to open {count.with_noun("hour", "hours")}"
        </button>
      }
    }
  </div>
}
