// Every open hour, with the fairest first.
import fields
import extra/data_table { column }
import ../../share/clock
import ../../share/hours { Hour }
import ../../share/meeting { Booking }
import ../../share/names { Namesakes }
import ../../src/planning { Plan }
import ./explanation { highest_names }

pub data RankRow { rank: Int, hour: Hour, highest: Int, carried_by: Text, total: Int, costs: Text }

pub RankRow is fields.Fields

pub view RankingTable(plan: Plan, namesakes: Namesakes, selected: Hour, on.select: Hour) {
  live rows = List.filled_by(plan.choices.size, place => row_for(plan, namesakes, place))
  live columns = [
    column("hour", "Hour"),
    column("rank", "Rank"),
    column("highest", "Highest tally"),
    column("carried_by", "Held by", sortable: false),
    column("total", "Points in all"),
    column("costs", "Who pays", sortable: false, cell_class: "wrap"),
  ]
  live table = data_table.table(@rows, row => "{row.hour}", @columns, default_sort: "rank")

  <data_table.Table table={@table} label="Ranking">
    view cell(row, field) {
      if field == "hour" {
        <button
          class="link row-link"
          aria-current={row.hour == selected}
          on.click={on.select(row.hour)}
        >
          "{clock.hour_text(row.hour)} UTC"
        </button>
      } else {
        "{@table.cell_text(row, field)}"
      }
    }
  </data_table.Table>
}

fn row_for(plan: Plan, namesakes: Namesakes, place: Size) -> RankRow {
  choice = plan.choices[place]
  RankRow {
    rank: place + 1,
    hour: choice.hour,
    highest: choice.highest(),
    carried_by: highest_names(plan, namesakes, choice),
    total: choice.total_points(),
    costs: costs_text(plan, namesakes, choice),
  }
}

fn costs_text(plan: Plan, namesakes: Namesakes, choice: Booking) -> Text {
  costs = plan.timelines.filter_map(timeline => {
    points = try choice.seat_of(timeline.id)?.points
    if points > 0 { "{namesakes.label(timeline.id, timeline.name)} +{points}" } else { none }
  })

  if costs.is_empty() { "Nobody" } else { costs.join(", ") }
}
