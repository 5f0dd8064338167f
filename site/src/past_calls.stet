// The calls that are settled, with what each added to the user's tally.
import fields
import extra/data_table { column }
import ../../share/clock
import ../../src/meetings { Summary }

pub data PastRow {
  id: Text,
  title: Text,
  starts: Moment,
  offset: Int,
  turnout: Text,
  part: Text,
  points: Int,
}

pub PastRow is fields.Fields

pub view PastCalls(listed: [Summary]) {
  live rows = listed.map(row_for)
  live columns = [
    column("title", "Call", cell_class: "wrap"),
    column("starts", "When"),
    column("turnout", "Turnout", sortable: false),
    column("part", "You"),
    column("points", "Your points"),
  ]
  live table = data_table.table(@rows, row => row.id, @columns, default_sort: "-starts")

  if listed.size > 10 { <data_table.Search table={@table}/> }
  <data_table.Table
    table={@table}
    label="Held and canceled calls"
    empty="No calls have been held yet."
  >
    view cell(row, field) {
      match field {
        "title" => <a class="row-link" href="/calls/{row.id}">{row.title}</a>
        "starts" => "{clock.full_text(row.starts, row.offset)}"
        else => "{@table.cell_text(row, field)}"
      }
    }
  </data_table.Table>
  if listed.size > 10 { <data_table.Footer table={@table}/> }
}

fn row_for(call: Summary) -> PastRow {
  is_held = call.stage is :held
  PastRow {
    id: call.id,
    title: call.title,
    starts: call.starts,
    offset: call.my_offset,
    turnout: if is_held { "{call.came_count} of {call.booked_count} came" } else { "Canceled" },
    part: if call.i_came {
      "Came"
    } else if is_held and call.my_seat is not none {
      "Missed"
    } else {
      "–"
    },
    points: if call.i_came { call.my_seat?.points else 0 } else { 0 },
  }
}
