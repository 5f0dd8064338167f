// Each attendee's expected total, before a series and after it.
import fields
import extra/data_table { column }
import ../../share/names { Namesakes }
import ../../src/series { Preview }
import ./parts { Person }

pub data TotalRow { id: Text, name: Text, before: Int, after: Int }

pub TotalRow is fields.Fields

pub view SeriesTotals(preview: Preview, namesakes: Namesakes) {
  live rows = preview.attendees.map(it => {
    after = preview.bookings.last()?.seat_of(it.id)?.tally_after() else it.before
    TotalRow { id: it.id, name: it.name, before: it.before, after }
  })

  live columns = [
    column("name", "Name", cell_class: "wrap"),
    column("before", "Before", width: 96),
    column("after", "After", width: 80),
  ]
  live table = data_table.table(@rows, row => row.id, @columns, is_paged: false)

  <data_table.Table table={@table} label="Expected totals" cards={false}>
    view cell(row, field) {
      match field {
        "name" => <Person name={row.name} email={namesakes.email_of(row.id)}/>
        "before" => "{row.before}"
        else => <strong>"{row.after}"</strong>
      }
    }
  </data_table.Table>
}
