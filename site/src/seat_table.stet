// A call's attendees, with their local times and points as they were when it was booked.
import fields
import extra/data_table { column }
import ../../share/clock
import ../../share/hours { Offset, Points }
import ../../share/meeting { Meeting }
import ../../share/names { Namesakes }
import ../../src/team { Teammate }
import ./parts { Person, PointsSwatch, name_in }

pub data SeatRow { id: Text, name: Text, offset: Offset, points: Points, came: Bool }

pub SeatRow is fields.Fields

pub view SeatTable(call: Meeting, namesakes: Namesakes, roster: [Teammate]) {
  live rows = call.booking.seats.map(seat => SeatRow {
    id: seat.person_id,
    name: name_in(roster, seat.person_id),
    offset: seat.offset,
    points: seat.points,
    came: call.was_attended_by(seat.person_id),
  })

  live columns = [
    column("name", "Name", cell_class: "wrap"),
    column("offset", "Local time", width: 152, cell_class: "wrap"),
    column("points", "Points", width: 88),
    column("came", "Attendance", hidden: call.status is not :held(_), width: 144),
  ]
  live table = data_table.table(@rows, row => row.id, @columns, is_paged: false)

  <data_table.Table table={@table} label="Attendees" class="seats">
    view cell(row, field) {
      starts = call.booking.starts()
      match field {
        "name" => <Person name={row.name} email={namesakes.email_of(row.id)}/>
        "offset" => "{clock.short_text(starts, row.offset)}"
        "points" => <PointsSwatch points={row.points}/>
        else => <span class="status" class.success={row.came}>
          if row.came { "Came" } else { "Missed" }
        </span>
      }
    }
  </data_table.Table>
}
