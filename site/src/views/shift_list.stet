// The kept shifts that History covers, newest first.
import fields
import extra/data_table
import ../rules/kept { Kept }
import ../rules/timeline { minute_at }
import ../rules/wording { duration }

data Row { id: Text, date: Text, hours: Text, downtime: Text }
Row is fields.Fields

fn Row.of(shift: Kept) -> Row {
  Row {
    id: shift.id,
    date: "{shift.date}",
    hours: "{minute_at(shift.begins())} to {minute_at(shift.ends())}",
    downtime: duration(shift.downtime()),
  }
}

// `shifts` has the oldest first.
pub view ShiftList(shifts: [Kept]) {
  live columns = [
    data_table.column("date", "Date", sortable: false),
    data_table.column("hours", "Times", sortable: false),
    data_table.column("downtime", "Downtime", sortable: false, numeric: true),
  ]

  live rows = shifts.map(it => Row.of(it)).reversed()
  live table = data_table.table(@rows, row => row.id, @columns, is_paged: false)

  <h2>"The shifts"</h2>
  <data_table.Table class="shifts" table={@table} label="Shifts">
    view cell(row, field) { <span class="about">{@table.cell_text(row, field)}</span> }
  </data_table.Table>
}
