// The kept shifts that History covers, newest first.
import fields
import extra/data_table
import widgets/dialog
import ../rules/kept { Kept }
import ../rules/timeline { minute_at }
import ../rules/wording { duration }
import ../state/moves
import ../state/questions
import ../state/session

data Row { id: Text, date: Text, hours: Text, downtime: Text }
Row is fields.Fields

fn Row.of(shift: Kept) -> Row {
  Row {
    id: shift.id,
    date: "{shift.date}",
    hours: "{minute_at(shift.begins())} to {minute_at(shift.ends())}",
    downtime: duration(shift.downtime()),
  }
}

fn Row.name(self) -> Text { "{@date}, {@hours}" }

// `shifts` has the oldest first.
pub view ShiftList(shifts: [Kept]) {
  live columns = [
    data_table.column("date", "Date", sortable: false),
    data_table.column("hours", "Times", sortable: false),
    data_table.column("downtime", "Downtime", sortable: false, numeric: true),
    data_table.actions_column("Correct", width: 200),
  ]

  live rows = shifts.map(it => Row.of(it)).reversed()
  live table = data_table.table(@rows, row => row.id, @columns, is_paged: false)

  <h2>"The shifts"</h2>
  <data_table.Table class="shifts" table={@table} label="Shifts">
    view cell(row, field) {
      if field == "actions" {
        <div class="row screen-only">
          if not session.has_shift {
            <button class="small" aria-label="Reopen {row.name()}" on.click={reopen(row)}>
              "Reopen"
            </button>
          }
          <button class="small ghost" aria-label="Remove {row.name()}" on.click={remove(row)}>
            "Remove"
          </button>
        </div>
      } else {
        <span class="about">{@table.cell_text(row, field)}</span>
      }
    }
  </data_table.Table>
  if session.has_shift {
    <small class="muted screen-only">
      "To reopen a shift, first keep or clear the one that’s open."
    </small>
  }
}

action reopen(row: Row) {
  skip if running

  if await questions.may_clear_answers() { moves.make(:reopen(row.id)) }
}

action remove(row: Row) {
  skip if running

  detail = "The shift of {row.name()} will be dropped from History, with its log and your answers."
  if await dialog.confirm("Remove this shift?", detail, accept: "Remove it", is_destructive: true) {
    moves.make(:remove(row.id))
  }
}
