// The ranking in the forms that leave the page: a note for the next shift, and a spreadsheet.
import csv
import ./history { key_of, row_names }
import ./kept { Kept }
import ./links as linking { Links }
import ./ranking { Report }
import ./repeats { count_once }
import ./reviews { whole_cases }
import ./timeline { clock_at }
import ./wording { duration }

// `covered` names the shift, or the days, that the report is on.
pub fn note(report: Report, covered: Str) -> Text {
  var lines: List<Text> = [
    "Why the palletizer stopped",
    covered,
    "Stopped in all: {time_and_cases(report.downtime, report.cases)}",
    "",
  ]
  for i, rank in report.ranks {
    lines.push("{i + 1}. {rank.name} ({time_and_cases(rank.seconds, rank.cases)})")
  }

  lines.push("Unexplained: {time_and_cases(report.ledger.unexplained(), report.unexplained_cases)}")
  lines.push("Planned breaks: {duration(report.ledger.breaks)}")
  lines.join("\n")
}

fn time_and_cases(seconds: Int, cases: Int) -> Text {
  "{duration(seconds)}, {cases.with_noun("case", "cases")}"
}

// Its Seconds column adds up to all of the downtime.
pub fn spreadsheet(report: Report) -> Text {
  var sheet = csv.Writer.for_people(',')
  sheet.write_row(["Cause", "Seconds", "Cases", "Stoppages"])
  for rank in report.ranks {
    sheet.write_row([rank.name, "{rank.seconds}", "{rank.cases}", "{rank.stoppages}"])
  }

  sheet.write_row([
    "Unexplained",
    "{report.ledger.unexplained()}",
    "{report.unexplained_cases}",
    "",
  ])
  sheet.write_row(["Planned breaks", "{report.ledger.breaks}", "0", ""])
  finish(edit sheet)
}

// A row for each stoppage that's counted, under the name that it's ranked by. `shifts` has the
// oldest first.
pub fn stoppage_sheet(shifts: [Kept], links: Links) -> Text {
  all = count_once(shifts)
  names = row_names(all, links)
  var sheet = csv.Writer.for_people(',')
  sheet.write_row(["Date", "Start", "Cause", "Seconds lost", "Break seconds", "Cases"])

  // Shifts may overlap, so a later shift's stoppage can come before an earlier one's.
  var rows = List<(Int, List<Text>)>()
  for counted in all {
    shift = counted.shift
    for cost in counted.costs {
      start = shift.start + cost.stoppage.from
      cause: Text = match key_of(cost, links) {
        some(key) => names.get(key) else panic("each row has a name")
        none => if cost.lost == 0 { "Planned break" } else { "Unexplained" }
      }

      cells: List<Text> = [
        // A Date ends with the year 9999, which a night shift can run past.
        shift.date.plus_days(start / 86_400).map(it => "{it}") else "10000-01-01",
        clock_at(start),
        cause,
        "{cost.lost}",
        "{cost.on_break}",
        "{whole_cases(cost.output)}",
      ]
      rows.push((shift.begins() + cost.stoppage.from, cells))
    }
  }

  rows.sort_by(it => it.0)
  for (_, cells) in rows { sheet.write_row(cells) }

  finish(edit sheet)
}

fn finish(edit sheet: csv.Writer) -> Text {
  "\u{feff}{sheet.take_text()}"  // Excel needs this mark to read UTF-8.
}
