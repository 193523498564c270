// The ranking in the forms that leave the page: a note for the next shift, and a spreadsheet.
import csv
import ./ranking { Report }
import ./timeline { Shift }
import ./wording { duration }

pub fn note(report: Report, shift: Shift) -> Text {
  var lines: List<Text> = [
    "Why the palletizer stopped",
    wording.shift_name(shift),
    "Stopped in all: {cost(report.downtime, report.cases)}",
    "",
  ]
  for i, rank in report.ranks {
    lines.push("{i + 1}. {rank.name} ({cost(rank.seconds, rank.cases)})")
  }

  lines.push("Unexplained: {cost(report.ledger.unexplained(), report.unexplained_cases)}")
  lines.push("Planned breaks: {duration(report.ledger.breaks)}")
  lines.join("\n")
}

fn cost(seconds: Int, cases: Int) -> Text {
  "{duration(seconds)}, {cases.with_noun("case", "cases")}"
}

// Its Seconds column adds up to all of the downtime.
pub fn spreadsheet(report: Report) -> Text {
  var sheet = csv.Writer.for_people(',')
  sheet.write_row(["Cause", "Seconds", "Cases", "Stoppages"])
  for rank in report.ranks {
    sheet.write_row([rank.name, "{rank.seconds}", "{rank.cases}", "{rank.stoppages}"])
  }

  sheet.write_row([
    "Unexplained",
    "{report.ledger.unexplained()}",
    "{report.unexplained_cases}",
    "",
  ])
  sheet.write_row(["Planned breaks", "{report.ledger.breaks}", "0", ""])
  "\u{feff}{sheet.take_text()}"  // Excel needs this mark to read UTF-8.
}
