import ./helpers { kept_of }
import ./stoppage { Answer, Cause }

fn sheet_rows(shift: Kept) -> List<Text> {
  stoppage_sheet([shift], Links()).lines()[1..].map(it => "{it}")
}

test "a stoppage that's wholly in a break is a planned break, whatever its answer" {
  var shift = kept_of("2027-01-04", "09:01 PAL STOP\n09:11 PAL RUN")
  shift.losses[0].stoppage.answer =
    each<Answer>(:waiting, :unknown, :caused_by(Cause { machine: "", what: "Cleaning" }))
  expect sheet_rows(shift) == ["2027-01-04,09:01:00,Planned break,0,600,0"]
}

test "a stoppage that begins at midnight is on the next day, even at the calendar's end" {
  (date, next) = each(("2026-12-31", "2027-01-01"), ("9999-12-31", "10000-01-01"))
  expect sheet_rows(kept_of(date, "23:00 PAL RUN\n00:00 PAL STOP\n00:00:03 PAL RUN"))
    == ["{next},00:00:00,Unexplained,3,0,2"]
}
