import ./helpers { kept_of }
import ./overlaps { find_clash }
import ./stoppage { Answer, Cause }

fn sheet_rows(shift: Kept) -> List<Text> {
  stoppage_sheet([shift], Links()).lines()[1..].map(it => "{it}")
}

test "a stoppage that's wholly in a break is a planned break, whatever its answer" {
  var shift = kept_of("09:01 PAL STOP\n09:11 PAL RUN", date: "2027-01-04")
  shift.losses[0].stoppage.answer =
    each<Answer>(:waiting, :unknown, :caused_by(Cause { machine: "", what: "Cleaning" }))
  expect sheet_rows(shift) == ["2027-01-04,09:01:00,Planned break,0,600,0"]
}

test "a stoppage that begins at midnight is on the next day, even at the calendar's end" {
  (date, next) = each(("2026-12-31", "2027-01-01"), ("9999-12-31", "10000-01-01"))
  expect sheet_rows(kept_of("23:00 PAL RUN\n00:00 PAL STOP\n00:00:03 PAL RUN", date: date))
    == ["{next},00:00:00,Unexplained,3,0,2"]
}

test "the oldest stoppage comes first, even where two shifts overlap" {
  shifts = [
    kept_of("07:00 PAL STOP\n07:01 PAL RUN\n14:02 PAL STOP\n14:04 PAL RUN", date: "2027-01-04"),
    kept_of("13:58 PAL STOP\n14:01 PAL RUN\n22:00 PAL NOTE", date: "2027-01-04"),
  ]
  expect find_clash(shifts[1], shifts[..1]) is none
  expect stoppage_sheet(shifts, Links()).lines()[1..] == [
    "2027-01-04,07:00:00,Unexplained,60,0,30",
    "2027-01-04,13:58:00,Unexplained,180,0,90",
    "2027-01-04,14:02:00,Unexplained,120,0,60",
  ]
}
