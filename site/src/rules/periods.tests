import ./helpers { day, kept_of, break_shift, night_shift, vacuum_shift }

test "at first History covers the seven days that end on the latest shift's date" {
  (earlier, later) = (kept_of(break_shift), kept_of(vacuum_shift))
  expect last_week([]) is none
  expect last_week([earlier]) == (day("2026-12-22"), day("2026-12-28"))
  expect last_week([later, earlier]) == (day("2026-12-29"), day("2027-01-04"))
  expect last_week([kept_of(night_shift, date: "0000-01-03")])
    == (day("0000-01-01"), day("0000-01-03"))
}

test "both dates are included, and a shift over midnight counts on the day that it began" {
  all = [kept_of(vacuum_shift), kept_of(night_shift, date: "2026-12-28"), kept_of(break_shift)]
  (from, to, starts) = each(
    ("2026-12-28", "2027-01-04", "2026-12-28 6, 2026-12-28 22, 2027-01-04 6"),
    ("2026-12-28", "2026-12-28", "2026-12-28 6, 2026-12-28 22"),
    ("2026-12-29", "2027-01-03", ""),
  )
  period = Period.of(day(from), day(to)) else panic("they're in order")
  expect period.shifts(all).map(it => "{it.date} {it.start / 3600}").join(", ") == starts
  expect Period.of(day("2026-12-29"), day("2026-12-28")) is none
}
