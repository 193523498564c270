import ./helpers { day, kept_of, shift_a, shift_b, shift_c }

test "at first History covers the seven days that end on the latest shift's date" {
  (a, c) = (kept_of("2026-12-28", shift_a), kept_of("2027-01-04", shift_c))
  expect last_week([]) is none
  expect last_week([a]) == (day("2026-12-22"), day("2026-12-28"))
  expect last_week([c, a]) == (day("2026-12-29"), day("2027-01-04"))
  expect last_week([kept_of("0000-01-03", shift_b)]) == (day("0000-01-01"), day("0000-01-03"))
}

test "both dates are included, and a shift over midnight counts on the day that it began" {
  all = [
    kept_of("2027-01-04", shift_c),
    kept_of("2026-12-28", shift_b),
    kept_of("2026-12-28", shift_a),
  ]
  (from, to, starts) = each(
    ("2026-12-28", "2027-01-04", "2026-12-28 6, 2026-12-28 22, 2027-01-04 6"),
    ("2026-12-28", "2026-12-28", "2026-12-28 6, 2026-12-28 22"),
    ("2026-12-29", "2027-01-03", ""),
  )
  period = Period.of(day(from), day(to)) else panic("they're in order")
  expect period.shifts(all).map(it => "{it.date} {it.start / 3600}").join(", ") == starts
  expect Period.of(day("2026-12-29"), day("2026-12-28")) is none
}
