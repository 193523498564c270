import ./helpers { kept_of, shift_a, shift_b }

test "a kept shift has each stoppage's time, its break and its exact cases" {
  kept = kept_of("2026-12-28", shift_a)
  expect kept.losses.map(it => (it.lost, it.on_break, it.output))
    == [(600, 0, 300 * 3600), (180, 900, 90 * 3600)]
  expect (kept.downtime(), kept.length) == (28 * 60, 8 * 3600)
  expect json.decode_saved<Kept>(json.encode(kept)) == kept
}

test "a shift clashes with one that it overlaps, even over midnight, and not with one that it meets" {
  others = [kept_of("2026-12-28", shift_a), kept_of("2026-12-28", shift_b)]
  (date, from, to, clash) = each(
    ("2026-12-28", "06:00:00", "14:00:00", some(0)),
    ("2026-12-28", "13:00:00", "21:00:00", some(0)),
    ("2026-12-28", "13:59:59", "22:00:00", some(0)),
    ("2026-12-28", "07:00:00", "08:00:00", some(0)),
    ("2026-12-28", "05:00:00", "15:00:00", some(0)),
    ("2026-12-27", "22:00:00", "06:00:01", some(0)),
    ("2026-12-28", "13:00:00", "23:00:00", some(0)),
    ("2026-12-28", "14:00:00", "22:00:01", some(1)),
    ("2026-12-29", "05:00:00", "13:00:00", some(1)),
    ("2026-12-28", "14:00:00", "22:00:00", none),
    ("2026-12-29", "06:00:00", "14:00:00", none),
  )
  kept = kept_of(date, "{from} PAL RUN\n{to} PAL NOTE")
  expect kept.clash(others.reversed()) == clash.map(it => others[it])
}

test "a log of one line can't be kept twice, or inside another shift" {
  (inside, at_end) =
    (kept_of("2026-12-28", "07:00 PAL RUN"), kept_of("2026-12-28", "14:00 PAL RUN"))
  whole = kept_of("2026-12-28", shift_a)
  expect inside.clash([whole]) == whole and whole.clash([inside]) == inside
  expect at_end.clash([whole]) is none and at_end.clash([whole, at_end]) == at_end
}
