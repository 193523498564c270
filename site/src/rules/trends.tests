import ./helpers { kept_of }
import ./timeline { clock_at }

// A shift of `length` seconds, in which a jam costs `lost` of them.
fn jammed(lost: Int, length: Int) -> Span {
  log = "00:00 PAL ALARM Jam\n00:00 PAL STOP\n{clock_at(lost)} PAL RUN\n{clock_at(length)} PAL NOTE"
  Span.of([kept_of(log, date: "2027-01-04")], Links())
}

test "the time per logged hour is to the nearest second, and a half goes up" {
  two_hours = jammed(1, 7200)
  expect [0, 1, 2, 3].map(it => two_hours.per_hour(it)) == [0, 1, 1, 2]
  expect jammed(1, 7201).per_hour(1) == 0 and jammed(1, 1).per_hour(1) == 3600
}

test "a trend goes by the two figures as they're shown, and a cause is new only if it cost nothing" {
  (now, before, trend) = each<(Span, Span, Trend?)>(
    (jammed(60, 3600), jammed(100, 7200), :worse),
    (jammed(100, 7200), jammed(60, 3600), :better),
    (jammed(119, 7200), jammed(120, 7200), :same),
    (jammed(1, 28_800), jammed(2, 28_800), :same),
    (jammed(60, 3600), jammed(1, 28_800), :worse),
    (jammed(1, 28_800), jammed(0, 3600), :new),
    (jammed(60, 3600), jammed(0, 0), none),
    (jammed(60, 3600), Span.of([], Links()), none),
  )
  expect now.trend(now.report.ranks[0], before) == trend
  expect now.gone(before) == []
}

test "a cause that cost time only in the days before is gone" {
  expect jammed(0, 3600).gone(jammed(5, 3600)).map(it => it.name) == ["Palletizer: Jam"]
}
