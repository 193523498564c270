import ./helpers { kept_of, quiet_log, break_shift, night_shift }

test "a kept shift has each stoppage's time, its break and its exact cases" {
  kept = kept_of(break_shift)
  expect kept.losses.map(it => (it.lost, it.on_break, it.output))
    == [(600, 0, 300 * 3600), (180, 900, 90 * 3600)]
  expect (kept.downtime(), kept.length) == (28 * 60, 8 * 3600)
  expect json.decode_saved<Kept>(json.encode(kept)) == kept
}

fn quiet(date: Str, from: Str, to: Str) -> Kept { kept_of(quiet_log(from, to), date: date) }

test "a shift may overlap each kept one by 15 minutes, even over midnight, and the earliest in its way is named" {
  others = [kept_of(break_shift), kept_of(night_shift, date: "2026-12-28")]
  (date, from, to, clash) = each<(Str, Str, Str, (Int, Obstacle)?)>(
    ("2026-12-28", "06:00:00", "14:00:00", (0, :lies_within)),
    ("2026-12-28", "13:00:00", "21:00:00", (0, :long_overlap)),
    ("2026-12-28", "13:59:59", "22:00:00", none),
    ("2026-12-28", "13:45:00", "22:15:00", none),
    ("2026-12-28", "13:44:59", "22:00:00", (0, :long_overlap)),
    ("2026-12-28", "07:00:00", "08:00:00", (0, :lies_within)),
    ("2026-12-28", "05:00:00", "15:00:00", (0, :encloses)),
    ("2026-12-27", "22:00:00", "06:00:01", none),
    ("2026-12-27", "22:00:00", "06:15:01", (0, :long_overlap)),
    ("2026-12-28", "13:00:00", "23:00:00", (0, :long_overlap)),
    ("2026-12-28", "14:00:00", "22:00:01", none),
    ("2026-12-28", "13:58:00", "22:15:01", (1, :long_overlap)),
    ("2026-12-29", "05:00:00", "13:00:00", (1, :long_overlap)),
    ("2026-12-28", "14:00:00", "22:00:00", none),
    ("2026-12-29", "06:00:00", "14:00:00", none),
    ("2026-12-28", "13:59:00", "14:00:01", none),
  )
  expect quiet(date, from, to).clash(others.reversed())
    == clash.map(it => Clash { other: others[it.0], why: it.1 })
}

test "a log of one line can't be kept twice, or inside another shift, even at its very start or end" {
  brief = kept_of("{each("06:00", "07:00", "14:00")} PAL RUN", date: "2026-12-28")
  whole = kept_of(break_shift)
  expect brief.clash([whole]) == Clash { other: whole, why: :lies_within }
  expect whole.clash([brief]) == Clash { other: brief, why: :encloses }
  expect brief.clash([brief]) == Clash { other: brief, why: :lies_within }
  expect kept_of("14:00:01 PAL RUN", date: "2026-12-28").clash([whole, brief]) is none
}

// Two seconds at 1,800 cases an hour, a run, one at 3,600, and two in a break.
const patchy = """
  08:59:55 PAL STOP
  08:59:57 PAL RUN
  08:59:59 PAL RATE 3600
  08:59:59 PAL STOP
  09:00:02 PAL RUN
  """

fn seconds_of(shift: Kept) -> List<(Int, Bool, Int)> {
  shift.halts(shift.losses[0]).map(it => (Int(it.second), it.is_break, it.output))
}

test "a stoppage's seconds are stored with it, and an older shift's come from its log" {
  var shift = kept_of(patchy, date: "2027-01-04")
  expect shift.losses[0].spells.size == 3
  if each(false, true) { shift.log = "" } else { shift.losses[0].spells = [] }
  expect seconds_of(shift)
    == [(0, false, 1800), (1, false, 1800), (4, false, 3600), (5, true, 0), (6, true, 0)]
}

test "if an older shift's log no longer gives its figures, they're spread over its first seconds" {
  var shift = kept_of(patchy, date: "2027-01-04")
  shift.losses[0].spells = []
  shift.log = each("", patchy.replace("3600", "60"))
  expect seconds_of(shift)
    == [(0, false, 2400), (1, false, 2400), (2, false, 2400), (3, true, 0), (4, true, 0)]
}
