import ./helpers { break_shift, kept_of }

test "a kept shift has each stoppage's time, its break and its exact cases" {
  kept = kept_of(break_shift)
  expect kept.losses.map(it => (it.lost, it.on_break, it.output))
    == [(600, 0, 300 * 3600), (180, 900, 90 * 3600)]
  expect (kept.downtime(), kept.length) == (28 * 60, 8 * 3600)
  expect json.decode_saved<Kept>(json.encode(kept)) == kept
}

// Two seconds at 1,800 cases an hour, a run, one at 3,600, and two in a break.
const patchy = """
  08:59:55 PAL STOP
  08:59:57 PAL RUN
  08:59:59 PAL RATE 3600
  08:59:59 PAL STOP
  09:00:02 PAL RUN
  """

fn seconds_of(shift: Kept) -> List<(Int, Bool, Int)> {
  shift.halts(shift.losses[0]).map(it => (Int(it.second), it.is_break, it.output))
}

test "a stoppage's seconds are stored with it, and an older shift's come from its log" {
  var shift = kept_of(patchy, date: "2027-01-04")
  expect shift.losses[0].spells.size == 3
  if each(false, true) { shift.log = "" } else { shift.losses[0].spells = [] }
  expect seconds_of(shift)
    == [(0, false, 1800), (1, false, 1800), (4, false, 3600), (5, true, 0), (6, true, 0)]
}

test "if an older shift's log no longer gives its figures, they're spread over its first seconds" {
  var shift = kept_of(patchy, date: "2027-01-04")
  shift.losses[0].spells = []
  shift.log = each("", patchy.replace("3600", "60"))
  expect seconds_of(shift)
    == [(0, false, 2400), (1, false, 2400), (2, false, 2400), (3, true, 0), (4, true, 0)]
}
