import ./helpers { kept_of }

// Two seconds at 1,800 cases an hour, a run, one at 3,600, and two in a break.
const patchy = """
  08:59:55 PAL STOP
  08:59:57 PAL RUN
  08:59:59 PAL RATE 3600
  08:59:59 PAL STOP
  09:00:02 PAL RUN
  """

fn first_seconds(shift: Kept) -> List<(Int, Bool, Int)> {
  seconds_of(shift, shift.losses[0]).map(it => (Int(it.second), it.is_break, it.output))
}

test "a stoppage's seconds are stored with it, and an older shift's come from its log" {
  var shift = kept_of(patchy, date: "2027-01-04")
  expect shift.losses[0].spells.size == 3
  if each(false, true) { shift.log = "" } else { shift.losses[0].spells = [] }
  expect first_seconds(shift)
    == [(0, false, 1800), (1, false, 1800), (4, false, 3600), (5, true, 0), (6, true, 0)]
}

test "if an older shift's log no longer gives its figures, they're spread over its first seconds" {
  var shift = kept_of(patchy, date: "2027-01-04")
  shift.losses[0].spells = []
  shift.log = each("", patchy.replace("3600", "60"))
  expect first_seconds(shift)
    == [(0, false, 2400), (1, false, 2400), (2, false, 2400), (3, true, 0), (4, true, 0)]
}

test "spells that don't come to a stoppage's figures give way to its log" {
  var shift = kept_of(patchy, date: "2027-01-04")
  intact = first_seconds(shift)
  shift.losses[0].spells[0].output = 1
  expect first_seconds(shift) == intact
}
