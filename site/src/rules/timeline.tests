import ./helpers { drawn, shift_of }

test "only the palletizer's own STOP and RUN count, and a repeat changes nothing" {
  shift = shift_of([
    "06:00:00 PACK STOP", "06:00:02 PAL STOP", "06:00:03 PAL STOP", "06:00:04 PACK RUN",
    "06:00:05 PAL RUN", "06:00:07 PAL RUN",
  ])
  expect shift.seconds == drawn("..xxx..")
    and shift.restarts == [Restart { at: 5 }]
    and not shift.ends_stopped
}

test "a stop that the log never ends runs to its last line" {
  shift = shift_of(["06:00:00 PAL STOP", "06:00:03 PAL NOTE End of shift"])
  expect shift.seconds == drawn("xxx") and shift.ends_stopped
}

test "a break takes just the stopped seconds that are inside it" {
  expect shift_of(["08:59:58 PAL STOP", "09:00:02 PAL RUN", "09:00:04 PAL NOTE"]).seconds
    == drawn("xxbb..")
  expect shift_of(["09:14:58 PAL STOP", "09:15:01 PAL RUN"]).seconds == drawn("bbx")
}

test "breaks may overlap, and may run over midnight" {
  line = Line { ..layout.example, breaks: [layout.break_at(23, 59, 2), layout.break_at(0, 0, 1)] }
  shift = Shift.replay(AlarmLog.read("2027-01-08 23:58:00 PAL STOP\n00:03:00 PAL RUN"), line)
  expect shift.seconds == drawn("x".repeat(60) + "b".repeat(120) + "x".repeat(120))
  expect shift.clock(125) == "00:00:05" and shift.date == time.Date.of(2027, 1, 8)
}

test "a CLEAR ends the alarm with its machine and text, or with no text all of that machine's" {
  shift = shift_of([
    "06:00:00 PAL RUN",
    "06:00:01 PACK ALARM Jam",
    "06:00:02 PACK ALARM Door",
    "06:00:03 FILL ALARM Jam",
    "06:00:04 PACK CLEAR JAM",
    "06:00:05 PACK CLEAR",
  ])
  expect shift.alarms.map(alarm => alarm.cleared else 0) == [4, 5, 0]
}

test "every restart but the one that ends a stoppage has failed" {
  shift = shift_of([
    "06:00:00 PAL STOP", "06:00:02 PAL RESTART failed", "06:00:04 PAL RUN", "06:00:04 PAL STOP",
    "06:00:06 PAL RUN", "06:00:07 PAL STOP", "06:00:09 PAL RUN",
  ])
  expect shift.failed_restarts(Stoppage { from: 0, to: 9 }) == [2, 4, 6]
}

test "a start and its failure count once, however the stoppages are cut" {
  shift = shift_of([
    "06:00:00 PAL STOP", "06:00:02 PAL RESTART", "06:00:03 PAL RUNNING", "06:00:04 PAL RUN failed",
    "06:00:04 PAL STOP", "06:00:06 PAL RESTART failed", "06:00:09 PAL RUN",
  ])
  expect shift.failed_restarts(Stoppage { from: 0, to: 9 }) == [2, 6]
  expect shift.failed_restarts(Stoppage { from: 0, to: 2 }) == []
  expect shift.failed_restarts(Stoppage { from: 4, to: 9 }) == [4, 6]
}

// The failed restarts of one stoppage, in which a start at 06:00:02 is followed by these lines.
fn tries_with(lines: Str) -> List<Size> {
  shift = shift_of(["06:00:00 PAL STOP", "06:00:02 PAL RESTART", lines, "06:00:30 PAL RUN"])
  shift.failed_restarts(Stoppage { from: 0, to: 30 })
}

test tries_with {
  "06:00:04.200 PAL STOP\n06:00:09.200 PAL RUN failed"            => [2]
  "06:00:04.200 PAL STOP\n06:00:09.201 PAL RUN failed"            => [2, 9]
  "06:00:04 PAL STOP\n06:00:08 PAL STOP\n06:00:10 PAL RUN failed" => [2, 10]
  "06:00:04 PAL STOP\n06:00:05 PACK RUN\n06:00:06 PAL RUN failed" => [2]
  "06:00:04 PAL STOP\n06:00:05 PAL RUN\n06:00:06 PAL RUN failed"  => [2, 5]
}

test "a failure just after the STOP of a long run is counted, even as its stoppage ends" {
  shift = shift_of([
    "06:00:00 PAL STOP",
    "06:01:00 PAL RUN",
    "06:05:00 PAL STOP",
    "06:05:03 PAL RESTART failed",
    each("", "06:05:03 PAL RUN\n06:09:00 PAL NOTE"),
  ])
  expect shift.failed_restarts(Stoppage { from: 0, to: 60 }) == []
  expect shift.failed_restarts(Stoppage { from: 300, to: 303 }) == [303]
}

test "only the palletizer's own failure stops it" {
  shift = shift_of(["06:00:00 PACK START failed", "06:00:02 PAL START failed", "06:00:03 PAL RUN"])
  expect shift.seconds == drawn("..x")
  expect shift.failed_restarts(Stoppage { from: 2, to: 3 }) == [2]
}

test "a log that can't be a shift of this line is refused" {
  expect shift_of(["hello"]) fails Unusable.empty
  expect shift_of(["06:00:00 ROBOT STOP"]) fails Unusable.no_palletizer
  expect shift_of([
    "2027-01-08 06:00:00 PAL STOP",
    "9999-01-08 06:00:01 PAL RUN",
  ]) fails Unusable.over_a_day
}

test "a shift that begins before the calendar does has no date" {
  expect shift_of(["23:59:59 PAL STOP", "0000-01-01 00:00:01 PAL RUN"]).date is none
}
