import ./helpers { Happening, Pause, drawn, night_line, scripted_shift, shift_of }
import ./queue { Queue }
import ./reviews { review_all }

test "only the palletizer's own STOP and RUN count, and a repeat changes nothing" {
  shift = shift_of([
    "06:00:00 PACK STOP", "06:00:02 PAL STOP", "06:00:03 PAL STOP", "06:00:04 PACK RUN",
    "06:00:05 PAL RUN", "06:00:07 PAL RUN",
  ])
  expect shift.seconds == drawn("..xxx..")
    and shift.restarts == [Restart { at: 5 }]
    and not shift.ends_stopped
}

test "a stop that the log never ends runs to its last line" {
  shift = shift_of(["06:00:00 PAL STOP", "06:00:03 PAL NOTE End of shift"])
  expect shift.seconds == drawn("xxx") and shift.ends_stopped
}

test "a break takes just the stopped seconds that are inside it" {
  expect shift_of(["08:59:58 PAL STOP", "09:00:02 PAL RUN", "09:00:04 PAL NOTE"]).seconds
    == drawn("xxbb..")
  expect shift_of(["09:14:58 PAL STOP", "09:15:01 PAL RUN"]).seconds == drawn("bbx")
}

test "breaks may overlap, and may run over midnight" {
  line = Line { ..layout.example, breaks: [layout.break_at(23, 59, 2), layout.break_at(0, 0, 1)] }
  shift = Shift.replay(AlarmLog.read("2027-01-08 23:58:00 PAL STOP\n00:03:00 PAL RUN"), line)
  expect shift.seconds == drawn("x".repeat(60) + "b".repeat(120) + "x".repeat(120))
  expect shift.clock(125) == "00:00:05" and shift.date == time.Date.of(2027, 1, 8)
}

test "a CLEAR ends the alarm with its machine and text, or with no text all of that machine's" {
  shift = shift_of([
    "06:00:00 PAL RUN",
    "06:00:01 PACK ALARM Jam",
    "06:00:02 PACK ALARM Door",
    "06:00:03 FILL ALARM Jam",
    "06:00:04 PACK CLEAR JAM",
    "06:00:05 PACK CLEAR",
  ])
  expect shift.alarms.map(alarm => alarm.cleared else 0) == [4, 5, 0]
}

test "every restart but the one that ends a stoppage has failed" {
  shift = shift_of([
    "06:00:00 PAL STOP", "06:00:02 PAL RESTART failed", "06:00:04 PAL RUN", "06:00:04 PAL STOP",
    "06:00:06 PAL RUN", "06:00:07 PAL STOP", "06:00:09 PAL RUN",
  ])
  expect shift.failed_restarts(Stoppage { from: 0, to: 9 }) == [2, 4, 6]
}

test "a start and its failure count once, however the stoppages are cut" {
  shift = shift_of([
    "06:00:00 PAL STOP", "06:00:02 PAL RESTART", "06:00:03 PAL RUNNING", "06:00:04 PAL RUN failed",
    "06:00:04 PAL STOP", "06:00:06 PAL RESTART failed", "06:00:09 PAL RUN",
  ])
  expect shift.failed_restarts(Stoppage { from: 0, to: 9 }) == [2, 6]
  expect shift.failed_restarts(Stoppage { from: 0, to: 2 }) == []
  expect shift.failed_restarts(Stoppage { from: 4, to: 9 }) == [4, 6]
}

// The failed restarts of one stoppage, in which a start at 06:00:02 is followed by these lines.
fn tries_with(lines: Str) -> List<Size> {
  shift = shift_of(["06:00:00 PAL STOP", "06:00:02 PAL RESTART", lines, "06:00:30 PAL RUN"])
  shift.failed_restarts(Stoppage { from: 0, to: 30 })
}

test tries_with {
  "06:00:04.200 PAL STOP\n06:00:09.200 PAL RUN failed"            => [2]
  "06:00:04.200 PAL STOP\n06:00:09.201 PAL RUN failed"            => [2, 9]
  "06:00:04 PAL STOP\n06:00:08 PAL STOP\n06:00:10 PAL RUN failed" => [2, 10]
  "06:00:04 PAL STOP\n06:00:05 PACK RUN\n06:00:06 PAL RUN failed" => [2]
  "06:00:04 PAL STOP\n06:00:05 PAL RUN\n06:00:06 PAL RUN failed"  => [2, 5]
}

test "a failure just after the STOP of a long run is counted, even as its stoppage ends" {
  shift = shift_of([
    "06:00:00 PAL STOP",
    "06:01:00 PAL RUN",
    "06:05:00 PAL STOP",
    "06:05:03 PAL RESTART failed",
    each("", "06:05:03 PAL RUN\n06:09:00 PAL NOTE"),
  ])
  expect shift.failed_restarts(Stoppage { from: 0, to: 60 }) == []
  expect shift.failed_restarts(Stoppage { from: 300, to: 303 }) == [303]
}

test "only the palletizer's own failure stops it" {
  shift = shift_of(["06:00:00 PACK START failed", "06:00:02 PAL START failed", "06:00:03 PAL RUN"])
  expect shift.seconds == drawn("..x")
  expect shift.failed_restarts(Stoppage { from: 2, to: 3 }) == [2]
}

type Failure = reported | start_then_stop | start_then_reported

test "each failed restart is counted once, wherever its stoppage is split" (
  tries: List<(Pause, Failure)>,
  cut_at: u8,
) {
  var script: List<(Pause, Happening)> = [(0, :stop), (1, :other)]
  for (pause, failure) in tries {
    script.append(match failure {
      :reported => [(pause, :failed)]
      :start_then_stop => [(pause, :run), (0, :stop)]
      :start_then_reported => [(pause, :run), (0, :failed)]
    })
  }

  endings: List<List<(Pause, Happening)>> = [[], [(0, :run)], [(0, :run), (5, :other)], [(5, :run)]]
  shift = scripted_shift(script + each(endings))
  var cut = Queue.group(shift.seconds, night_line.hold)
  is_split = cut.stoppages[0].can_split_at(cut_at)
  if is_split { cut.split(0, cut_at) }

  // A failure that's reported just after a start's STOP is the same try, unless they're split
  // apart.
  var now = 1, expected: Int = tries.size
  for i, (pause, failure) in tries {
    is_same_try = failure == :reported and pause <= 5 and tries.get(i - 1)?.1 == :start_then_stop
    if is_same_try and not (is_split and now < cut_at <= now + pause) { expected -= 1 }
    now += pause
  }

  expect review_all(cut, shift, night_line).sum(it => it.failed_restarts.size) == expected
}

type Signal = stop | run | failed
type Wait = Int where 0 <= it <= 7

// A start or a reported failure. `attempt` is the number of the line that its try began with.
data Sign { second: Int, attempt: Int, has_run: Bool }

// The slow model of which lines are of one try, which looks back from each failure.
fn signs_in(lines: [(Int, Signal)]) -> List<Sign> {
  is_start =
    List.filled_by(lines.size, at => at > 0 and lines[at].1 == :run and lines[at - 1].1 != :run)
  var signs = List<Sign>()
  for at, (second, signal) in lines {
    if is_start[at] {
      has_run = lines[at..].all(it => it.0 > second or it.1 == :run)
      signs.push(Sign { second, attempt: at, has_run })
    }

    if signal != :failed { continue }
    var attempt = at
    if is_start[..at].find_last_where(it => it) is some(start) {
      halts = lines[start..at].filter(it => it.1 != :run)
      if halts.is_empty() or (halts.all(it => it.1 == :stop) and second - halts[0].0 <= 5) {
        attempt = start
      }
    }

    signs.push(Sign { second, attempt, has_run: false })
  }

  signs
}

test "a stoppage counts each try that it has a start or a failure of, and counts it once" (
  script: List<(Wait, Signal)>,
  cuts: List<Pause>,
) {
  var lines = List<(Int, Signal)>(), happenings = List<(Pause, Happening)>()
  for (wait, signal) in script {
    lines.push(((lines.last()?.0 else 0) + wait, signal))
    happenings.push((wait, Happening.from_name(signal.name) else panic("each is a happening")))
  }

  shift = scripted_shift(happenings)
  var cut = Queue.group(shift.seconds, each(2, 10))
  for second in cuts {
    if cut.stoppages.find_where(it => it.can_split_at(second)) is some(at) { cut.split(at, second) }
  }

  signs = signs_in(lines)
  for stop in cut.stoppages {
    is_followed = cut.stoppages.any(it => it.from == stop.to)
    own = signs.filter(
      it => stop.covers(it.second) or (it.second == stop.to and not is_followed and not it.has_run)
    )
    expect shift.failed_restarts(stop).size == Set.of(own.map(it => it.attempt)).size
  }
}

test "a log that can't be a shift of this line is refused" {
  expect shift_of(["hello"]) fails Unusable.empty
  expect shift_of(["06:00:00 ROBOT STOP"]) fails Unusable.no_palletizer
  expect shift_of([
    "2027-01-08 06:00:00 PAL STOP",
    "9999-01-08 06:00:01 PAL RUN",
  ]) fails Unusable.over_a_day
}

test "a shift that begins before the calendar does has no date" {
  expect shift_of(["23:59:59 PAL STOP", "0000-01-01 00:00:01 PAL RUN"]).date is none
}
