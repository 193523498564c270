// These follow a log from its text to the report.
import ./alarm_log { AlarmLog }
import ./helpers { shift_of }
import ./timeline { Shift }

table Happening | words: Str {
  stop          | "PAL STOP"
  run           | "PAL RUN"
  failed        | "PAL RESTART failed"
  fault         | "PAL ALARM Vacuum low"
  starved       | "PAL ALARM Starved"
  jam           | "CONV ALARM Jam"
  other         | "CONV STOP"
  faster        | "PAL RATE 7200"
}

type Pause = Int where 0 <= it <= 20

// The log begins at 23:59:30, so this break is from 30 to 90 seconds into it.
const night_line = Line {
  ..layout.example,
  hold: 10,
  cases_per_hour: 3600,
  breaks: [layout.break_at(0, 0, 1)],
}

// Each line ends with its own number, so that a suggestion can be traced to its line.
fn scripted_shift(script: [(Pause, Happening)]) -> Shift {
  var text = "23:59:30 PAL RUN", clock = 86_370
  for number, (pause, happening) in script {
    clock = (clock + pause) % 86_400
    time = [clock / 3600, clock / 60 % 60, clock % 60].map(it => it.zero_pad(2)).join(":")
    text.add("\n{time} {happening.words} #{number}")
  }

  Shift.replay(AlarmLog.read(text), night_line)
}

test "the report agrees with a count made second by second" (script: List<(Pause, Happening)>) {
  var now = 0, is_stopped = false, cases_a_second = 1, lost = 0, breaks = 0, cases = 0
  for (pause, happening) in script {
    for second in now..now + pause {
      if not is_stopped { continue }
      if 30 <= second < 90 {
        breaks += 1
      } else {
        lost += 1
        cases += cases_a_second
      }
    }

    now += pause
    if happening is :stop | :failed | :run { is_stopped = happening != :run }
    if happening == :faster { cases_a_second = 2 }
  }

  shift = scripted_shift(script)
  var answered = Queue.group(shift.seconds, night_line.hold)
  for review in reviews.review_all(answered, shift, night_line) {
    if review.proposal() is some(cause) { answered.answer(review.index, :caused_by(cause)) }
  }

  report = Report.of(answered, reviews.review_all(answered, shift, night_line), night_line)
  expect (report.downtime, report.ledger.breaks, report.cases) == (lost + breaks, breaks, cases)
  expect report.ranks.sum(it => it.seconds) + report.ledger.unexplained() == lost
  expect report.ranks.sum(it => it.cases) + report.unexplained_cases == cases
}

test "a suggested alarm is never logged after its stoppage's STOP or failure" (
  before: List<(Pause, Happening)>,
  after: List<(Pause, Happening)>,
) {
  halt = each(Happening.stop, Happening.failed)
  lead_up = before.filter(it => it.1 is not :stop | :failed)
  shift = scripted_shift(lead_up + [(0, halt)] + after.filter(it => it.1 != :run) + [(1, :run)])
  review = reviews.review_all(Queue.group(shift.seconds, 10), shift, night_line)[0]
  if review.suspect() is some(clue) {
    number = clue.alarm.text.cut('#').1?.to_int() else panic("each line has a number")
    expect number < lead_up.size
  }
}

// Only the last of these moves the clock, so many lines share a second.
const beats: List<(Pause, Happening)> = [
  (0, :stop), (0, :run), (0, :failed), (0, :fault), (1, :other),
]

test "in no order of four lines is a late alarm suggested, wherever the stoppage is split" {
  script: List<(Pause, Happening)> = [each(beats), each(beats), each(beats), each(beats), (1, :run)]
  shift = scripted_shift(script)
  var cut = Queue.group(shift.seconds, night_line.hold)
  for second in 0..shift.seconds.size {
    if cut.stoppages.find_where(it => it.can_split_at(second)) is some(at) { cut.split(at, second) }
  }

  for review in reviews.review_all(cut, shift, night_line) {
    cause = review.proposal() else continue
    number = cause.what.cut('#').1?.to_int() else panic("each line has a number")
    var now = 0
    for (pause, happening) in script[..number + 1] {
      now += pause
      if happening is :stop | :failed { expect now < review.stoppage.from }
    }

    expect now <= review.stoppage.from
  }
}

test "the same words on two machines are two rows, and of equal times the costlier is first" {
  shift = shift_of([
    "06:00 PAL STOP", "06:02 PAL RUN", "06:05 PAL RATE 3600", "06:10 PAL STOP", "06:12 PAL RUN",
    "09:00 PAL STOP", "09:15 PAL RUN",
  ])
  var answered = Queue.group(shift.seconds, 60)
  for index, machine in ["PACK", "WRAP", "FILL"] {
    answered.answer(index, :caused_by(Cause { machine, what: "Jam" }))
  }

  // The filler was given a stoppage that's all in a break, so it has no row.
  report = Report.of(answered, reviews.review_all(answered, shift, layout.example), layout.example)
  expect report.ranks.map(it => "{it.name}, {it.seconds}s, {it.cases}")
    == ["Stretch wrapper: Jam, 120s, 120", "Case packer: Jam, 120s, 60"]
}

type Failure = reported | start_then_stop | start_then_reported

test "each failed restart is counted once, wherever its stoppage is split" (
  tries: List<(Pause, Failure)>,
  cut_at: u8,
) {
  var script: List<(Pause, Happening)> = [(0, :stop), (1, :other)]
  for (pause, failure) in tries {
    script.append(match failure {
      :reported => [(pause, :failed)]
      :start_then_stop => [(pause, :run), (0, :stop)]
      :start_then_reported => [(pause, :run), (0, :failed)]
    })
  }

  endings: List<List<(Pause, Happening)>> = [[], [(0, :run)], [(0, :run), (5, :other)], [(5, :run)]]
  shift = scripted_shift(script + each(endings))
  var cut = Queue.group(shift.seconds, night_line.hold)
  is_split = cut.stoppages[0].can_split_at(cut_at)
  if is_split { cut.split(0, cut_at) }

  // A failure that's reported just after a start's STOP is the same try, unless they're split
  // apart.
  var now = 1, expected: Int = tries.size
  for i, (pause, failure) in tries {
    is_same_try = failure == :reported and pause <= 5 and tries.get(i - 1)?.1 == :start_then_stop
    if is_same_try and not (is_split and now < cut_at <= now + pause) { expected -= 1 }
    now += pause
  }

  expect reviews.review_all(cut, shift, night_line).sum(it => it.failed_restarts.size) == expected
}

type Signal = stop | run | failed
type Wait = Int where 0 <= it <= 7

// A start or a reported failure. `attempt` is the number of the line that its try began with.
data Sign { second: Int, attempt: Int, has_run: Bool }

// The slow model of which lines are of one try, which looks back from each failure.
fn signs_in(lines: [(Int, Signal)]) -> List<Sign> {
  is_start =
    List.filled_by(lines.size, at => at > 0 and lines[at].1 == :run and lines[at - 1].1 != :run)
  var signs = List<Sign>()
  for at, (second, signal) in lines {
    if is_start[at] {
      has_run = lines[at..].all(it => it.0 > second or it.1 == :run)
      signs.push(Sign { second, attempt: at, has_run })
    }

    if signal != :failed { continue }
    var attempt = at
    if is_start[..at].find_last_where(it => it) is some(start) {
      halts = lines[start..at].filter(it => it.1 != :run)
      if halts.is_empty() or (halts.all(it => it.1 == :stop) and second - halts[0].0 <= 5) {
        attempt = start
      }
    }

    signs.push(Sign { second, attempt, has_run: false })
  }

  signs
}

test "a stoppage counts each try that it has a start or a failure of, and counts it once" (
  script: List<(Wait, Signal)>,
  cuts: List<Pause>,
) {
  var lines = List<(Int, Signal)>(), happenings = List<(Pause, Happening)>()
  for (wait, signal) in script {
    lines.push(((lines.last()?.0 else 0) + wait, signal))
    happenings.push((wait, Happening.from_name(signal.name) else panic("each is a happening")))
  }

  shift = scripted_shift(happenings)
  var cut = Queue.group(shift.seconds, each(2, 10))
  for second in cuts {
    if cut.stoppages.find_where(it => it.can_split_at(second)) is some(at) { cut.split(at, second) }
  }

  signs = signs_in(lines)
  for stop in cut.stoppages {
    is_followed = cut.stoppages.any(it => it.from == stop.to)
    own = signs.filter(
      it => stop.covers(it.second) or (it.second == stop.to and not is_followed and not it.has_run)
    )
    expect shift.failed_restarts(stop).size == Set.of(own.map(it => it.attempt)).size
  }
}
