import ./helpers { Happening, Pause, night_line, scripted_shift, shift_of }
import ./sample

fn reviews_of(lines: [Str]) -> List<Review> {
  shift = shift_of(lines)
  review_all(Queue.group(shift.seconds, 60), shift, layout.example)
}

test "each stoppage of the sample gets the cause that it was written with" {
  expect reviews_of([sample.log]).map(review => review.proposal()?.what else "") == [
    "Cap chute jam", "Carton magazine jam", "Film break", "Film break", "Gripper vacuum low",
    "Break ran long", "Carton magazine jam", "", "", "Label web break", "Carton magazine jam",
    "Film break",
  ]
}

test "cases are lost at the rate of the moment, and not in a break or a failed restart's run" {
  reviews = reviews_of([
    "08:58:00 PAL STOP", "08:58:30 PAL RUN", "08:59:00 PAL STOP", "09:10:00 PAL RATE 7200",
    "09:10:00 FILL RATE 5", "09:16:00 PAL RUN",
  ])

  // That's 90 seconds at 1,800 an hour, and 60 at 7,200.
  expect reviews.map(it => (it.lost, it.on_break, whole_cases(it.output))) == [(150, 900, 45 + 120)]
}

test "a fault just before a break is still the suggestion" {
  reviews = reviews_of(["08:59:00 PAL ALARM Vacuum low", "08:59:00 PAL STOP", "09:15:00 PAL RUN"])
  expect reviews[0].proposal()?.what == "Vacuum low"
}

test "a break doesn't take the place of the palletizer's own alarm, even if it was waiting" {
  reviews = reviews_of([
    "08:58:50 PAL ALARM Vacuum low",
    "08:58:58 PAL ALARM Starved",
    "08:59:00 PAL STOP",
    "09:15:00 PAL RUN",
  ])
  expect reviews[0].proposal()?.what == "Vacuum low"
}

test "a stoppage that's all inside a break needs no answer" {
  expect reviews_of(["09:00:00 PAL STOP", "09:15:00 PAL RUN"])[0].status() == :planned
  expect reviews_of(["09:00:00 PAL STOP", "09:15:01 PAL RUN"])[0].status() == :waiting
}

// Each stoppage's seconds lost, cases lost and failed restarts.
fn figures(all: [Review]) -> List<(Int, Int, Int)> {
  all.map(it => (Int(it.lost), whole_cases(it.output), Int(it.failed_restarts.size)))
}

// The palletizer stops at 06:10:00 and runs at 06:30:00, with these lines between.
fn reviews_with(lines: [Str]) -> List<Review> {
  reviews_of(["06:00:00 PAL RUN", "06:10:00 PAL STOP", lines.join("\n"), "06:30:00 PAL RUN"])
}

test "a restart has failed wherever its text says so" {
  words = each("RESTART attempt failed", "RESTART - failed", "RESTART (failed)", "START FAIL")
  expect figures(reviews_with(["06:12:00 PAL {words}"])) == [(1200, 600, 1)]
}

test "a longer word that begins with fail leaves a run a run" {
  words = each("RUN failsafe reset", "RUN after power failure")
  expect figures(reviews_with(["06:12:00 PAL {words}"])) == [(120, 60, 0)]
}

test "a failure after a full minute's run is a new stoppage, and later alarms are too late" {
  reviews = reviews_with([
    "06:12:00 PAL RESTART",
    "06:13:00 PAL RESTART failed",
    "06:13:00 PAL ALARM Cycle timeout",
  ])
  expect reviews.map(it => it.stoppage.from) == [600, 780]
  expect figures(reviews) == [(120, 60, 0), (1020, 510, 1)]
  expect reviews.all(it => it.proposal() is none)
}

test "a restart in the STOP's own second doesn't let a later alarm be suggested" {
  halt = each("STOP", "START failed")
  again = each("RESTART failed", "STOP")
  reviews = reviews_of([
    "06:00 PAL RUN", "06:10 PAL {halt}", "06:10 PAL RESTART", "06:10 PAL ALARM Guard door open",
    "06:10 PAL {again}", "06:15 PAL RUN",
  ])
  expect reviews.map(it => it.proposal()) == [none]
  expect reviews[0].diagnosis.clues.map(it => it.standing) == [:after_stop]
}

test "a part that's split off at a STOP or a failure is explained only by an alarm ahead of that" {
  halt = "06:12:00 PAL {each("STOP", "RESTART failed")}"
  door = "06:12:00 PAL ALARM Guard door open"
  (lines, expected) = each(("{door}\n{halt}", "Guard door open"), ("{halt}\n{door}", ""))
  shift = shift_of(["06:10:00 PAL STOP", lines, "06:15:00 PAL RUN"])
  var queue = Queue.group(shift.seconds, 60)
  queue.split(0, 120)
  expect (Review.of(queue, 1, shift, layout.example).proposal()?.what else "") == expected
}

test "a suggested alarm is never logged after its stoppage's STOP or failure" (
  before: List<(Pause, Happening)>,
  after: List<(Pause, Happening)>,
) {
  halt = each(Happening.stop, Happening.failed)
  lead_up = before.filter(it => it.1 is not :stop | :failed)
  shift = scripted_shift(lead_up + [(0, halt)] + after.filter(it => it.1 != :run) + [(1, :run)])
  review = review_all(Queue.group(shift.seconds, 10), shift, night_line)[0]
  if review.suspect() is some(clue) {
    number = clue.alarm.text.cut('#').1?.to_int() else panic("each line has a number")
    expect number < lead_up.size
  }
}

// Only the last of these moves the clock, so many lines share a second.
const beats: List<(Pause, Happening)> = [
  (0, :stop), (0, :run), (0, :failed), (0, :fault), (1, :other),
]

test "in no order of four lines is a late alarm suggested, wherever the stoppage is split" {
  script: List<(Pause, Happening)> = [each(beats), each(beats), each(beats), each(beats), (1, :run)]
  shift = scripted_shift(script)
  var cut = Queue.group(shift.seconds, night_line.hold)
  for second in 0..shift.seconds.size {
    if cut.stoppages.find_where(it => it.can_split_at(second)) is some(at) { cut.split(at, second) }
  }

  for review in review_all(cut, shift, night_line) {
    cause = review.proposal() else continue
    number = cause.what.cut('#').1?.to_int() else panic("each line has a number")
    var now = 0
    for (pause, happening) in script[..number + 1] {
      now += pause
      if happening is :stop | :failed { expect now < review.stoppage.from }
    }

    expect now <= review.stoppage.from
  }
}

test "a break ran long only if it's more than half of the stoppage" {
  expect reviews_of(["09:00:00 PAL STOP", "09:29:59 PAL RUN"])[0].proposal() == long_break
  expect reviews_of(["09:00:00 PAL STOP", "09:30:00 PAL RUN"])[0].proposal() is none
}

test "a break isn't blamed for time that was mostly lost before it began" {
  run = "{each("09:12:00", "09:15:00", "09:16:00")} PAL RUN"
  (alarm, expected) = each(("", ""), ("08:49:55 AIR ALARM Pressure low", "Pressure low"))
  expect (reviews_of([alarm, "08:50:00 PAL STOP", run])[0].proposal()?.what else "") == expected
}

test "a break that began a little early can still have run long" {
  expect reviews_of(["08:59:00 PAL STOP", "09:16:01 PAL RUN"])[0].proposal() == long_break
  expect reviews_of(["08:59:00 PAL STOP", "09:16:00 PAL RUN"])[0].proposal() is none
}

test "a restart that fails as its stoppage ends is counted" {
  rest = each("06:15 PAL RUN\n07:00 PAL NOTE", "06:15 PAL RUN", "")
  expect figures(reviews_of(["06:10 PAL STOP", "06:15 PAL RESTART failed", rest]))
    == [(300, 150, 1)]
}
