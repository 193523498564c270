import ./helpers { Happening, Pause, night_line, scripted_shift, shift_of, tied_log }
import ./queue { Queue }

test "the report agrees with a count made second by second" (script: List<(Pause, Happening)>) {
  var now = 0, is_stopped = false, cases_a_second = 1, lost = 0, breaks = 0, cases = 0
  for (pause, happening) in script {
    for second in now..now + pause {
      if not is_stopped { continue }
      if 30 <= second < 90 {
        breaks += 1
      } else {
        lost += 1
        cases += cases_a_second
      }
    }

    now += pause
    if happening is :stop | :failed | :run { is_stopped = happening != :run }
    if happening == :faster { cases_a_second = 2 }
  }

  shift = scripted_shift(script)
  var answered = Queue.group(shift.seconds, night_line.hold)
  for review in reviews.review_all(answered, shift, night_line) {
    if review.proposal() is some(cause) { answered.answer(review.index, :caused_by(cause)) }
  }

  report = Report.of(reviews.review_all(answered, shift, night_line), night_line)
  expect (report.downtime, report.ledger.breaks, report.cases) == (lost + breaks, breaks, cases)
  expect report.ranks.sum(it => it.seconds) + report.ledger.unexplained() == lost
  expect report.ranks.sum(it => it.cases) + report.unexplained_cases == cases
}

test "the same words on two machines are two rows, and of equal times the costlier is first" {
  shift = shift_of([
    "06:00 PAL STOP", "06:02 PAL RUN", "06:05 PAL RATE 3600", "06:10 PAL STOP", "06:12 PAL RUN",
    "09:00 PAL STOP", "09:15 PAL RUN",
  ])
  var answered = Queue.group(shift.seconds, 60)
  for index, machine in ["PACK", "WRAP", "FILL"] {
    answered.answer(index, :caused_by(Cause { machine, what: "Jam" }))
  }

  // The filler was given a stoppage that's all in a break, so it has no row.
  report = Report.of(reviews.review_all(answered, shift, layout.example), layout.example)
  expect report.ranks.map(it => "{it.name}, {it.seconds}s, {it.cases}")
    == ["Stretch wrapper: Jam, 120s, 120", "Case packer: Jam, 120s, 60"]
}

test "of two rows that tie, the cause that she gave first comes first, even if that was in a break" {
  shift = shift_of([tied_log])
  var answered = Queue.group(shift.seconds, 60)
  for index, what in ["Cleaning", "Changeover", "Cleaning"] {
    answered.answer(index, :caused_by(Cause { machine: "", what }))
  }

  report = Report.of(reviews.review_all(answered, shift, layout.example), layout.example)
  expect report.ranks.map(it => it.name) == ["Cleaning", "Changeover"]
}
