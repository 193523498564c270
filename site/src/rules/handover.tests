import ./alarm_log { AlarmLog }
import ./helpers { day, kept_of }
import ./layout { Line }
import ./queue { Queue }
import ./reviews { review_all }
import ./stoppage { Answer, Cause }
import ./timeline { Shift }

fn sheet_rows(shift: Kept) -> List<Text> {
  stoppage_sheet([shift], Links()).lines()[1..].map(it => "{it}")
}

test "a stoppage that's wholly in a break is a planned break, whatever its answer" {
  var shift = kept_of("09:01 PAL STOP\n09:11 PAL RUN", date: "2027-01-04")
  shift.losses[0].stoppage.answer =
    each<Answer>(:waiting, :unknown, :caused_by(Cause { machine: "", what: "Cleaning" }))
  expect sheet_rows(shift) == ["2027-01-04,09:01:00,Planned break,0,600,0"]
}

test "a stoppage that begins at midnight is on the next day, even at the calendar's end" {
  (date, next) = each(("2026-12-31", "2027-01-01"), ("9999-12-31", "10000-01-01"))
  expect sheet_rows(kept_of("23:00 PAL RUN\n00:00 PAL STOP\n00:00:03 PAL RUN", date: date))
    == ["{next},00:00:00,Unexplained,3,0,2"]
}

test "the oldest stoppage comes first, even where two shifts overlap" {
  shifts = [
    kept_of("07:00 PAL STOP\n07:01 PAL RUN\n14:02 PAL STOP\n14:04 PAL RUN", date: "2027-01-04"),
    kept_of("13:58 PAL STOP\n14:01 PAL RUN\n22:00 PAL NOTE", date: "2027-01-04"),
  ]
  expect shifts[1].clash(shifts[..1]) is none
  expect stoppage_sheet(shifts, Links()).lines()[1..] == [
    "2027-01-04,07:00:00,Unexplained,60,0,30",
    "2027-01-04,13:58:00,Unexplained,180,0,90",
    "2027-01-04,14:02:00,Unexplained,120,0,60",
  ]
}

// What a log says of one second. Each rate is a whole number of cases a second.
table Beat | is_stopped: Bool | cases: Int {
  running  | false            | 1
  slow     | true             | 1
  fast     | true             | 5
}

// A shift begins `gap` seconds after the last one did, and ends `more` seconds after it ended.
data Drawn { gap: Pace, more: Pace, beats: List<Beat>, has_break: Bool, is_joined: Bool }
type Pace = Int where 1 <= it <= 6

fn Drawn.at(self, second: Int) -> Beat {
  if @beats.is_empty() { :slow } else { @beats[second % @beats.size] }
}

// These seconds count from 23:59:50, and the break begins at midnight.
fn stamp(second: Int) -> Text {
  "{if second < 10 { "2027-01-04" } else { "2027-01-05" }},{clock_at(86_390 + second)}"
}

// Each stoppage is put down to a cause of its own.
fn keep_drawn(drawn: Drawn, name: Str, from: Int, to: Int) -> Kept {
  var log = ""
  for second in from..=to {
    beat = drawn.at(second)
    time = stamp(second).replace(",", " ")
    log.add("{time} PAL RATE {beat.cases * 3600}\n")
    log.add("{time} PAL {if beat.is_stopped { "STOP" } else { "RUN" }}\n")
  }

  breaks = if drawn.has_break { List.filled(1, layout.break_at(0, 0, 1)) } else { [] }
  line = Line { ..layout.example, hold: 2, breaks }
  shift = Shift.replay(AlarmLog.read(log), line)
  var queue = Queue.group(shift.seconds, line.hold)
  if drawn.is_joined and queue.stoppages.size > 1 { queue.join(1) }
  for index in 0..queue.stoppages.size {
    queue.answer(index, :caused_by(Cause { machine: "", what: "{name}{index}" }))
  }

  date = day(stamp(from).cut(',').0)
  Kept.of(name, date, log, line, shift, review_all(queue, shift, line), queue.joins)
}

test "shifts that overlap are all kept, and History gives each stopped second to the first that has it" (
  script: List<Drawn>,
) {
  var shifts = List<Kept>(), from = 0, to = 8
  var counted = Set<Int>(), lines = List<Text>(), lost = 0, cases = 0
  for number, drawn in script[..min(script.size, 4)] {
    from += drawn.gap
    to = max(to, from) + drawn.more
    shift = keep_drawn(drawn, ["A", "B", "C", "D"][number], from, to)
    expect shift.clash(shifts) is none
    shifts.push(shift)

    for stop in shift.stoppages() {
      own = List
        .filled_by(stop.to - stop.from, it => from + stop.from + it)
        .filter(it => drawn.at(it).is_stopped and not counted.has(it))
      first = own.first() else continue
      for second in own { counted.add(second) }

      costly = own.filter(it => it < 10 or not drawn.has_break)
      own_cases = costly.sum(it => drawn.at(it).cases)
      cause = if costly.is_empty() { "Planned break" } else { stop.cause()?.what else "" }
      lines.push("{stamp(first)},{cause},{costly.size},{own.size - costly.size},{own_cases}")
      lost += costly.size
      cases += own_cases
    }
  }

  report = report_on(shifts, Links())
  expect (report.downtime, report.ledger.explained(), report.cases) == (counted.size, lost, cases)
  expect stoppage_sheet(shifts, Links()).lines()[1..].map(it => "{it}") == lines.sorted()
}
