import ./alarm_log { AlarmLog }
import ./handover { stoppage_sheet }
import ./helpers { day, kept_of }
import ./history { report_on }
import ./layout { Line }
import ./links { Links }
import ./overlaps { find_clash }
import ./queue { Queue }
import ./reviews { review_all }
import ./stoppage { Cause }
import ./timeline { Shift, clock_at }

// The seconds that History leaves out of the later shift. Each may be kept beside the other.
fn repeated(first: Kept, next: Kept) -> Int {
  expect find_clash(next, [first]) is none and find_clash(first, [next]) is none
  shifts = [first, next]
  counted = count_once(shifts)
  expect counted[0].shift == first and counted[0].costs == first.losses.map(it => it.cost())
  next.downtime() - counted[1].costs.sum(it => it.lost + it.on_break)
}

const restarted = """
  16:00:00 PAL RUN
  23:59:00 PAL STOP
  00:01:00 PAL RUN
  00:01:30 PAL STOP
  00:04:00 PAL NOTE End
  """

test "a second is repeated only if both shifts have it as downtime, even if an older version kept them" {
  (from, to, seconds) = each(
    ("00:00:00", "00:00:01", 1),
    ("00:01:00", "00:01:30", 0),
    ("00:01:00", "00:01:31", 1),
    ("00:03:59", "00:10:00", 1),
    ("00:04:00", "00:10:00", 0),
  )
  var first = kept_of(restarted, date: "2027-01-04")
  var next =
    kept_of("00:00 PAL RUN\n{from} PAL STOP\n{to} PAL RUN\n08:00 PAL NOTE", date: "2027-01-05")
  if each(false, true) { first.losses[0].spells = [] }
  if each(false, true) { next.losses[0].spells = [] }
  expect repeated(first, next) == seconds
}

test "a stop in a planned break is counted once too" {
  first = kept_of("01:00 PAL RUN\n09:01 PAL STOP\n09:05 PAL NOTE", date: "2027-01-04")
  next = kept_of("09:02 PAL STOP\n09:04 PAL RUN\n17:00 PAL NOTE", date: "2027-01-04")
  expect first.losses[0].lost == 0 and repeated(first, next) == 120
}

// What a log says of one second. Each rate is a whole number of cases a second.
table Beat | is_stopped: Bool | cases: Int {
  running  | false            | 1
  slow     | true             | 1
  fast     | true             | 5
}

// A shift begins `gap` seconds after the last one did, and ends `more` seconds after it ended.
data Drawn { gap: Pace, more: Pace, beats: List<Beat>, has_break: Bool, is_joined: Bool }
type Pace = Int where 1 <= it <= 6

fn Drawn.at(self, second: Int) -> Beat {
  if @beats.is_empty() { :slow } else { @beats[second % @beats.size] }
}

// These seconds count from 23:59:50, and the break begins at midnight.
fn stamp(second: Int) -> Text {
  "{if second < 10 { "2027-01-04" } else { "2027-01-05" }},{clock_at(86_390 + second)}"
}

// Each stoppage is put down to a cause of its own.
fn keep_drawn(drawn: Drawn, name: Str, from: Int, to: Int) -> Kept {
  var log = ""
  for second in from..=to {
    beat = drawn.at(second)
    time = stamp(second).replace(",", " ")
    log.add("{time} PAL RATE {beat.cases * 3600}\n")
    log.add("{time} PAL {if beat.is_stopped { "STOP" } else { "RUN" }}\n")
  }

  breaks = if drawn.has_break { List.filled(1, layout.break_at(0, 0, 1)) } else { [] }
  line = Line { ..layout.example, hold: 2, breaks }
  shift = Shift.replay(AlarmLog.read(log), line)
  var queue = Queue.group(shift.seconds, line.hold)
  if drawn.is_joined and queue.stoppages.size > 1 { queue.join(1) }
  for index in 0..queue.stoppages.size {
    queue.answer(index, :caused_by(Cause { machine: "", what: "{name}{index}" }))
  }

  date = day(stamp(from).cut(',').0)
  Kept.of(name, date, log, line, shift, review_all(queue, shift, line), queue.joins)
}

test "shifts that overlap are all kept, and History gives each stopped second to the first that has it" (
  script: List<Drawn>,
) {
  var shifts = List<Kept>(), from = 0, to = 8
  var counted = Set<Int>(), lines = List<Text>(), lost = 0, cases = 0
  for number, drawn in script[..min(script.size, 4)] {
    from += drawn.gap
    to = max(to, from) + drawn.more
    shift = keep_drawn(drawn, ["A", "B", "C", "D"][number], from, to)
    expect find_clash(shift, shifts) is none
    shifts.push(shift)

    for stop in shift.stoppages() {
      own = List
        .filled_by(stop.to - stop.from, it => from + stop.from + it)
        .filter(it => drawn.at(it).is_stopped and not counted.has(it))
      first = own.first() else continue
      for second in own { counted.add(second) }

      costly = own.filter(it => it < 10 or not drawn.has_break)
      own_cases = costly.sum(it => drawn.at(it).cases)
      cause = if costly.is_empty() { "Planned break" } else { stop.cause()?.what else "" }
      lines.push("{stamp(first)},{cause},{costly.size},{own.size - costly.size},{own_cases}")
      lost += costly.size
      cases += own_cases
    }
  }

  report = report_on(shifts, Links())
  expect (report.downtime, report.ledger.explained(), report.cases) == (counted.size, lost, cases)
  expect stoppage_sheet(shifts, Links()).lines()[1..].map(it => "{it}") == lines.sorted()
}
