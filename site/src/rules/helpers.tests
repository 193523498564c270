import time
import ./alarm_log { AlarmLog }
import ./kept { Kept }
import ./layout { Line }
import ./queue { Queue }
import ./reviews { review_all }
import ./timeline { Shift }
import ./stoppage { Answer, State }

// Draws a shift as text, in which "x" is a stopped second, "b" is a break and "." is running.
pub fn drawn(picture: Str) -> List<State> {
  picture.bytes.map(mark => match mark {
    'x' => State.stopped
    'b' => State.on_break
    else => State.running
  })
}

// The shift that these lines of a log give on the example line.
pub fn shift_of(lines: [Str]) -> Shift {
  Shift.replay(AlarmLog.read(lines.join("\n")), layout.example)
}

pub fn day(text: Str) -> time.Date { time.Date.parse(text) else panic("that's a date") }

pub fn dated(date: Str, log: Str) -> Text { log.lines().map(it => "{date} {it}").join("\n") }

// A carton jam costs 10 minutes, and a break runs 3 minutes long.
pub const break_shift = dated(
  "2026-12-28",
  """
    06:00:00 PAL RUN
    06:09:00 PACK ALARM Carton jam
    06:10:00 PAL STOP
    06:20:00 PAL RUN
    09:00:00 PAL STOP
    09:18:00 PAL RUN
    14:00:00 PAL NOTE End
    """,
)

// This has no dates, and runs over midnight at twice the line's rate. A carton jam, in capitals,
// costs 10 minutes, and a film break 16.
pub const night_shift = """
  22:00:00 PAL RATE 3600
  23:54:00 PACK ALARM CARTON JAM
  23:55:00 PAL STOP
  00:05:00 PAL RUN
  01:58:30 WRAP ALARM Film break
  02:00:00 PAL STOP
  02:16:00 PAL RUN
  06:00:00 PAL NOTE End
  """

// Four hours, a week after break_shift. A carton jam costs 6 minutes, and two vacuum alarms that
// differ only in their readings cost 2 and 5.
pub const vacuum_shift = dated(
  "2027-01-04",
  """
    06:00:00 PAL RUN
    06:09:00 PACK ALARM Carton jam
    06:10:00 PAL STOP
    06:16:00 PAL RUN
    06:59:59 PAL ALARM Vacuum low 41 kPa
    07:00:00 PAL STOP
    07:02:00 PAL RUN
    07:59:59 PAL ALARM Vacuum low 39 kPa
    08:00:00 PAL STOP
    08:05:00 PAL RUN
    10:00:00 PAL NOTE End
    """,
)

// A carton jam costs 10 minutes.
pub const day_shift = dated(
  "2027-01-04",
  """
    06:00:00 PAL RUN
    07:09:00 PACK ALARM Carton jam
    07:10:00 PAL STOP
    07:20:00 PAL RUN
    14:04:00 PAL NOTE End
    """,
)

// This follows day_shift, and both logs cover 13:58 to 14:04. A film break costs 5 minutes.
pub const late_shift = dated(
  "2027-01-04",
  """
    13:58:00 PAL RUN
    15:58:30 WRAP ALARM Film break
    16:00:00 PAL STOP
    16:05:00 PAL RUN
    22:03:00 PAL NOTE End
    """,
)

// Adds a stop at 14:00 to either of those two logs, with a RUN to end it unless `run_at` is empty.
pub fn with_shared_jam(log: Str, run_at: Str) -> Text {
  run = if run_at.is_empty() { "" } else { "\n{run_at} PAL RUN" }
  stop = dated("2027-01-04", "13:59:00 PACK ALARM Carton jam\n14:00:00 PAL STOP{run}")
  "{log}\n{stop}".lines().sorted().join("\n")
}

// Two stops with no alarms, of 5m 00s and 3m 40s. The palletizer runs for 80 seconds between them.
pub const two_stops = dated(
  "2027-01-04",
  """
    06:00:00 PAL RUN
    07:00:00 PAL STOP
    07:05:00 PAL RUN
    07:06:20 PAL STOP
    07:10:00 PAL RUN
    14:00:00 PAL NOTE End
    """,
)

// One stop of 1m 20s, which a jam at the case packer explains.
pub const short_log = "06:57:36 PACK ALARM Jam\n06:58:40 PAL STOP\n07:00:00 PAL RUN"

pub fn quiet_log(from: Str, to: Str) -> Text { "{from} PAL RUN\n{to} PAL NOTE End" }

// A shift on the example line. Each alarm that's suggested is confirmed, and she can't tell what
// caused any other stoppage. `date` is for a log that has none.
pub fn kept_of(log: Str, date: Str = "") -> Kept {
  line = layout.example
  shift = shift_of([log])
  began_on = shift.date else day(date)
  var answered = Queue.group(shift.seconds, line.hold)
  for review in review_all(answered, shift, line) {
    answered.answer(
      review.index,
      review.suspect().map(it => Answer.caused_by(it.cause())) else :unknown,
    )
  }

  Kept.of(
    "{began_on}-{shift.start}",
    began_on,
    log,
    line,
    shift,
    review_all(answered, shift, line),
    [],
  )
}

// What a line of a generated log says, and the seconds before it.
pub table Happening | words: Str {
  stop              | "PAL STOP"
  run               | "PAL RUN"
  failed            | "PAL RESTART failed"
  fault             | "PAL ALARM Vacuum low"
  starved           | "PAL ALARM Starved"
  jam               | "CONV ALARM Jam"
  other             | "CONV STOP"
  faster            | "PAL RATE 7200"
}

pub type Pause = Int where 0 <= it <= 20

// The log begins at 23:59:30, so this break is from 30 to 90 seconds into it.
pub const night_line = Line {
  ..layout.example,
  hold: 10,
  cases_per_hour: 3600,
  breaks: [layout.break_at(0, 0, 1)],
}

// Each line ends with its own number, so that a suggestion can be traced to its line.
pub fn scripted_shift(script: [(Pause, Happening)]) -> Shift {
  var text = "23:59:30 PAL RUN", clock = 86_370
  for number, (pause, happening) in script {
    clock = (clock + pause) % 86_400
    stamp = [clock / 3600, clock / 60 % 60, clock % 60].map(it => it.zero_pad(2)).join(":")
    text.add("\n{stamp} {happening.words} #{number}")
  }

  Shift.replay(AlarmLog.read(text), night_line)
}

// Three stops, of which the first is wholly in a break and the others cost the same.
pub const tied_log = """
  09:00 PAL STOP
  09:05 PAL RUN
  10:00 PAL STOP
  10:02 PAL RUN
  11:00 PAL STOP
  11:02 PAL RUN
  """
