import time
import ./alarm_log { AlarmLog }
import ./kept { Kept }
import ./layout
import ./queue { Queue }
import ./reviews { review_all }
import ./timeline { Shift }
import ./stoppage { Answer, State }

// Draws a shift as text, in which "x" is a stopped second, "b" is a break and "." is running.
pub fn drawn(picture: Str) -> List<State> {
  picture.bytes.map(mark => match mark {
    'x' => State.stopped
    'b' => State.on_break
    else => State.running
  })
}

// The shift that these lines of a log give on the example line.
pub fn shift_of(lines: [Str]) -> Shift {
  Shift.replay(AlarmLog.read(lines.join("\n")), layout.example)
}

pub fn day(text: Str) -> time.Date { time.Date.parse(text) else panic("that's a date") }

pub fn dated(date: Str, log: Str) -> Text { log.lines().map(it => "{date} {it}").join("\n") }

// These three are the shifts in the cases of the ticket that asked for History.
pub const shift_a = dated(
  "2026-12-28",
  """
    06:00:00 PAL RUN
    06:09:00 PACK ALARM Carton jam
    06:10:00 PAL STOP
    06:20:00 PAL RUN
    09:00:00 PAL STOP
    09:18:00 PAL RUN
    14:00:00 PAL NOTE End
    """,
)

pub const shift_b = """
  22:00:00 PAL RATE 3600
  23:54:00 PACK ALARM CARTON JAM
  23:55:00 PAL STOP
  00:05:00 PAL RUN
  01:58:30 WRAP ALARM Film break
  02:00:00 PAL STOP
  02:16:00 PAL RUN
  06:00:00 PAL NOTE End
  """

pub const shift_c = dated(
  "2027-01-04",
  """
    06:00:00 PAL RUN
    06:09:00 PACK ALARM Carton jam
    06:10:00 PAL STOP
    06:16:00 PAL RUN
    06:59:59 PAL ALARM Vacuum low 41 kPa
    07:00:00 PAL STOP
    07:02:00 PAL RUN
    07:59:59 PAL ALARM Vacuum low 39 kPa
    08:00:00 PAL STOP
    08:05:00 PAL RUN
    10:00:00 PAL NOTE End
    """,
)

// These two are from the ticket that let shifts overlap. Both logs cover 13:58 to 14:04.
pub const day_shift = dated(
  "2027-01-04",
  """
    06:00:00 PAL RUN
    07:09:00 PACK ALARM Carton jam
    07:10:00 PAL STOP
    07:20:00 PAL RUN
    14:04:00 PAL NOTE End
    """,
)

pub const late_shift = dated(
  "2027-01-04",
  """
    13:58:00 PAL RUN
    15:58:30 WRAP ALARM Film break
    16:00:00 PAL STOP
    16:05:00 PAL RUN
    22:03:00 PAL NOTE End
    """,
)

// Adds a stop that's in both of those logs, with the RUN that ends it unless `run_at` is empty.
pub fn with_shared_jam(log: Str, run_at: Str) -> Text {
  run = if run_at.is_empty() { "" } else { "\n{run_at} PAL RUN" }
  stop = dated("2027-01-04", "13:59:00 PACK ALARM Carton jam\n14:00:00 PAL STOP{run}")
  "{log}\n{stop}".lines().sorted().join("\n")
}

// Two stops with no alarms, of 5m 00s and 3m 40s. The palletizer runs for 80 seconds between them.
pub const two_stops = dated(
  "2027-01-04",
  """
    06:00:00 PAL RUN
    07:00:00 PAL STOP
    07:05:00 PAL RUN
    07:06:20 PAL STOP
    07:10:00 PAL RUN
    14:00:00 PAL NOTE End
    """,
)

// One stop of 1m 20s, which a jam at the case packer explains.
pub const short_log = "06:57:36 PACK ALARM Jam\n06:58:40 PAL STOP\n07:00:00 PAL RUN"

pub fn quiet_log(from: Str, to: Str) -> Text { "{from} PAL RUN\n{to} PAL NOTE End" }

// A shift on the example line. Each alarm that's suggested is confirmed, and she can't tell what
// caused any other stoppage.
pub fn kept_of(date: Str, log: Str) -> Kept {
  line = layout.example
  shift = shift_of([log])
  var answered = Queue.group(shift.seconds, line.hold)
  for review in review_all(answered, shift, line) {
    answered.answer(
      review.index,
      review.suspect().map(it => Answer.caused_by(it.cause())) else :unknown,
    )
  }

  Kept.of(
    "{date}-{shift.start}",
    day(date),
    log,
    line,
    shift,
    review_all(answered, shift, line),
    [],
  )
}
