// Replays a log, to find what the palletizer was doing in each second and when each alarm was on.
import time
import unicode
import ./alarm_log { AlarmLog, Entry, day_ms }
import ./layout { Line }
import ./logged { has_halt_in, is_down, is_planned, logged_clear, logged_rate, second_of }
import ./stoppage { State, Stoppage }

// A panel may report that a start failed this long after the STOP that ended its run.
const report_lag_ms = 5000

pub data Alarm {
  entry: Size,  // Its line's place among the log's entries.
  tag: Text,
  text: Text,
  began: Size,
  cleared: Size? = none,
  // The log has a STOP or a failure of the palletizer ahead of it, in the same second.
  follows_stop: Bool = false,
}

// `failed_at` is when a line reported this restart's failure, if one did. That line either ended
// its run, or came just after the STOP that did.
pub data Restart { at: Size, failed_at: Size? = none }

pub data RateChange { from: Size, cases_per_hour: u32 }
pub data Note { at: Size, text: Text }

pub type Shift {
  pub readonly start: Int = 0,  // The first line's time, in seconds from midnight.
  pub readonly date: time.Date? = none,
  pub readonly seconds: List<State> = [],
  pub readonly alarms: List<Alarm> = [],
  pub readonly restarts: List<Restart> = [],  // Each that was tried, whether or not it held.
  pub readonly rates: List<RateChange> = [],
  pub readonly notes: List<Note> = [],
  pub readonly ends_stopped: Bool = false,
}
  claim every later, change in @rates {
    change.from <= @seconds.size
      and every earlier in 0..later { @rates[earlier].from <= change.from }
  }

pub fn Shift.empty() -> Shift { Shift {} }

pub type Unusable = empty | over_a_day | no_palletizer

// The palletizer is taken to be running until the log says that it stopped or failed to start.
pub fn Shift.replay(log: AlarmLog, line: Line) -> Shift {
  proved require log.is_in_order()

  // A log is refused only if it's over a day long, or never says whether the palletizer is running.
  claim succeeds
    == (log.entries.size > 0
      and log.entries[log.entries.size - 1].ms - log.entries[0].ms <= 24 * 3_600_000
      and any entry in log.entries {
        entry.tag == line.palletizer and entry.event is :stop | :run | :failed_start
      })

  // The shift begins at its first line's time, and on that line's date.
  claim if succeeds {
    result.start == log.entries[0].ms.floor_div(1000).floor_mod(86_400)
  }

  claim if succeeds {
    day = log.entries[0].ms.floor_div(86_400_000)
    result.date?.day_number() == if log.is_dated { time.DayNumber.of(day) } else { none }
  }

  // The shift has every second up to the log's end.
  claim if succeeds {
    result.seconds.size == second_of(log.entries, log.entries.size - 1)
  }

  // After a STOP or a failed restart, every second until the next run is downtime. No other is.
  claim if succeeds {
    every second, state in result.seconds {
      (state != :running) == is_down(log.entries, line.palletizer, second)
    }
  }

  // Downtime goes to a planned break just when the clock is inside one.
  claim if succeeds {
    every second, state in result.seconds {
      if state != :running {
        (state == :on_break) == is_planned(log.entries, line, second)
      }
    }
  }

  // The alarms are the log's ALARM lines, each once and in the log's order.
  claim if succeeds {
    are_alarms_up_to(result.alarms, log.entries, log.entries.size)
  }

  claim if succeeds {
    every alarm in result.alarms { alarm.is_as_logged(log.entries, line.palletizer) }
  }

  // An alarm is on until the first CLEAR for it.
  claim if succeeds {
    every alarm in result.alarms {
      alarm.cleared == logged_clear(log.entries, log.entries.size, alarm.entry)
    }
  }

  // The palletizer's rate is the line's, until one of its own RATE lines changes it.
  claim if succeeds {
    every second: Int {
      rate_in(result.rates, line, second)
        == logged_rate(log.entries, log.entries.size, line, second)
    }
  }

  first = log.entries.first() else fail Unusable.empty
  if log.entries.any(entry => entry.ms - first.ms > day_ms) { fail Unusable.over_a_day }
  if not log.entries.any(entry => entry.gives_state_of(line.palletizer)) {
    fail Unusable.no_palletizer
  }

  origin = first.ms.floor_div(1000)
  var shift = Shift { start: origin.floor_mod(86_400) }
  if log.is_dated {
    shift.date =
      time.DayNumber.of(first.ms.floor_div(day_ms)).map(it => time.Date.from_day_number(it))
  }

  var last_halt: Size? = none, report_due: Int? = none
  for at, entry in log.entries {
    invariant shift.seconds.size == if at == 0 { 0 } else { second_of(log.entries, at - 1) }
    invariant every second, state in shift.seconds {
      (state != :running) == is_down(log.entries, line.palletizer, second)
    }

    invariant every second, state in shift.seconds {
      if state != :running {
        (state == :on_break) == is_planned(log.entries, line, second)
      }
    }

    invariant shift.ends_stopped == is_down(log.entries[..at], line.palletizer, shift.seconds.size)

    invariant are_alarms_up_to(shift.alarms, log.entries, at)
    invariant every alarm in shift.alarms { alarm.is_as_logged(log.entries, line.palletizer) }
    invariant every alarm in shift.alarms {
      alarm.cleared == logged_clear(log.entries, at, alarm.entry)
    }

    invariant every second: Int {
      rate_in(shift.rates, line, second) == logged_rate(log.entries, at, line, second)
    }

    invariant (last_halt else 0) <= shift.seconds.size
    invariant (last_halt == shift.seconds.size)
      == has_halt_in(log.entries, at, line.palletizer, shift.seconds.size)

    shift.pass_time(entry.ms.floor_div(1000) - origin, line)
    shift.record(at, entry, edit last_halt, edit report_due, entry.tag == line.palletizer)
  }

  shift
}

// Whether each ALARM line ahead of `end` has an alarm, in the same order.
spec fn are_alarms_up_to(alarms: [Alarm], entries: [Entry], end: Int) -> Bool {
  require end <= entries.size

  (every alarm in alarms { alarm.entry < end })
    and are_in_log_order(alarms)
    and every at in 0..end {
      if entries[at].event == :alarm {
        any i in 0..alarms.size { alarms[i].entry == at }
      }
    }
}

pub spec fn are_in_log_order(alarms: [Alarm]) -> Bool {
  every later in 0..alarms.size {
    every earlier in 0..later { alarms[earlier].entry < alarms[later].entry }
  }
}

pub spec fn Alarm.is_as_logged(self, entries: [Entry], palletizer: Str) -> Bool {
  @entry < entries.size
    and entries[@entry].event == :alarm
    and @tag == entries[@entry].tag
    and @text == entries[@entry].text
    and @began == second_of(entries, @entry)
    and @follows_stop == has_halt_in(entries, @entry, palletizer, @began)
}

fn Shift.pass_time(edit self, until: Int, line: Line) {
  for second in @seconds.size..until {
    if not @ends_stopped {
      @seconds.push(:running)
    } else if line.breaks.any(it => it.covers(@start + second)) {
      @seconds.push(:on_break)
    } else {
      @seconds.push(:stopped)
    }
  }
}

// `last_halt` is the second of the latest STOP or failure. A run doesn't clear it, since the
// palletizer may stop again within that second. If a STOP ended the last run and no failure has
// followed, one that's reported by the millisecond `report_due` belongs to that run's start.
fn Shift.record(
  edit self,
  at: Size,
  entry: Entry,
  edit last_halt: Size?,
  edit report_due: Int?,
  is_palletizer: Bool,
) {
  now = @seconds.size
  match entry.event {
    :alarm => @alarms.push(Alarm {
      entry: at,
      tag: entry.tag,
      text: entry.text,
      began: now,
      follows_stop: last_halt == now,
    })
    :clear => @clear_alarms(entry, now)
    :note => if not entry.text.is_empty() { @notes.push(Note { at: now, text: entry.text }) }
    _ if not is_palletizer => {}
    :stop => {
      if not @ends_stopped { report_due = entry.ms + report_lag_ms }
      @ends_stopped = true
      last_halt = now
    }
    :run => {
      if @ends_stopped { @restarts.push(Restart { at: now }) }
      @ends_stopped = false
    }
    :failed_start => {
      is_just_after_stop = report_due.take() is some(due) and entry.ms <= due
      if (not @ends_stopped or is_just_after_stop) and not @restarts.is_empty() {
        @restarts[@restarts.size - 1].failed_at = now
      } else {
        @restarts.push(Restart { at: now })
      }

      @ends_stopped = true
      last_halt = now
    }
    :rate(cases_per_hour) => @rates.push(RateChange { from: now, cases_per_hour })
  }
}

// A CLEAR with no text clears all of its machine's alarms.
fn Shift.clear_alarms(edit self, entry: Entry, now: Size) {
  for edit alarm in @alarms {
    if alarm.cleared is not none or alarm.tag != entry.tag { continue }
    if entry.text.is_empty() or unicode.equals_no_case(entry.text, alarm.text) {
      alarm.cleared = now
    }
  }
}

// The palletizer's cases an hour in this second.
pub fn Shift.rate_at(self, second: Int, line: Line) -> u32 {
  claim result == rate_in(@rates, line, second)

  changes = @rates.partition_point(change => change.from <= second)
  if changes == 0 { line.cases_per_hour } else { @rates[changes - 1].cases_per_hour }
}

pub spec fn rate_in(rates: [RateChange], line: Line, second: Int) -> Int {
  last = rates.last() else return line.cases_per_hour
  if last.from <= second {
    last.cases_per_hour
  } else {
    rate_in(rates[..rates.size - 1], line, second)
  }
}

// A start and its reported failure count once if the stoppage has both.
pub fn Shift.failed_restarts(self, stoppage: Stoppage) -> List<Size> {
  inside = @restarts
    .filter_map(it => if stoppage.covers(it.at) { some(it.at) } else { it.failed_at })
    .filter(second => stoppage.covers(second))
  inside + List.filled(@failures_at_end(stoppage), stoppage.to)
}

// The restarts that failed in the second that a stoppage ends, unless another begins there.
fn Shift.failures_at_end(self, stoppage: Stoppage) -> Size {
  tries = @restarts.count(
    it => it.at == stoppage.to or (it.at < stoppage.from and it.failed_at == stoppage.to)
  )
  match @seconds.get(stoppage.to) {
    some(:stopped | :on_break) => 0
    none if @ends_stopped => tries
    else => max(0, tries - 1)  // The last of them ran.
  }
}

pub fn Shift.clock(self, second: Int) -> Text { clock_at(@start + second) }

pub fn Shift.minute(self, second: Int) -> Text { minute_at(@start + second) }

// The time on the clock this long after a midnight, as in 06:14:02.
pub fn clock_at(second: Int) -> Text { "{minute_at(second)}:{second.floor_mod(60).zero_pad(2)}" }

// The same, as in 06:14.
pub fn minute_at(second: Int) -> Text {
  minutes = second.floor_mod(86_400) / 60
  "{(minutes / 60).zero_pad(2)}:{(minutes % 60).zero_pad(2)}"
}
