// Which waits count and which faults fit, as README.md has it, for the claims in diagnose.stet to
// judge the code by. None of this is run, and it shares no threshold with the code.
import ./diagnose { Wait }
import ./layout { Line, Side }
import ./stoppage { Stoppage }
import ./timeline { Alarm, Shift }

// A fault fits if it's on a side that the palletizer was waiting for. If it wasn't waiting, its own
// alarms fit, and if it had none, a fault on any side does.
pub spec fn fits(alarm: Alarm, stoppage: Stoppage, shift: Shift, line: Line) -> Bool {
  opaque

  waits = waits_before(stoppage, shift, line)
  if waits.size > 0 {
    explains_wait(alarm, stoppage, shift, line)
  } else if any own in shift.alarms { is_complaint(own, stoppage, line) } {
    is_complaint(alarm, stoppage, line)
  } else {
    any side: Side { is_fitting_fault(alarm, side, stoppage, waits, line) }
  }
}

// Two fitting faults go by their order, unless the palletizer was waiting for each one's side in
// turn.
pub spec fn are_compared(
  one: Alarm,
  other: Alarm,
  stoppage: Stoppage,
  shift: Shift,
  line: Line,
) -> Bool {
  line.machine(one.tag)?.side == line.machine(other.tag)?.side
    or waits_before(stoppage, shift, line).size == 0
}

// Whether the palletizer raised this alarm in the minute before it stopped.
pub spec fn is_complaint(alarm: Alarm, stoppage: Stoppage, line: Line) -> Bool {
  opaque

  alarm.tag == line.palletizer
    and has_arrived(alarm, stoppage, 0)
    and stoppage.from - alarm.began <= 60
}

// The alarm began early enough for its trouble to reach the palletizer, and wasn't cleared well
// before the stop.
spec fn has_arrived(alarm: Alarm, stoppage: Stoppage, travel: Int) -> Bool {
  travel / 4 <= stoppage.from - alarm.began
    and not (alarm.began == stoppage.from and alarm.follows_stop)
    and stoppage.from - (alarm.cleared else stoppage.from) <= travel + 5
}

pub spec fn waits_before(stoppage: Stoppage, shift: Shift, line: Line) -> [Wait] {
  opaque

  shift.alarms.filter_map(it => as_wait(it, stoppage, shift, line))
}

// A wait counts if it began in the last minute, or in the last 15 with no downtime since.
spec fn as_wait(alarm: Alarm, stoppage: Stoppage, shift: Shift, line: Line) -> Wait? {
  lead = stoppage.from - alarm.began
  has_run_since = every second, state in shift.seconds {
    if alarm.began <= second < stoppage.from { state == :running }
  }

  if alarm.tag == line.palletizer
      and has_arrived(alarm, stoppage, 0)
      and (lead <= 60 or (lead <= 900 and has_run_since))
      and line.waits_for(alarm.text) is some(side) {
    Wait { side, alarm }
  } else {
    none
  }
}

// Whether this is a fault whose timing fits, on a side that the palletizer was waiting for.
pub spec fn explains_wait(alarm: Alarm, stoppage: Stoppage, shift: Shift, line: Line) -> Bool {
  waits = waits_before(stoppage, shift, line)
  any wait in waits { is_fitting_fault(alarm, wait.side, stoppage, waits, line) }
}

// A fault may begin twice its travel time and a minute before the stop, or before a wait for its
// side.
pub spec fn is_fitting_fault(
  alarm: Alarm,
  side: Side,
  stoppage: Stoppage,
  waits: [Wait],
  line: Line,
) -> Bool {
  opaque

  alarm.tag != line.palletizer
    and line.machine(alarm.tag) is some(machine)
    and machine.side == side
    and line.waits_for(alarm.text) is none
    and has_arrived(alarm, stoppage, machine.travel)
    and (stoppage.from - alarm.began <= 2 * machine.travel + 60 or any wait in waits {
      wait.side == side and wait.alarm.began - alarm.began <= 2 * machine.travel + 60
    })
}
