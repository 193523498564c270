// Weighs the alarms round a stoppage by their order and the conveyor's layout, and suggests one.
import ./layout { Line, Side }
import ./stoppage { Cause, Stoppage }
import ./timeline { Alarm, are_in_log_order }

// The page looks back twice a machine's travel time, and this many seconds more.
const look_back = 60

// An alarm can flicker off this many seconds before the stop that it causes.
const flicker = 5

// How well an alarm explains a stoppage, with the best first.
pub table Standing | is_suspect: Bool | label: Str {
  fits             | true             | "Fits the order and the layout"
  other_side       | true             | "Fits another side that it waited for"
  stray            | true             | "Doesn’t explain why it was waiting"
  long_standing    | true             | "Old, but cleared during the stop"
  too_soon         | true             | "Too recent to have reached the palletizer"
  off_layout       | true             | "Its machine isn't in the layout"
  knock_on         | true             | "Only waiting for another machine"
  wrong_side       | false            | "Not what the palletizer waited for"
  cleared          | false            | "Cleared well before the stop"
  too_old          | false            | "Too long before the stop"
  after_stop       | false            | "Began after the stop"
}

pub data Clue { alarm: Alarm, standing: Standing }

pub fn Clue.cause(self) -> Cause { Cause { machine: @alarm.tag, what: @alarm.text } }

fn Clue.is_fit(self) -> Bool { @standing is :fits | :other_side }

// What the palletizer's own alarms said as it stopped.
pub type Complaint = silent | own_fault | waiting_for(Side)

pub data Diagnosis { complaint: Complaint, clues: List<Clue>, suggestion: Clue? }

pub fn Diagnosis.of(stoppage: Stoppage, alarms: [Alarm], line: Line) -> Diagnosis {
  // An alarm that began after the stoppage is never suggested, even if it's by less than a second.
  claim if result.suggestion is some(clue) {
    alarms.has(clue.alarm)
      and clue.alarm.began <= stoppage.from
      and not (clue.alarm.began == stoppage.from and clue.alarm.follows_stop)
  }

  // Nor is one that was cleared so early that its trouble had passed the palletizer by the stop.
  claim if result.suggestion is some(clue) and clue.alarm.cleared is some(end) {
    travel = if clue.alarm.tag == line.palletizer {
      0
    } else {
      line.machine(clue.alarm.tag)?.travel else 0
    }

    stoppage.from - end <= travel + 5
  }

  // Those aren't kept by saying nothing. If the palletizer alarmed as it stopped, there's a
  // suggestion.
  claim every alarm in alarms {
    if alarm.tag == line.palletizer
        and alarm.began == stoppage.from
        and not alarm.follows_stop
        and (alarm.cleared else alarm.began) >= alarm.began {
      result.suggestion is not none
    }
  }

  // If the palletizer was waiting for a side and a fault there fits, such a fault is suggested.
  claim if any alarm in alarms { explains_wait(alarm, stoppage, alarms, line) } {
    result.suggestion is some(clue)
      and clue.standing == :fits
      and explains_wait(clue.alarm, stoppage, alarms, line)
  }

  // While it was waiting, nothing else is said to fit, so nothing else is a good fit or a rival.
  claim if any side: Side { was_waiting_for(side, stoppage, alarms, line) } {
    every clue in result.clues {
      if clue.standing == :fits { explains_wait(clue.alarm, stoppage, alarms, line) }
    }
  }

  // Whatever the palletizer said, if any fault fits then the earliest that does is suggested.
  claim every alarm in alarms {
    if fits(alarm, stoppage, alarms, line) {
      result.suggestion is some(clue)
        and clue.standing == :fits
        and if are_in_log_order(alarms)
            and are_compared(alarm, clue.alarm, stoppage, alarms, line) {
              clue.alarm.entry <= alarm.entry
            }
    }
  }

  claim every clue in result.clues {
    if clue.standing == :fits { fits(clue.alarm, stoppage, alarms, line) }
  }

  claim if result.suggestion is some(clue) { result.clues.has(clue) }

  // She's told of a rival just when a fault fits on another machine too, whichever side it's on.
  claim if result.suggestion is some(clue) {
    (result.rival() is not none) == any alarm in alarms {
      alarm.tag != clue.alarm.tag and fits(alarm, stoppage, alarms, line)
    }
  }

  // No machine is said to be waiting without one of the line's phrases, and the palletizer is only
  // said to wait for the side that has its phrase.
  claim if result.complaint is :waiting_for(side) {
    any alarm in alarms {
      alarm.tag == line.palletizer and line.has_phrase_for(side, alarm.text)
    }
  }

  claim every clue in result.clues {
    if clue.standing == :knock_on {
      any side: Side { line.has_phrase_for(side, clue.alarm.text) }
    }
  }

  sides = awaited_sides(stoppage, alarms, line)
  complaint = find_complaint(sides, stoppage, alarms, line)
  prove every alarm in alarms {
    if complaint is :waiting_for(_) {
      fits(alarm, stoppage, alarms, line) == explains_wait(alarm, stoppage, alarms, line)
    } else {
      fits(alarm, stoppage, alarms, line) == fits_complaint(alarm, complaint, stoppage, line)
    }
  }

  var clues = List<Clue>(), suggestion: Clue? = none
  for at, alarm in alarms {
    invariant every clue in clues {
      clue.standing == weigh_by_side(clue.alarm, stoppage, complaint, sides, line)
    }

    invariant every clue in clues { clue.is_fit() == fits(clue.alarm, stoppage, alarms, line) }
    invariant every seen in alarms[..at] {
      if fits(seen, stoppage, alarms, line) {
        any clue in clues { clue.alarm == seen }
      }
    }

    invariant every seen in alarms[..at] {
      if is_complaint(seen, stoppage, line) { suggestion is not none }
    }

    invariant if suggestion is some(best) { clues.has(best) }
    invariant every clue in clues { alarms[..at].has(clue.alarm) }
    invariant every seen in alarms[..at] {
      if fits_complaint(seen, complaint, stoppage, line) {
        suggestion is some(best)
          and best.standing == :fits
          and if are_in_log_order(alarms) { best.alarm.entry <= seen.entry }
      }
    }

    standing = weigh_by_side(alarm, stoppage, complaint, sides, line)
    if standing == :too_old or alarm.began >= stoppage.to { continue }
    clues.push(Clue { alarm, standing })

    // The alarms are in order of time, so the earliest wins a tie.
    is_best = if suggestion is some(best) { Int(standing) < Int(best.standing) } else { true }
    if standing.is_suspect and is_best { suggestion = Clue { alarm, standing } }
  }

  prove every alarm in alarms {
    if fits(alarm, stoppage, alarms, line)
        and suggestion is some(best)
        and best.standing == :fits
        and are_compared(alarm, best.alarm, stoppage, alarms, line) {
      fits_complaint(alarm, complaint, stoppage, line)
    }
  }

  Diagnosis { complaint, clues, suggestion }
}

// A fault fits if it's on a side that the palletizer was waiting for. If it wasn't waiting, its own
// alarms fit, and if it had none, a fault on any side does.
pub spec fn fits(alarm: Alarm, stoppage: Stoppage, alarms: [Alarm], line: Line) -> Bool {
  opaque

  if any side: Side { was_waiting_for(side, stoppage, alarms, line) } {
    explains_wait(alarm, stoppage, alarms, line)
  } else if any own in alarms { is_complaint(own, stoppage, line) } {
    is_complaint(alarm, stoppage, line)
  } else {
    any side: Side { is_fitting_fault(alarm, side, stoppage, line) }
  }
}

// Two fitting faults go by their order, unless the palletizer was waiting for each one's side in
// turn.
pub spec fn are_compared(
  one: Alarm,
  other: Alarm,
  stoppage: Stoppage,
  alarms: [Alarm],
  line: Line,
) -> Bool {
  line.machine(one.tag)?.side == line.machine(other.tag)?.side
    or every side: Side { not was_waiting_for(side, stoppage, alarms, line) }
}

spec fn fits_complaint(alarm: Alarm, complaint: Complaint, stoppage: Stoppage, line: Line) -> Bool {
  is_own_fault = is_complaint(alarm, stoppage, line) and line.waits_for(alarm.text) is none
  match complaint {
    :waiting_for(side) => is_fitting_fault(alarm, side, stoppage, line)
    :own_fault => is_own_fault
    :silent => is_own_fault or any side: Side { is_fitting_fault(alarm, side, stoppage, line) }
  }
}

spec fn is_complaint(alarm: Alarm, stoppage: Stoppage, line: Line) -> Bool {
  opaque

  alarm.tag == line.palletizer and timing(alarm, stoppage, 0) == :fits
}

spec fn was_waiting_for(side: Side, stoppage: Stoppage, alarms: [Alarm], line: Line) -> Bool {
  opaque

  any alarm in alarms {
    alarm.tag == line.palletizer
      and timing(alarm, stoppage, 0) == :fits
      and line.waits_for(alarm.text) == side
  }
}

// Whether this is a fault whose timing fits, on a side that the palletizer was waiting for.
pub spec fn explains_wait(alarm: Alarm, stoppage: Stoppage, alarms: [Alarm], line: Line) -> Bool {
  any side: Side {
    was_waiting_for(side, stoppage, alarms, line) and is_fitting_fault(alarm, side, stoppage, line)
  }
}

spec fn is_fitting_fault(alarm: Alarm, side: Side, stoppage: Stoppage, line: Line) -> Bool {
  opaque

  alarm.tag != line.palletizer
    and line.machine(alarm.tag) is some(machine)
    and machine.side == side
    and line.waits_for(alarm.text) is none
    and timing(alarm, stoppage, machine.travel) == :fits
}

// An alarm on another machine that fits as well as the suggestion does.
pub fn Diagnosis.rival(self) -> Clue? {
  best = try @suggestion
  @clues.first_where(clue => clue.is_fit() and clue.alarm.tag != best.alarm.tag)
}

// The sides that the palletizer said it was waiting for, in the order that it said so.
fn awaited_sides(stoppage: Stoppage, alarms: [Alarm], line: Line) -> List<Side> {
  claim every side: Side {
    result.has(side) == was_waiting_for(side, stoppage, alarms, line)
  }

  own = alarms.filter(it => it.tag == line.palletizer and timing(it, stoppage, 0) == :fits)
  own.filter_map(it => line.waits_for(it.text))
}

// Waiting comes before a fault of its own, or a stray warning would rule out every other machine.
// If it waited for several sides, the first that has a fitting fault is the one that counts.
fn find_complaint(sides: [Side], stoppage: Stoppage, alarms: [Alarm], line: Line) -> Complaint {
  proved require every side: Side {
    sides.has(side) == was_waiting_for(side, stoppage, alarms, line)
  }

  claim match result {
    :waiting_for(side) => was_waiting_for(side, stoppage, alarms, line)
    else => every side: Side { not was_waiting_for(side, stoppage, alarms, line) }
  }

  claim if any alarm in alarms { explains_wait(alarm, stoppage, alarms, line) } {
    result is :waiting_for(side)
      and any alarm in alarms { is_fitting_fault(alarm, side, stoppage, line) }
  }

  claim (result != :silent) == any alarm in alarms { is_complaint(alarm, stoppage, line) }

  first = sides.first() else {
    has_own = alarms.any(it => it.tag == line.palletizer and timing(it, stoppage, 0) == :fits)
    return if has_own { :own_fault } else { :silent }
  }

  if sides.all(side => side == first) { return :waiting_for(first) }

  faulty = Side.all.filter(
    side => sides.has(side)
      and alarms.any(it => weigh(it, stoppage, :waiting_for(side), line) == :fits)
  )
  prove every side: Side {
    faulty.has(side)
      == (sides.has(side) and any alarm in alarms { is_fitting_fault(alarm, side, stoppage, line) })
  }

  :waiting_for(sides.first_where(side => faulty.has(side)) else first)
}

// An alarm on any of the `sides` that the palletizer waited for is weighed as if that were the only
// one. But a fault that fits there comes after one on the complaint's side.
fn weigh_by_side(
  alarm: Alarm,
  stoppage: Stoppage,
  complaint: Complaint,
  sides: [Side],
  line: Line,
) -> Standing {
  claim (result == :fits) == fits_complaint(alarm, complaint, stoppage, line)
  claim (result is :fits | :other_side)
    == (fits_complaint(alarm, complaint, stoppage, line)
      or any side in sides { is_fitting_fault(alarm, side, stoppage, line) })

  standing = weigh(alarm, stoppage, complaint, line)
  if standing != :wrong_side { return standing }
  side = line.machine(alarm.tag)?.side else panic("only a machine in the layout has a side")
  if not sides.has(side) { return standing }
  on_own_side = weigh(alarm, stoppage, :waiting_for(side), line)
  if on_own_side == :fits { :other_side } else { on_own_side }
}

fn weigh(alarm: Alarm, stoppage: Stoppage, complaint: Complaint, line: Line) -> Standing {
  claim (result == :fits) == fits_complaint(alarm, complaint, stoppage, line)

  if is_after(alarm, stoppage) { return :after_stop }
  machine = if alarm.tag == line.palletizer { none } else { line.machine(alarm.tag) }
  by_timing = timing(alarm, stoppage, machine?.travel else 0)
  if not by_timing.is_suspect { return by_timing }
  if not line.knows(alarm.tag) { return :off_layout }

  waits_for = line.waits_for(alarm.text)
  if machine is some(other) and not could_pass_on(other.side, waits_for, complaint) {
    return :wrong_side
  }

  if waits_for is not none { return :knock_on }
  is_stray = alarm.tag == line.palletizer and complaint is :waiting_for(_)
  if is_stray and by_timing == :fits { :stray } else { by_timing }
}

fn is_after(alarm: Alarm, stoppage: Stoppage) -> Bool {
  alarm.began + Int(alarm.follows_stop) > stoppage.from
}

// An alarm's standing by the clock alone, on a machine that's `travel` seconds away.
fn timing(alarm: Alarm, stoppage: Stoppage, travel: layout.Travel) -> Standing {
  // These are README.md's thresholds, which all the claims about a fitting fault rest on.
  claim (result == :fits)
    == (travel / 4 <= stoppage.from - alarm.began <= 2 * travel + 60
      and not (alarm.began == stoppage.from and alarm.follows_stop)
      and stoppage.from - (alarm.cleared else stoppage.from) <= travel + 5)

  if is_after(alarm, stoppage) { return :after_stop }
  lead = stoppage.from - alarm.began
  if lead > 2 * travel + look_back {
    ended_during = alarm.cleared is some(end) and stoppage.from < end <= stoppage.to
    return if ended_during { :long_standing } else { :too_old }
  }

  if alarm.cleared is some(end) and end + travel + flicker < stoppage.from { return :cleared }
  if lead < travel / 4 { :too_soon } else { :fits }
}

// Whether trouble on `side` could be what stopped the palletizer. A machine that's waiting for
// something in the palletizer's direction is a victim of that trouble.
fn could_pass_on(side: Side, waits_for: Side?, complaint: Complaint) -> Bool {
  if waits_for is some(other) and (other == :downstream) != (side == :downstream) { return false }
  complaint == :silent or complaint == :waiting_for(side)
}
