// Weighs the alarms round a stoppage by their order and the conveyor's layout, and suggests one.
import ./fitting {
  are_compared, explains_wait, fits, has_arrived, is_complaint, is_fitting_fault, waits_before,
}
import ./layout { Line, Machine, Side, Travel }
import ./queue { is_running }
import ./stoppage { Cause, Stoppage }
import ./timeline { Alarm, Shift, are_in_log_order }

// The page looks back twice a machine's travel time, and this many seconds more.
const look_back = 60

// The palletizer may idle this many seconds before it stops for what it's waiting for.
const longest_wait = 15 * 60

// An alarm can flicker off this many seconds before the stop that it causes.
const flicker = 5

// How well an alarm explains a stoppage, with the best first.
pub table Standing | is_suspect: Bool | label: Str {
  fits             | true             | "Fits the order and the layout"
  other_side       | true             | "Fits another side that it waited for"
  stray            | true             | "Doesn’t explain why it was waiting"
  long_standing    | true             | "Old, but cleared during the stop"
  too_soon         | true             | "Too recent to have reached the palletizer"
  off_layout       | true             | "Its machine isn't in the layout"
  knock_on         | true             | "Only waiting for another machine"
  wrong_side       | false            | "Not what the palletizer waited for"
  cleared          | false            | "Cleared well before the stop"
  too_old          | false            | "Too long before the stop"
  after_stop       | false            | "Began after the stop"
}

pub data Clue { alarm: Alarm, standing: Standing }

pub fn Clue.cause(self) -> Cause { Cause { machine: @alarm.tag, what: @alarm.text } }

fn Clue.is_fit(self) -> Bool { @standing is :fits | :other_side }

// What the palletizer's own alarms said as it stopped.
pub type Complaint = silent | own_fault | waiting_for(Side)

// An alarm by which the palletizer said that it was waiting for this side.
pub data Wait { side: Side, alarm: Alarm }

pub data Diagnosis { complaint: Complaint, clues: List<Clue>, suggestion: Clue? }

pub fn Diagnosis.of(stoppage: Stoppage, shift: Shift, line: Line) -> Diagnosis {
  spec awaited = waits_before(stoppage, shift, line)

  // An alarm that began after the stoppage is never suggested, even if it's by less than a second.
  claim if result.suggestion is some(clue) {
    shift.alarms.has(clue.alarm)
      and clue.alarm.began <= stoppage.from
      and not (clue.alarm.began == stoppage.from and clue.alarm.follows_stop)
  }

  // Nor is one that was cleared so early that its trouble had passed the palletizer by the stop.
  claim if result.suggestion is some(clue) and clue.alarm.cleared is some(end) {
    travel = if clue.alarm.tag == line.palletizer {
      0
    } else {
      line.machine(clue.alarm.tag)?.travel else 0
    }

    stoppage.from - end <= travel + 5
  }

  // Those aren't kept by saying nothing. If the palletizer alarmed as it stopped, there's a
  // suggestion.
  claim every alarm in shift.alarms {
    if alarm.tag == line.palletizer
        and alarm.began == stoppage.from
        and not alarm.follows_stop
        and (alarm.cleared else alarm.began) >= alarm.began {
      result.suggestion is not none
    }
  }

  // She's never told that the palletizer wasn't waiting, if it was.
  claim (result.complaint is :waiting_for(_)) == (awaited.size > 0)

  // Whatever the palletizer said, if any fault fits then the earliest that does is suggested.
  claim every alarm in shift.alarms {
    if fits(alarm, stoppage, shift, line) {
      result.suggestion is some(clue)
        and clue.standing == :fits
        and if are_in_log_order(shift.alarms)
            and are_compared(alarm, clue.alarm, stoppage, shift, line) {
              clue.alarm.entry <= alarm.entry
            }
    }
  }

  claim every clue in result.clues {
    if clue.standing == :fits { fits(clue.alarm, stoppage, shift, line) }
  }

  claim if result.suggestion is some(clue) { result.clues.has(clue) }

  // She's told of a rival just when a fault fits on another machine too, whichever side it's on.
  claim if result.suggestion is some(clue) {
    (result.rival() is not none) == any alarm in shift.alarms {
      alarm.tag != clue.alarm.tag and fits(alarm, stoppage, shift, line)
    }
  }

  // No machine is said to be waiting without one of the line's phrases, and the palletizer is only
  // said to wait for the side that has its phrase.
  claim if result.complaint is :waiting_for(side) {
    any alarm in shift.alarms {
      alarm.tag == line.palletizer and line.has_phrase_for(side, alarm.text)
    }
  }

  claim every clue in result.clues {
    if clue.standing == :knock_on {
      any side: Side { line.has_phrase_for(side, clue.alarm.text) }
    }
  }

  waits = find_waits(stoppage, shift, line)
  complaint = find_complaint(waits, stoppage, shift.alarms, line)
  prove every alarm in shift.alarms {
    if complaint is :waiting_for(_) {
      fits(alarm, stoppage, shift, line) == explains_wait(alarm, stoppage, shift, line)
    } else {
      fits(alarm, stoppage, shift, line) == fits_complaint(alarm, complaint, stoppage, waits, line)
    }
  }

  var clues = List<Clue>(), suggestion: Clue? = none
  for at, alarm in shift.alarms {
    invariant every clue in clues {
      clue.standing == weigh_by_side(clue.alarm, stoppage, complaint, waits, line)
    }

    invariant every clue in clues { clue.is_fit() == fits(clue.alarm, stoppage, shift, line) }
    invariant every seen in shift.alarms[..at] {
      if fits(seen, stoppage, shift, line) {
        any clue in clues { clue.alarm == seen }
      }
    }

    invariant every seen in shift.alarms[..at] {
      if is_complaint(seen, stoppage, line) { suggestion is not none }
    }

    invariant if suggestion is some(best) { clues.has(best) }
    invariant every clue in clues { shift.alarms[..at].has(clue.alarm) }
    invariant every seen in shift.alarms[..at] {
      if fits_complaint(seen, complaint, stoppage, waits, line) {
        suggestion is some(best)
          and best.standing == :fits
          and if are_in_log_order(shift.alarms) { best.alarm.entry <= seen.entry }
      }
    }

    standing = weigh_by_side(alarm, stoppage, complaint, waits, line)
    if standing == :too_old or alarm.began >= stoppage.to { continue }
    clues.push(Clue { alarm, standing })

    // The alarms are in order of time, so the earliest wins a tie.
    is_best = if suggestion is some(best) { Int(standing) < Int(best.standing) } else { true }
    if standing.is_suspect and is_best { suggestion = Clue { alarm, standing } }
  }

  prove every alarm in shift.alarms {
    if fits(alarm, stoppage, shift, line)
        and suggestion is some(best)
        and best.standing == :fits
        and are_compared(alarm, best.alarm, stoppage, shift, line) {
      fits_complaint(alarm, complaint, stoppage, waits, line)
    }
  }

  Diagnosis { complaint, clues, suggestion }
}

// An alarm on another machine that fits as well as the suggestion does.
pub fn Diagnosis.rival(self) -> Clue? {
  best = try @suggestion
  @clues.first_where(clue => clue.is_fit() and clue.alarm.tag != best.alarm.tag)
}

// What the palletizer said it was waiting for, in the order that it said so.
fn find_waits(stoppage: Stoppage, shift: Shift, line: Line) -> List<Wait> {
  claim result == waits_before(stoppage, shift, line)
  claim every alarm in shift.alarms {
    if is_complaint(alarm, stoppage, line) and line.waits_for(alarm.text) is not none {
      result.size > 0
    }
  }

  claim are_waits(result, stoppage, line) and every wait in result {
    shift.alarms.has(wait.alarm) and wait.alarm.tag == line.palletizer
  }

  shift.alarms.filter_map(alarm => {
    if alarm.tag != line.palletizer { return none }
    is_idling = 0 <= stoppage.from - alarm.began <= longest_wait
      and is_running(shift.seconds, alarm.began, stoppage.from)
    if timing(alarm, stoppage, 0, goes_with_wait: is_idling) != :fits { return none }
    Wait { side: try line.waits_for(alarm.text), alarm }
  })
}

// Waiting comes before a fault of its own, or a stray warning would rule out every other machine.
// If it waited for several sides, the first that has a fitting fault is the one that counts.
fn find_complaint(waits: [Wait], stoppage: Stoppage, alarms: [Alarm], line: Line) -> Complaint {
  proved require are_waits(waits, stoppage, line)
  claim match result {
    :waiting_for(side) => any wait in waits { wait.side == side }
    else => waits.size == 0
  }

  claim every wait in waits {
    if any alarm in alarms { is_fitting_fault(alarm, wait.side, stoppage, waits, line) } {
      result is :waiting_for(side)
        and any alarm in alarms { is_fitting_fault(alarm, side, stoppage, waits, line) }
    }
  }

  claim if waits.size == 0 {
    (result != :silent) == any alarm in alarms { is_complaint(alarm, stoppage, line) }
  }

  first = waits.first()?.side else {
    has_own = alarms.any(it => it.tag == line.palletizer and timing(it, stoppage, 0) == :fits)
    return if has_own { :own_fault } else { :silent }
  }

  if waits.all(it => it.side == first) { return :waiting_for(first) }

  var tried = List<Side>()
  for wait in waits {
    invariant every side in tried {
      every alarm in alarms { not is_fitting_fault(alarm, side, stoppage, waits, line) }
    }

    if tried.has(wait.side) { continue }
    if has_fitting_fault(wait.side, stoppage, alarms, waits, line) {
      return :waiting_for(wait.side)
    }

    tried.push(wait.side)
  }

  :waiting_for(first)
}

fn has_fitting_fault(
  side: Side,
  stoppage: Stoppage,
  alarms: [Alarm],
  waits: [Wait],
  line: Line,
) -> Bool {
  proved require are_waits(waits, stoppage, line)
  claim result == any alarm in alarms { is_fitting_fault(alarm, side, stoppage, waits, line) }

  alarms.any(it => weigh(it, stoppage, :waiting_for(side), waits, line) == :fits)
}

// An alarm on any side that the palletizer waited for is weighed as if that were the only one. But
// a fault that fits there comes after one on the complaint's side.
fn weigh_by_side(
  alarm: Alarm,
  stoppage: Stoppage,
  complaint: Complaint,
  waits: [Wait],
  line: Line,
) -> Standing {
  proved require are_waits(waits, stoppage, line)
  claim (result == :fits) == fits_complaint(alarm, complaint, stoppage, waits, line)
  claim (result is :fits | :other_side)
    == (fits_complaint(alarm, complaint, stoppage, waits, line)
      or any wait in waits { is_fitting_fault(alarm, wait.side, stoppage, waits, line) })

  standing = weigh(alarm, stoppage, complaint, waits, line)
  if standing != :wrong_side { return standing }
  side = line.machine(alarm.tag)?.side else panic("only a machine in the layout has a side")
  if not waits.any(it => it.side == side) { return standing }
  on_own_side = weigh(alarm, stoppage, :waiting_for(side), waits, line)
  if on_own_side == :fits { :other_side } else { on_own_side }
}

fn weigh(
  alarm: Alarm,
  stoppage: Stoppage,
  complaint: Complaint,
  waits: [Wait],
  line: Line,
) -> Standing {
  proved require are_waits(waits, stoppage, line)
  claim (result == :fits) == fits_complaint(alarm, complaint, stoppage, waits, line)

  if is_after(alarm, stoppage) { return :after_stop }
  machine = if alarm.tag == line.palletizer { none } else { line.machine(alarm.tag) }
  travel = machine?.travel else 0

  // Most of a day's alarms are far too old, and needn't be compared with each wait.
  is_recent = stoppage.from - alarm.began <= longest_wait + reach(travel)
  goes_with_wait = is_recent
    and if machine is some(other) {
      leads_to_wait(alarm, other, waits, line)
    } else {
      waits.any(it => it.alarm == alarm)
    }

  by_timing = timing(alarm, stoppage, travel, goes_with_wait: goes_with_wait)
  if not by_timing.is_suspect { return by_timing }
  if not line.knows(alarm.tag) { return :off_layout }

  waits_for = line.waits_for(alarm.text)
  if machine is some(other) and not could_pass_on(other.side, waits_for, complaint) {
    return :wrong_side
  }

  if waits_for is not none { return :knock_on }
  is_stray = alarm.tag == line.palletizer and complaint is :waiting_for(_)
  if is_stray and by_timing == :fits { :stray } else { by_timing }
}

// Whether this is a fault that isn't too old to have begun a wait for its machine's side.
fn leads_to_wait(alarm: Alarm, machine: Machine, waits: [Wait], line: Line) -> Bool {
  waits.any(it => it.side == machine.side and it.alarm.began - alarm.began <= reach(machine.travel))
    and line.waits_for(alarm.text) is none
}

fn reach(travel: Travel) -> Int { 2 * travel + look_back }

fn is_after(alarm: Alarm, stoppage: Stoppage) -> Bool {
  alarm.began + Int(alarm.follows_stop) > stoppage.from
}

// An alarm's standing by the clock alone, on a machine that's `travel` seconds away. One that goes
// with a wait is never too old.
fn timing(
  alarm: Alarm,
  stoppage: Stoppage,
  travel: Travel,
  goes_with_wait: Bool = false,
) -> Standing {
  claim (result == :fits)
    == (has_arrived(alarm, stoppage, travel)
      and (goes_with_wait or stoppage.from - alarm.began <= 2 * travel + 60))

  if is_after(alarm, stoppage) { return :after_stop }
  lead = stoppage.from - alarm.began
  if lead > reach(travel) and not goes_with_wait {
    ended_during = alarm.cleared is some(end) and stoppage.from < end <= stoppage.to
    return if ended_during { :long_standing } else { :too_old }
  }

  if alarm.cleared is some(end) and end + travel + flicker < stoppage.from { return :cleared }
  if lead < travel / 4 { :too_soon } else { :fits }
}

// Whether trouble on `side` could be what stopped the palletizer. A machine that's waiting for
// something in the palletizer's direction is a victim of that trouble.
fn could_pass_on(side: Side, waits_for: Side?, complaint: Complaint) -> Bool {
  if waits_for is some(other) and (other == :downstream) != (side == :downstream) { return false }
  complaint == :silent or complaint == :waiting_for(side)
}

spec fn fits_complaint(
  alarm: Alarm,
  complaint: Complaint,
  stoppage: Stoppage,
  waits: [Wait],
  line: Line,
) -> Bool {
  is_own_fault = is_complaint(alarm, stoppage, line) and line.waits_for(alarm.text) is none
  match complaint {
    :waiting_for(side) => is_fitting_fault(alarm, side, stoppage, waits, line)
    :own_fault => is_own_fault
    :silent => is_own_fault
      or any side: Side { is_fitting_fault(alarm, side, stoppage, waits, line) }
  }
}

spec fn are_waits(waits: [Wait], stoppage: Stoppage, line: Line) -> Bool {
  every wait in waits {
    line.waits_for(wait.alarm.text) == wait.side and stoppage.from - wait.alarm.began <= 900
  }
}
