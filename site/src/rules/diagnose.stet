// Weighs the alarms round a stoppage by their order and the conveyor's layout, and suggests one.
import ./fitting { are_compared, fits, is_complaint, is_fitting_fault, waits_before }
import ./layout { Line, Machine, Side, Travel }
import ./queue { is_running }
import ./stoppage { Cause, Stoppage }
import ./timeline { Alarm, Shift, are_in_log_order }

// The page looks back twice a machine's travel time, and this many seconds more.
const look_back = 60

// The palletizer may idle this many seconds before it stops for what it's waiting for.
const longest_wait = 15 * 60

// An alarm can flicker off this many seconds before the stop that it causes.
const flicker = 5

// How well an alarm explains a stoppage, with the best first.
pub table Standing | is_suspect: Bool | label: Str {
  fits             | true             | "Fits the order and the layout"
  other_side       | true             | "Fits another side that it waited for"
  stray            | true             | "Doesn’t explain why it was waiting"
  long_standing    | true             | "Old, but cleared during the stop"
  too_soon         | true             | "Too recent to have reached the palletizer"
  off_layout       | true             | "Its machine isn't in the layout"
  knock_on         | true             | "Only waiting for another machine"
  wrong_side       | false            | "Not what the palletizer waited for"
  cleared          | false            | "Cleared well before the stop"
  too_old          | false            | "Too long before the stop"
  after_stop       | false            | "Began after the stop"
}

pub data Clue { alarm: Alarm, standing: Standing }

pub fn Clue.cause(self) -> Cause { Cause { machine: @alarm.tag, what: @alarm.text } }

fn Clue.is_fit(self) -> Bool { @standing is :fits | :other_side }

// What the palletizer's own alarms said as it stopped.
pub type Complaint = silent | own_fault | waiting_for(Side)

// An alarm by which the palletizer said that it was waiting for this side.
pub data Wait { side: Side, alarm: Alarm }

pub data Diagnosis { complaint: Complaint, clues: List<Clue>, suggestion: Clue? }

pub fn Diagnosis.of(stoppage: Stoppage, shift: Shift, line: Line) -> Diagnosis {
  spec awaited = waits_before(stoppage, shift, line)

  // An alarm that began after the stoppage is never suggested, even if it's by less than a second.
  claim if result.suggestion is some(clue) {
    shift.alarms.has(clue.alarm)
      and clue.alarm.began <= stoppage.from
      and not (clue.alarm.began == stoppage.from and clue.alarm.follows_stop)
  }

  // Nor is one that was cleared so early that its trouble had passed the palletizer by the stop.
  claim if result.suggestion is some(clue) and clue.alarm.cleared is some(end) {
    travel = if clue.alarm.tag == line.palletizer {
      0
    } else {
      line.machine(clue.alarm.tag)?.travel else 0
    }

    stoppage.from - end <= travel + 5
  }

  // Those aren't kept by saying nothing. If the palletizer alarmed as it stopped, there's a
  // suggestion.
  claim every alarm in shift.alarms {
    if alarm.tag == line.palletizer
        and alarm.began == stoppage.from
        and not alarm.follows_stop
        and (alarm.cleared else alarm.began) >= alarm.began {
      result.suggestion is not none
    }
  }

  // She's never told that the palletizer wasn't waiting, if it was.
  claim (result.complaint is :waiting_for(_)) == (awaited.size > 0)

  // Whatever the palletizer said, if any fault fits then the earliest that does is suggested.
  claim every alarm in shift.alarms {
    if fits(alarm, stoppage, shift, line) {
      result.suggestion is some(clue)
        and clue.standing == :fits
        and if are_in_log_order(shift.alarms)
            and are_compared(alarm, clue.alarm, stoppage, shift, line) {
              clue.alarm.entry <= alarm.entry
            }
    }
  }

  claim every clue in result.clues {
    if clue.standing == :fits { fits(clue.alarm, stoppage, shift, line) }
  }

  claim if result.suggestion is some(clue) { result.clues.has(clue) }

  // She's told of a rival just when a fault fits on another machine too, whichever side it's on.
  claim if result.suggestion is some(clue) {
    (result.rival() is not none) == any alarm in shift.alarms {
      alarm.tag != clue.alarm.tag and fits(alarm, stoppage, shift, line)
    }
  }

  // No machine is said to be waiting without one of the line's phrases, and the palletizer is only
  // said to wait for the side that has its phrase.
  claim if result.complaint is :waiting_for(side) {
    any alarm in shift.alarms {
      alarm.tag == line.palletizer and line.has_phrase_for(side, alarm.text)
    }
  }

  claim every clue in result.clues {
    if clue.standing == :knock_on {
      any side: Side { line.has_phrase_for(side, clue.alarm.text) }
    }
  }

  scene = Scene.of(stoppage, shift, line)
  leading_side = scene.leading_side()
  prove every alarm in shift.alarms {
    if leading_side is some(side) and fits(alarm, stoppage, shift, line) {
      any other in shift.alarms {
        fits(other, stoppage, shift, line) and line.machine(other.tag)?.side == side
      }
    }
  }

  var clues = List<Clue>(), suggestion: Clue? = none
  for at, alarm in shift.alarms {
    invariant every clue in clues { clue.standing == scene.weigh(clue.alarm, leading_side) }
    invariant every clue in clues { clue.is_fit() == fits(clue.alarm, stoppage, shift, line) }
    invariant every clue in clues { shift.alarms[..at].has(clue.alarm) }
    invariant if suggestion is some(best) { clues.has(best) }
    invariant every seen in shift.alarms[..at] {
      if is_complaint(seen, stoppage, line) { suggestion is not none }
    }

    invariant every seen in shift.alarms[..at] {
      if fits(seen, stoppage, shift, line) {
        any clue in clues { clue.alarm == seen }
      }
    }

    invariant every seen in shift.alarms[..at] {
      if fits(seen, stoppage, shift, line)
          and (leading_side is none or line.machine(seen.tag)?.side == leading_side) {
        suggestion is some(best)
          and best.standing == :fits
          and if are_in_log_order(shift.alarms) { best.alarm.entry <= seen.entry }
      }
    }

    standing = scene.weigh(alarm, leading_side)
    if standing == :too_old or alarm.began >= stoppage.to { continue }
    clues.push(Clue { alarm, standing })

    // The alarms are in order of time, so the earliest wins a tie.
    is_best = if suggestion is some(best) { Int(standing) < Int(best.standing) } else { true }
    if standing.is_suspect and is_best { suggestion = Clue { alarm, standing } }
  }

  prove every alarm in shift.alarms {
    if fits(alarm, stoppage, shift, line) { suggestion is some(best) and best.standing == :fits }
  }

  prove if suggestion is some(best) and best.standing == :fits and leading_side is some(side) {
    line.machine(best.alarm.tag)?.side == side
  }

  complaint: Complaint = match leading_side {
    some(side) => :waiting_for(side)
    none => if scene.has_own_fault { :own_fault } else { :silent }
  }

  Diagnosis { complaint, clues, suggestion }
}

// An alarm on another machine that fits as well as the suggestion does.
pub fn Diagnosis.rival(self) -> Clue? {
  best = try @suggestion
  @clues.first_where(clue => clue.is_fit() and clue.alarm.tag != best.alarm.tag)
}

// What each alarm is weighed against.
type Scene {
  stoppage: Stoppage,
  shift: read Shift,
  line: read Line,
  waits: List<Wait>,  // These are in the order that the palletizer raised them.
  has_own_fault: Bool,
}
  claim @waits == waits_before(@stoppage, @shift, @line)
  claim every wait in @waits {
    wait.alarm.tag == @line.palletizer
      and @shift.alarms.has(wait.alarm)
      and @line.waits_for(wait.alarm.text) == wait.side
      and @stoppage.from - wait.alarm.began <= 900
  }
  claim every alarm in @shift.alarms {
    if is_complaint(alarm, @stoppage, @line) and @line.waits_for(alarm.text) is not none {
      @waits.size > 0
    }
  }
  claim @has_own_fault
    == (@waits.size == 0 and any alarm in @shift.alarms { is_complaint(alarm, @stoppage, @line) })

fn Scene.of(stoppage: Stoppage, shift: Shift, line: Line) -> Scene {
  waits = shift.alarms.filter_map(alarm => {
    if not is_own_at_stop(alarm, stoppage, line) { return none }
    lead = stoppage.from - alarm.began
    counts = lead <= look_back
      or (lead <= longest_wait and is_running(shift.seconds, alarm.began, stoppage.from))
    if counts { Wait { side: try line.waits_for(alarm.text), alarm } } else { none }
  })

  // Waiting comes before a fault of its own, or a stray warning would rule out every other machine.
  has_own_fault = waits.is_empty()
    and shift.alarms.any(
      it => is_own_at_stop(it, stoppage, line) and stoppage.from - it.began <= look_back
    )
  Scene { stoppage, shift, line, waits, has_own_fault }
}

// The side to look on, if the palletizer was waiting. If it waited for several, that's the first of
// them that has a fitting fault.
fn Scene.leading_side(self) -> Side? {
  claim if result is some(side) {
    any wait in @waits { wait.side == side }
  } else {
    @waits.size == 0
  }

  claim every wait in @waits {
    if any alarm in @shift.alarms { is_fitting_fault(alarm, wait.side, @stoppage, @waits, @line) } {
      result is some(side)
        and any alarm in @shift.alarms { is_fitting_fault(alarm, side, @stoppage, @waits, @line) }
    }
  }

  first = (try @waits.first()).side
  if @waits.all(it => it.side == first) { return first }
  var tried = List<Side>()
  for wait in @waits {
    invariant every side in tried {
      every alarm in @shift.alarms { not is_fitting_fault(alarm, side, @stoppage, @waits, @line) }
    }

    if tried.has(wait.side) { continue }
    if @has_fitting_fault(wait.side) { return wait.side }
    tried.push(wait.side)
  }

  first
}

fn Scene.has_fitting_fault(self, side: Side) -> Bool {
  claim result
    == any alarm in @shift.alarms { is_fitting_fault(alarm, side, @stoppage, @waits, @line) }

  @shift.alarms.any(
    alarm => not is_after(alarm, @stoppage)
      and @machine_of(alarm) is some(machine)
      and machine.side == side
      and @timing(alarm, machine) == :fits
      and @line.waits_for(alarm.text) is none
  )
}

fn Scene.weigh(self, alarm: Alarm, leading_side: Side?) -> Standing {
  claim if @shift.alarms.has(alarm) {
    (result is :fits | :other_side) == fits(alarm, @stoppage, @shift, @line)
  }

  claim if result is :fits | :other_side {
    (result == :fits) == (@waits.size == 0 or @line.machine(alarm.tag)?.side == leading_side)
  }

  if is_after(alarm, @stoppage) { return :after_stop }
  machine = @machine_of(alarm)
  by_timing = @timing(alarm, machine)
  if not by_timing.is_suspect { return by_timing }
  if not @line.knows(alarm.tag) { return :off_layout }

  waits_for = @line.waits_for(alarm.text)
  if machine is some(other) and not @could_pass_on(other.side, waits_for) { return :wrong_side }
  if waits_for is not none { return :knock_on }
  if by_timing != :fits or @waits.is_empty() { return by_timing }
  side = machine?.side else return :stray
  if side == leading_side { :fits } else { :other_side }
}

// Returns none for the palletizer, and for a machine that isn't in the layout.
fn Scene.machine_of(self, alarm: Alarm) -> Machine? {
  if alarm.tag == @line.palletizer { none } else { @line.machine(alarm.tag) }
}

// The standing by the clock alone of an alarm that began before the stop.
fn Scene.timing(self, alarm: Alarm, machine: Machine?) -> Standing {
  travel = machine?.travel else 0
  if @is_too_old(alarm, machine) {
    ended_during = alarm.cleared is some(end) and @stoppage.from < end <= @stoppage.to
    return if ended_during { :long_standing } else { :too_old }
  }

  if was_cleared_early(alarm, @stoppage, travel) { return :cleared }
  if @stoppage.from - alarm.began < travel / 4 { :too_soon } else { :fits }
}

// An alarm is timed from the stop. But a wait that counts is never too old, and a fault is timed
// from a wait for its machine's side.
fn Scene.is_too_old(self, alarm: Alarm, machine: Machine?) -> Bool {
  lead = @stoppage.from - alarm.began
  reach = 2 * (machine?.travel else 0) + look_back
  if lead <= reach { return false }

  // Most of a day's alarms are far too old, and needn't be compared with each wait.
  if lead > longest_wait + reach { return true }
  side = machine?.side else return not @waits.any(it => it.alarm == alarm)
  leads_to_wait = @waits.any(it => it.side == side and it.alarm.began - alarm.began <= reach)
  not (leads_to_wait and @line.waits_for(alarm.text) is none)
}

// Whether trouble on `side` could be what stopped the palletizer. A machine that's waiting for
// something in the palletizer's direction is a victim of that trouble.
fn Scene.could_pass_on(self, side: Side, waits_for: Side?) -> Bool {
  if waits_for is some(other) and (other == :downstream) != (side == :downstream) { return false }
  if @waits.is_empty() { not @has_own_fault } else { @waits.any(it => it.side == side) }
}

// Whether this is an alarm of the palletizer's that was on as it stopped, or all but.
fn is_own_at_stop(alarm: Alarm, stoppage: Stoppage, line: Line) -> Bool {
  alarm.tag == line.palletizer
    and not is_after(alarm, stoppage)
    and not was_cleared_early(alarm, stoppage, 0)
}

fn is_after(alarm: Alarm, stoppage: Stoppage) -> Bool {
  alarm.began + Int(alarm.follows_stop) > stoppage.from
}

fn was_cleared_early(alarm: Alarm, stoppage: Stoppage, travel: Travel) -> Bool {
  alarm.cleared is some(end) and end + travel + flicker < stoppage.from
}
