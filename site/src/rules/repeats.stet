// Shifts may overlap, and one panel writes both logs, so a stop can be in several of them. History
// gives each such second to the shift that began first.
import ./kept { Kept, Loss }
import ./recovery { seconds_of }
import ./reviews { Cost }
import ./spells { StoppedSecond }
import ./stoppage { Stoppage }

// A shift, and what History counts of each of its stoppages that has anything left.
pub data Counted { shift: read Kept, costs: List<Cost> }

// `shifts` has the oldest first.
pub fn count_once(shifts: [Kept]) -> List<Counted> {
  claim result.size == shifts.size and every at, shift in shifts {
    result[at].shift == shift
      and result[at].costs == shares(shift, shifts[..at]).filter_map(it => it)
  }

  List.filled_by(shifts.size, at => Counted {
    shift: shifts[at],
    costs: shares(shifts[at], shifts[..at]).filter_map(it => it),
  })
}

// What's left of each of a shift's stoppages, if anything.
fn shares(shift: Kept, earlier: [Kept]) -> List<Cost?> {
  claim result.size == shift.losses.size
    and every i, loss in shift.losses { is_share_of(result[i], loss, shift, earlier) }

  begins = shift.begins()
  near = earlier.filter(it => it.ends() > begins)
  prove every moment: Int {
    if moment >= begins { is_down_in(near, moment) == is_down_in(earlier, moment) }
  }

  var found = List<Cost?>()
  for at, loss in shift.losses {
    invariant found.size == at
      and every i in 0..at { is_share_of(found[i], shift.losses[i], shift, earlier) }

    taken = stopped_between(near, begins + loss.stoppage.from, begins + loss.stoppage.to)
    if taken.is_empty() {
      found.push(loss.cost())
      continue
    }

    seconds = seconds_of(shift, loss)
    var left = List<StoppedSecond>()
    for i, stopped in seconds {
      invariant left == own_seconds(seconds[..i], begins, earlier)

      if not taken.has(begins + stopped.second) { left.push(stopped) }
    }

    found.push(part_of(loss, left))
  }

  found
}

// A share has its stoppage's answer, and just those of its seconds that no earlier shift has as
// stopped. It starts at the first of them.
spec fn is_share_of(found: Cost?, loss: Loss, shift: Kept, earlier: [Kept]) -> Bool {
  seconds = seconds_of(shift, loss)
  (found == loss.cost()
      and every stopped in seconds { not is_down_in(earlier, shift.begins() + stopped.second) })
    or is_part_of(found, loss, own_seconds(seconds, shift.begins(), earlier))
}

spec fn own_seconds(seconds: [StoppedSecond], begins: Int, earlier: [Kept]) -> [StoppedSecond] {
  last = seconds.last() else return []
  rest = own_seconds(seconds[..seconds.size - 1], begins, earlier)
  if is_down_in(earlier, begins + last.second) { rest } else { rest + [last] }
}

spec fn is_part_of(found: Cost?, loss: Loss, seconds: [StoppedSecond]) -> Bool {
  opaque

  part = found else return seconds.size == 0
  seconds.size > 0
    and part.stoppage.from == seconds[0].second
    and part.stoppage.answer == loss.stoppage.answer
    and part.lost == seconds.count(it => not it.is_break)
    and part.on_break == seconds.count(it => it.is_break)
    and part.output == seconds.sum(it => it.output)
}

fn part_of(loss: Loss, seconds: [StoppedSecond]) -> Cost? {
  claim is_part_of(result, loss, seconds)

  Cost {
    stoppage: Stoppage { ..loss.stoppage, from: (try seconds.first()).second },
    lost: seconds.count(it => not it.is_break),
    on_break: seconds.count(it => it.is_break),
    output: seconds.sum(it => it.output),
  }
}

// Whether one of these shifts has the palletizer stopped in this second, counted from 1970.
spec fn is_down_in(shifts: [Kept], moment: Int) -> Bool {
  any shift in shifts { is_down_during(shift, shift.losses, moment) }
}

spec fn is_down_during(shift: Kept, losses: [Loss], moment: Int) -> Bool {
  moment < shift.ends() and any loss in losses {
    any stopped in seconds_of(shift, loss) { shift.begins() + stopped.second == moment }
  }
}

// Those seconds, from `from` up to `to`.
fn stopped_between(shifts: [Kept], from: Int, to: Int) -> Set<Int> {
  claim every moment: Int {
    result.has(moment) == (from <= moment < to and is_down_in(shifts, moment))
  }

  var found = Set<Int>()
  for shift in shifts { add_stopped(shift, from, min(to, shift.ends()), edit found) }

  found
}

fn add_stopped(shift: Kept, from: Int, to: Int, edit found: Set<Int>) {
  proved require to <= shift.ends()
  claim every moment: Int {
    found.has(moment)
      == ((old found).has(moment)
        or (from <= moment < to and is_down_during(shift, shift.losses, moment)))
  }

  if to <= from { return }
  begins = shift.begins()
  for at, loss in shift.losses {
    // `found` has gained just the seconds of the stoppages so far.
    invariant every moment: Int {
      found.has(moment)
        == ((old found).has(moment)
          or (from <= moment < to and is_down_during(shift, shift.losses[..at], moment)))
    }

    if begins + loss.stoppage.to <= from or to <= begins + loss.stoppage.from { continue }
    seconds = seconds_of(shift, loss)
    spec before = found
    for i, stopped in seconds {
      invariant every moment: Int {
        found.has(moment)
          == (before.has(moment)
            or (from <= moment < to
              and any seen in seconds[..i] { begins + seen.second == moment }))
      }

      if from <= begins + stopped.second < to { found.add(begins + stopped.second) }
    }
  }
}
