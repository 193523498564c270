// Keeps the operator's answers, splits and joins when the log or the line is edited.
//
// Whatever is called `earlier` is from before the edit, and anything else is from after it. The new
// log begins `offset` seconds ahead of the earlier one. `before` and `after` are a join's sides.
import ./carried {
  has_all_answers_of, has_all_joins_of, has_downtime, has_only_answers_of, has_same_stop,
  have_same_answers, is_amid_downtime, is_carried, is_first_after, is_moved, is_unchanged,
  may_begin_at, stands_for,
}
import ./layout { Hold }
import ./queue {
  Queue, are_stoppages_of, begin_as_before, has_stopped_ends, is_join_in, is_running,
}
import ./stoppage { Join, State, Stoppage }
import ./timeline { Shift }

// The queue for an edited shift, with what she did to the earlier one.
pub fn requeue(
  earlier: Queue,
  earlier_shift: Shift,
  earlier_hold: Hold,
  shift: Shift,
  hold: Hold,
) -> Queue {
  spec offset = head_start(earlier_shift, shift)
  claim result.seconds == shift.seconds
  claim has_only_answers_of(result.stoppages, shift.seconds, hold, earlier, offset)
  claim has_all_answers_of(result.stoppages, shift.seconds, hold, earlier, offset)

  // An edit never undoes a join, and cuts a stoppage elsewhere only at a run that now holds. The
  // later part gets a suggestion of its own, which could be an alarm from during the first.
  claim has_all_joins_of(result.joins, shift.seconds, earlier, offset)
  claim every stop in result.stoppages {
    may_begin_at(stop.from, shift.seconds, hold, earlier, offset)
  }

  var fresh = Queue.group(shift.seconds, hold)
  carry_over(earlier, earlier_hold, edit fresh, hold, head_start(earlier_shift, shift))
  fresh
}

// Repeats in `fresh`, which has just been grouped, what she did to `earlier`. A stoppage whose
// stops and runs have changed is left for her to answer again.
fn carry_over(earlier: Queue, earlier_hold: Hold, edit fresh: Queue, hold: Hold, offset: Int) {
  proved require every stop in fresh.stoppages {
    not has_downtime(fresh.seconds, stop.from - hold, stop.from)
  }

  proved require every stop in fresh.stoppages { stop.answer == :waiting }
  claim fresh.seconds == old fresh.seconds
  claim has_only_answers_of(fresh.stoppages, fresh.seconds, hold, earlier, offset)
  claim has_all_answers_of(fresh.stoppages, fresh.seconds, hold, earlier, offset)
  claim has_all_joins_of(fresh.joins, fresh.seconds, earlier, offset)
  claim every stop in fresh.stoppages {
    may_begin_at(stop.from, fresh.seconds, hold, earlier, offset)
  }

  repeat_joins(earlier, edit fresh, offset)

  // These are just as the page grouped them, so they have nothing of hers to repeat. Imposing one
  // would keep it apart from its neighbor, though a longer hold now makes the two one stoppage.
  untouched = Queue.group(earlier.seconds, earlier_hold).stoppages
  for at, earlier_stop in earlier.stoppages {
    invariant every done in earlier.stoppages[..at] {
      if done.answer != :waiting
          and is_unchanged(done, earlier.seconds, old fresh.seconds, hold, offset) {
        any stop in fresh.stoppages { is_moved(done, stop, offset) }
      }
    }

    invariant every stop in fresh.stoppages {
      may_begin_at(stop.from, old fresh.seconds, hold, earlier, offset)
    }

    if untouched.has(earlier_stop) { continue }
    from = earlier_stop.from + offset
    if from < 0 { continue }
    moved = Stoppage { ..earlier_stop, from, to: earlier_stop.to + offset }
    if looks_the_same(earlier_stop, earlier.seconds, moved, fresh.seconds, hold) {
      impose(moved, edit fresh)
    }
  }
}

fn repeat_joins(earlier: Queue, edit fresh: Queue, offset: Int) {
  claim fresh.seconds == old fresh.seconds
  claim has_all_joins_of(fresh.joins, fresh.seconds, earlier, offset)
  claim begin_as_before(fresh.stoppages, old fresh.stoppages)

  for join in earlier.joins {
    if move_join(join, earlier, fresh.seconds, offset) is some(moved) { fresh.join_across(moved) }
  }
}

// The same join in the new log, at the nearest stopped second that each side still has.
fn move_join(join: Join, earlier: Queue, seconds: [State], offset: Int) -> Join? {
  claim if result is some(moved) {
    any whole in earlier.stoppages {
      whole.holds(join) and stands_for(moved, join, whole, earlier.seconds, seconds, offset)
    }
  } else {
    is_carried(join, [], seconds, earlier, offset)
  }

  whole =
    earlier.stoppages.first_where(it => it.holds(join)) else panic("each join is in a stoppage")
  var before = join.before, after = join.after
  while not is_still_down(earlier.seconds, seconds, offset, before) {
    invariant whole.from <= before <= join.before
    invariant not has_same_stop(earlier.seconds, seconds, offset, before + 1, join.before + 1)

    if before == whole.from { return none }
    before -= 1
  }

  while not is_still_down(earlier.seconds, seconds, offset, after) {
    invariant join.after <= after < whole.to
    invariant not has_same_stop(earlier.seconds, seconds, offset, join.after, after)

    after += 1
    if after == whole.to { return none }
  }

  Join { before: before + offset, after: after + offset }
}

fn is_still_down(earlier_seconds: [State], seconds: [State], offset: Int, second: Int) -> Bool {
  earlier_seconds.get(second) is some(:stopped | :on_break)
    and seconds.get(second + offset) is some(:stopped | :on_break)
}

// This compares the second on either side too, wherever both logs have one.
fn looks_the_same(
  earlier_stop: Stoppage,
  earlier_seconds: [State],
  stop: Stoppage,
  seconds: [State],
  hold: Hold,
) -> Bool {
  proved require stop.to - stop.from == earlier_stop.to - earlier_stop.from
  claim result
    == is_unchanged(earlier_stop, earlier_seconds, seconds, hold, stop.from - earlier_stop.from)
  claim if result and has_stopped_ends(earlier_stop, earlier_seconds) {
    has_stopped_ends(stop, seconds)
  }

  if stop.to > seconds.size { return false }
  for step in -1..=stop.to - stop.from {
    earlier_state = earlier_seconds.get(earlier_stop.from + step) else continue
    state = seconds.get(stop.from + step) else continue
    if (earlier_state == :running) != (state == :running) { return false }
  }

  (goes_on(earlier_seconds, earlier_stop.from, hold) or not goes_on(seconds, stop.from, hold))
    and (goes_on(earlier_seconds, earlier_stop.to, hold) or not goes_on(seconds, stop.to, hold))
}

// Whether the downtime goes on across this edge, perhaps after a restart that failed.
fn goes_on(seconds: [State], edge: Size, hold: Hold) -> Bool {
  claim result == is_amid_downtime(seconds, edge, hold)

  if edge > seconds.size { return false }
  not is_running(seconds, max(0, edge - hold), edge)
    and not is_running(seconds, edge, min(edge + hold, seconds.size))
}

// This only splits, joins and answers, so it can't break the queue's rules.
fn impose(wanted: Stoppage, edit queue: Queue) {
  proved require has_stopped_ends(wanted, queue.seconds)
  proved require every stop in queue.stoppages { stop.answer == :waiting or stop.to <= wanted.from }
  claim queue.seconds == old queue.seconds
  claim queue.stoppages.has(wanted)
  claim every join in old queue.joins {
    join.is_cut_at(wanted.from) or join.is_cut_at(wanted.to) or queue.joins.has(join)
  }

  claim every stop in old queue.stoppages { stop.answer == :waiting or queue.stoppages.has(stop) }
  claim every stop in queue.stoppages {
    stop.answer == :waiting or stop == wanted or (old queue.stoppages).has(stop)
  }

  claim every stop in queue.stoppages {
    (any whole in old queue.stoppages { whole.from == stop.from })
      or stop.from == wanted.from
      or is_first_after(wanted.to, stop.from, queue.seconds)
  }

  cut_at(wanted.from, edit queue)
  cut_at(wanted.to, edit queue)
  index = queue.make_whole(wanted.from, wanted.to - 1)
  queue.answer(index, wanted.answer)
}

fn cut_at(edge: Size, edit queue: Queue) {
  proved require every stop in queue.stoppages { stop.answer == :waiting or stop.to <= edge }
  claim queue.seconds == old queue.seconds
  claim have_same_answers(queue.stoppages, old queue.stoppages)
  claim every join in old queue.joins { join.is_cut_at(edge) or queue.joins.has(join) }
  claim every stop in queue.stoppages {
    not stop.can_split_at(edge)
      and any whole in old queue.stoppages { whole.from <= stop.from and stop.to <= whole.to }
  }

  claim every stop in queue.stoppages {
    (any whole in old queue.stoppages { whole.from == stop.from })
      or is_first_after(edge, stop.from, queue.seconds)
  }

  if queue.stoppages.find_where(it => it.can_split_at(edge)) is some(at) { queue.split(at, edge) }
}

// How many seconds ahead of the earlier log the new one begins. Unless both have dates, the clock
// leaves the day open, and it's the one on which they overlap the most.
fn head_start(earlier_shift: Shift, shift: Shift) -> Int {
  // A second keeps its time on the clock, and its date if both logs have one.
  claim (shift.start + result - earlier_shift.start).floor_mod(86_400) == 0
  claim if earlier_shift.date is some(earlier_date) and shift.date is some(date) {
    Int(date.day_number()) * 86_400 + shift.start + result
      == Int(earlier_date.day_number()) * 86_400 + earlier_shift.start
  }

  // An edit that leaves the log's first and last times alone moves nothing.
  claim if earlier_shift.start == shift.start
      and earlier_shift.date == shift.date
      and earlier_shift.seconds.size == shift.seconds.size {
    result == 0
  }

  by_clock = earlier_shift.start - shift.start
  if earlier_shift.date is some(earlier_date) and shift.date is some(date) {
    return by_clock + (Int(earlier_date.day_number()) - Int(date.day_number())) * 86_400
  }

  ahead = by_clock.floor_mod(86_400)
  behind = ahead - 86_400
  if overlap(earlier_shift, shift, behind) > overlap(earlier_shift, shift, ahead) {
    behind
  } else {
    ahead
  }
}

fn overlap(earlier_shift: Shift, shift: Shift, offset: Int) -> Int {
  min(offset + earlier_shift.seconds.size, shift.seconds.size) - max(offset, 0)
}

// Takes back the stoppages that were saved. If they leave out some of the downtime, it's as if that
// had been added to the log since, and if they don't fit at all, it's grouped afresh.
pub fn load_queue(seconds: [State], saved: [Stoppage], saved_joins: [Join], hold: Hold) -> Queue {
  claim result.seconds == seconds

  // A queue that was saved for these seconds comes back just as it was.
  claim if are_stoppages_of(saved, seconds) {
    result.stoppages == saved and every join in saved_joins {
      if is_join_in(join, saved, seconds) { result.joins.has(join) }
    }
  }

  // Whatever was saved, an answer is only ever on the stoppage that it was saved with.
  claim every stop in result.stoppages { stop.answer == :waiting or saved.has(stop) }

  if restore(seconds, saved, saved_joins, hold) is some(queue) { return queue }
  var fresh = Queue.group(seconds, hold)
  if saved.is_empty() or saved.any(it => it.to > seconds.size) { return fresh }

  var known = List.filled(seconds.size, State.running)
  for stop in saved {
    for second in stop.from..stop.to { known[second] = seconds[second] }
  }

  if restore(known, saved, saved_joins, hold) is some(earlier) {
    carry_over(earlier, hold, edit fresh, hold, 0)
  }

  fresh
}

// Older saves don't list their joins, so a run that held inside a stoppage is taken for one.
fn restore(seconds: [State], saved: [Stoppage], saved_joins: [Join], hold: Hold) -> Queue? {
  var joins: List<Join> = saved_joins
  for stop in saved {
    var before = stop.from
    for after in stop.from + 1..min(stop.to, seconds.size) {
      if seconds[after] == :running { continue }
      if after - before > hold and not joins.has(Join { before, after }) {
        joins.push(Join { before, after })
      }

      before = after
    }
  }

  Queue.restore(seconds, saved, joins: joins)
}
