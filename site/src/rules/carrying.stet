// Keeps the operator's answers, splits and joins when the log or the line is edited.
import ./layout { Hold }
import ./queue {
  Queue, are_stoppages_of, begin_as_before, has_stopped_ends, is_join_in, is_running,
}
import ./stoppage { Join, State, Stoppage }
import ./timeline { Shift }

// Takes back the stoppages that were saved. If they leave out some of the downtime, it's as if that
// had been added to the log since, and if they don't fit at all, it's grouped afresh.
pub fn reopen(seconds: [State], saved: [Stoppage], saved_joins: [Join], hold: Hold) -> Queue {
  claim result.seconds == seconds

  // A queue that was saved for these seconds comes back just as it was.
  claim if are_stoppages_of(saved, seconds) {
    result.stoppages == saved and every join in saved_joins {
      if is_join_in(join, saved, seconds) { result.joins.has(join) }
    }
  }

  // Whatever was saved, an answer is only ever on the stoppage that it was saved with.
  claim every stop in result.stoppages { stop.answer == :waiting or saved.has(stop) }

  if restore(seconds, saved, saved_joins, hold) is some(queue) { return queue }
  var fresh = Queue.group(seconds, hold)
  if saved.is_empty() or saved.any(it => it.to > seconds.size) { return fresh }

  var known = List.filled(seconds.size, State.running)
  for stop in saved {
    for second in stop.from..stop.to { known[second] = seconds[second] }
  }

  if restore(known, saved, saved_joins, hold) is some(earlier) {
    carry_over(earlier, hold, edit fresh, hold, 0)
  }

  fresh
}

// Older saves don't list their joins, so a run that held inside a stoppage is taken for one.
fn restore(seconds: [State], saved: [Stoppage], saved_joins: [Join], hold: Hold) -> Queue? {
  var joins: List<Join> = saved_joins
  for stop in saved {
    var before = stop.from
    for after in stop.from + 1..min(stop.to, seconds.size) {
      if seconds[after] == :running { continue }
      if after - before > hold and not joins.has(Join { before, after }) {
        joins.push(Join { before, after })
      }

      before = after
    }
  }

  Queue.restore(seconds, saved, joins: joins)
}

// The queue for the shift `now`, with what she did to `earlier`, which was the queue for `was`.
pub fn requeue(earlier: Queue, was: Shift, earlier_hold: Hold, now: Shift, hold: Hold) -> Queue {
  claim result.seconds == now.seconds
  claim has_only_answers_of(result.stoppages, now.seconds, hold, earlier, head_start(was, now))
  claim has_all_answers_of(result.stoppages, now.seconds, hold, earlier, head_start(was, now))

  // An edit never undoes a join, and cuts a stoppage elsewhere only at a run that now holds. The
  // later part gets a suggestion of its own, which could be an alarm from during the first.
  claim has_all_joins_of(result.joins, now.seconds, earlier, head_start(was, now))
  claim every stop in result.stoppages {
    may_begin_at(stop.from, now.seconds, hold, earlier, head_start(was, now))
  }

  var fresh = Queue.group(now.seconds, hold)
  carry_over(earlier, earlier_hold, edit fresh, hold, head_start(was, now))
  fresh
}

// Each answer is one that she gave to the very same seconds, whose stops and runs haven't changed.
spec fn has_only_answers_of(
  stoppages: [Stoppage],
  seconds: [State],
  hold: Int,
  earlier: Queue,
  offset: Int,
) -> Bool {
  every stop in stoppages {
    stop.answer == :waiting or any before in earlier.stoppages {
      is_moved(before, stop, offset)
        and is_unchanged(before, earlier.seconds, seconds, hold, offset)
    }
  }
}

// Each stoppage that she answered is still there with its answer, unless it has changed.
spec fn has_all_answers_of(
  stoppages: [Stoppage],
  seconds: [State],
  hold: Int,
  earlier: Queue,
  offset: Int,
) -> Bool {
  every before in earlier.stoppages {
    if before.answer != :waiting and is_unchanged(before, earlier.seconds, seconds, hold, offset) {
      any stop in stoppages { is_moved(before, stop, offset) }
    }
  }
}

spec fn has_all_joins_of(joins: [Join], seconds: [State], earlier: Queue, offset: Int) -> Bool {
  every join in earlier.joins { is_carried(join, joins, seconds, earlier, offset) }
}

// If each side of this join still has a stopped second, the two sides are joined at such seconds.
spec fn is_carried(
  join: Join,
  joins: [Join],
  seconds: [State],
  earlier: Queue,
  offset: Int,
) -> Bool {
  every whole in earlier.stoppages {
    if whole.holds(join)
        and has_same_stop(earlier.seconds, seconds, offset, whole.from, join.before + 1)
        and has_same_stop(earlier.seconds, seconds, offset, join.after, whole.to) {
      any now in joins {
        stands_for(now, join, whole, earlier.seconds, seconds, offset)
      }
    }
  }
}

spec fn has_same_stop(was: [State], now: [State], offset: Int, from: Int, to: Int) -> Bool {
  any second in 0..was.size {
    from <= second < to and is_down_in_both(was, now, offset, second)
  }
}

spec fn stands_for(
  later: Join,
  join: Join,
  whole: Stoppage,
  was: [State],
  now: [State],
  offset: Int,
) -> Bool {
  whole.from <= later.before - offset <= join.before
    and join.after <= later.after - offset < whole.to
    and is_down_in_both(was, now, offset, later.before - offset)
    and is_down_in_both(was, now, offset, later.after - offset)
}

spec fn is_down_in_both(was: [State], now: [State], offset: Int, second: Int) -> Bool {
  0 <= second < was.size
    and 0 <= second + offset < now.size
    and was[second] != :running
    and now[second + offset] != :running
}

// A stoppage begins after a run that held, or else after a cut that `earlier` had too.
spec fn may_begin_at(from: Int, seconds: [State], hold: Int, earlier: Queue, offset: Int) -> Bool {
  not has_downtime(seconds, from - hold, from) or any edge in from - hold..=from {
    not has_downtime(seconds, edge, from) and is_cut_at(earlier, edge - offset, hold)
  }
}

spec fn is_cut_at(queue: Queue, edge: Int, hold: Int) -> Bool {
  is_amid_downtime(queue.seconds, edge, hold)
    and every stop in queue.stoppages { not stop.can_split_at(edge) }
}

// Whether there's downtime within `hold` seconds of this edge on both sides.
spec fn is_amid_downtime(seconds: [State], edge: Int, hold: Int) -> Bool {
  has_downtime(seconds, edge - hold, edge) and has_downtime(seconds, edge, edge + hold)
}

spec fn has_downtime(seconds: [State], from: Int, to: Int) -> Bool {
  any second in 0..seconds.size { from <= second < to and seconds[second] != :running }
}

spec fn is_moved(before: Stoppage, after: Stoppage, offset: Int) -> Bool {
  after.from == before.from + offset
    and after.to == before.to + offset
    and after.answer == before.answer
}

// The new log has all of this stoppage, and doesn't carry it on at either end. The two agree on it,
// and on the second to either side.
spec fn is_unchanged(
  stop: Stoppage,
  old_seconds: [State],
  new_seconds: [State],
  hold: Int,
  offset: Int,
) -> Bool {
  opaque

  stop.from + offset >= 0
    and stop.to + offset <= new_seconds.size
    and (every edge in [stop.from, stop.to] {
      if is_amid_downtime(new_seconds, edge + offset, hold) {
        is_amid_downtime(old_seconds, edge, hold)
      }
    })
    and every second in stop.from - 1..=stop.to {
      if 0 <= second < old_seconds.size and 0 <= second + offset < new_seconds.size {
        (old_seconds[second] == :running) == (new_seconds[second + offset] == :running)
      }
    }
}

// How many seconds before the old log the new one begins. Unless both have dates, the clock leaves
// the day open, and it's the one on which they overlap the most.
fn head_start(was: Shift, now: Shift) -> Int {
  // A second keeps its time on the clock, and its date if both logs have one.
  claim (now.start + result - was.start).floor_mod(86_400) == 0
  claim if was.date is some(old_date) and now.date is some(new_date) {
    Int(new_date.day_number()) * 86_400 + now.start + result
      == Int(old_date.day_number()) * 86_400 + was.start
  }

  // An edit that leaves the log's first and last times alone moves nothing.
  claim if was.start == now.start
      and was.date == now.date
      and was.seconds.size == now.seconds.size {
    result == 0
  }

  by_clock = was.start - now.start
  if was.date is some(old_date) and now.date is some(new_date) {
    return by_clock + (Int(old_date.day_number()) - Int(new_date.day_number())) * 86_400
  }

  ahead = by_clock.floor_mod(86_400)
  behind = ahead - 86_400
  if overlap(was, now, behind) > overlap(was, now, ahead) { behind } else { ahead }
}

fn overlap(was: Shift, now: Shift, offset: Int) -> Int {
  min(offset + was.seconds.size, now.seconds.size) - max(offset, 0)
}

// Repeats in `fresh` what she did to `earlier`. Each was grouped by the hold that follows it, and
// the new log begins `offset` seconds before the old. A stoppage whose stops and runs have changed
// is left for her to answer again.
fn carry_over(earlier: Queue, earlier_hold: Hold, edit fresh: Queue, hold: Hold, offset: Int) {
  proved require every stop in fresh.stoppages {
    not has_downtime(fresh.seconds, stop.from - hold, stop.from)
  }

  proved require every stop in fresh.stoppages { stop.answer == :waiting }
  claim fresh.seconds == old fresh.seconds
  claim has_only_answers_of(fresh.stoppages, fresh.seconds, hold, earlier, offset)
  claim has_all_answers_of(fresh.stoppages, fresh.seconds, hold, earlier, offset)
  claim has_all_joins_of(fresh.joins, fresh.seconds, earlier, offset)
  claim every stop in fresh.stoppages {
    may_begin_at(stop.from, fresh.seconds, hold, earlier, offset)
  }

  repeat_joins(earlier, edit fresh, offset)
  spec repeated = fresh.joins.filter(it => is_moved_inside(it, earlier, offset))
  untouched = Queue.group(earlier.seconds, earlier_hold).stoppages
  for at, before in earlier.stoppages {
    invariant every stop in fresh.stoppages {
      stop.answer == :waiting or any i in 0..at {
        is_moved(earlier.stoppages[i], stop, offset)
          and is_unchanged(earlier.stoppages[i], earlier.seconds, old fresh.seconds, hold, offset)
      }
    }

    invariant every done in earlier.stoppages[..at] {
      if done.answer != :waiting
          and is_unchanged(done, earlier.seconds, old fresh.seconds, hold, offset) {
        any stop in fresh.stoppages { is_moved(done, stop, offset) }
      }
    }

    invariant every stop in fresh.stoppages {
      may_begin_at(stop.from, old fresh.seconds, hold, earlier, offset)
    }

    invariant every join in repeated { fresh.joins.has(join) }

    if untouched.has(before) { continue }
    from = before.from + offset
    if from < 0 { continue }
    after = Stoppage { ..before, from, to: before.to + offset }
    if looks_the_same(before, earlier.seconds, after, fresh.seconds, hold) {
      impose(after, edit fresh)
    }
  }
}

spec fn is_moved_inside(join: Join, earlier: Queue, offset: Int) -> Bool {
  any whole in earlier.stoppages {
    whole.from <= join.before - offset and join.after - offset < whole.to
  }
}

fn repeat_joins(earlier: Queue, edit fresh: Queue, offset: Int) {
  claim fresh.seconds == old fresh.seconds
  claim has_all_joins_of(fresh.joins, fresh.seconds, earlier, offset)
  claim begin_as_before(fresh.stoppages, old fresh.stoppages)

  for join in earlier.joins {
    if move_join(join, earlier, fresh.seconds, offset) is some(moved) { fresh.join_across(moved) }
  }
}

// The same join in the new log, at the nearest stopped second that each side still has.
fn move_join(join: Join, earlier: Queue, seconds: [State], offset: Int) -> Join? {
  claim if result is some(moved) {
    any whole in earlier.stoppages {
      whole.holds(join) and stands_for(moved, join, whole, earlier.seconds, seconds, offset)
    }
  } else {
    is_carried(join, [], seconds, earlier, offset)
  }

  whole =
    earlier.stoppages.first_where(it => it.holds(join)) else panic("each join is in a stoppage")
  var before = join.before, after = join.after
  while not is_still_down(earlier.seconds, seconds, offset, before) {
    invariant whole.from <= before <= join.before
    invariant not has_same_stop(earlier.seconds, seconds, offset, before + 1, join.before + 1)

    if before == whole.from { return none }
    before -= 1
  }

  while not is_still_down(earlier.seconds, seconds, offset, after) {
    invariant join.after <= after < whole.to
    invariant not has_same_stop(earlier.seconds, seconds, offset, join.after, after)

    after += 1
    if after == whole.to { return none }
  }

  Join { before: before + offset, after: after + offset }
}

fn is_still_down(was: [State], now: [State], offset: Int, second: Int) -> Bool {
  was.get(second) is some(:stopped | :on_break)
    and now.get(second + offset) is some(:stopped | :on_break)
}

// This compares the second on either side too, wherever both logs have one.
fn looks_the_same(
  before: Stoppage,
  old_seconds: [State],
  after: Stoppage,
  new_seconds: [State],
  hold: Hold,
) -> Bool {
  proved require after.to - after.from == before.to - before.from
  claim result == is_unchanged(before, old_seconds, new_seconds, hold, after.from - before.from)
  claim if result and has_stopped_ends(before, old_seconds) { has_stopped_ends(after, new_seconds) }

  if after.to > new_seconds.size { return false }
  for step in -1..=after.to - after.from {
    was = old_seconds.get(before.from + step) else continue
    now = new_seconds.get(after.from + step) else continue
    if (was == :running) != (now == :running) { return false }
  }

  (goes_on(old_seconds, before.from, hold) or not goes_on(new_seconds, after.from, hold))
    and (goes_on(old_seconds, before.to, hold) or not goes_on(new_seconds, after.to, hold))
}

// Whether the downtime goes on across this edge, perhaps after a restart that failed.
fn goes_on(seconds: [State], edge: Size, hold: Hold) -> Bool {
  claim result == is_amid_downtime(seconds, edge, hold)

  if edge > seconds.size { return false }
  not is_running(seconds, max(0, edge - hold), edge)
    and not is_running(seconds, edge, min(edge + hold, seconds.size))
}

// This only splits, joins and answers, so it can't break the queue's rules.
fn impose(wanted: Stoppage, edit queue: Queue) {
  proved require has_stopped_ends(wanted, queue.seconds)
  proved require every stop in queue.stoppages { stop.answer == :waiting or stop.to <= wanted.from }
  claim queue.seconds == old queue.seconds
  claim queue.stoppages.has(wanted)
  claim every join in old queue.joins {
    join.is_cut_at(wanted.from) or join.is_cut_at(wanted.to) or queue.joins.has(join)
  }

  claim every stop in old queue.stoppages { stop.answer == :waiting or queue.stoppages.has(stop) }
  claim every stop in queue.stoppages {
    stop.answer == :waiting or stop == wanted or (old queue.stoppages).has(stop)
  }

  claim every stop in queue.stoppages {
    (any whole in old queue.stoppages { whole.from == stop.from })
      or stop.from == wanted.from
      or is_first_after(wanted.to, stop.from, queue.seconds)
  }

  cut_at(wanted.from, edit queue)
  cut_at(wanted.to, edit queue)
  index = queue.stoppages.find_where(it => it.covers(wanted.from))
    else panic("that second is a stopped one")
  while queue.stoppages[index].to < wanted.to {
    invariant index < queue.stoppages.size and queue.stoppages[index].from == wanted.from
    invariant every stop in queue.stoppages { not stop.can_split_at(wanted.to) }
    invariant have_same_answers(queue.stoppages, old queue.stoppages)

    queue.join(index + 1)
  }

  queue.answer(index, wanted.answer)
}

fn cut_at(edge: Size, edit queue: Queue) {
  proved require every stop in queue.stoppages { stop.answer == :waiting or stop.to <= edge }
  claim queue.seconds == old queue.seconds
  claim have_same_answers(queue.stoppages, old queue.stoppages)
  claim every join in old queue.joins { join.is_cut_at(edge) or queue.joins.has(join) }
  claim every stop in queue.stoppages {
    not stop.can_split_at(edge)
      and any whole in old queue.stoppages { whole.from <= stop.from and stop.to <= whole.to }
  }

  claim every stop in queue.stoppages {
    (any whole in old queue.stoppages { whole.from == stop.from })
      or is_first_after(edge, stop.from, queue.seconds)
  }

  if queue.stoppages.find_where(it => it.can_split_at(edge)) is some(at) { queue.split(at, edge) }
}

spec fn is_first_after(edge: Int, from: Int, seconds: [State]) -> Bool {
  edge <= from and not has_downtime(seconds, edge, from)
}

spec fn have_same_answers(these: [Stoppage], those: [Stoppage]) -> Bool {
  (every stop in these { stop.answer == :waiting or those.has(stop) })
    and every stop in those { stop.answer == :waiting or these.has(stop) }
}
