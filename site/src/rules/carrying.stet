// Keeps the operator's answers, splits and joins when the log or the line is edited.
import ./layout { Hold }
import ./queue { Queue }
import ./stoppage { State, Stoppage }
import ./timeline { Shift }

// Takes back the stoppages that were saved. If they leave out some of the downtime, it's as if that
// had been added to the log since, and if they don't fit at all, it's grouped afresh.
pub fn reopen(seconds: [State], saved: [Stoppage], hold: Hold) -> Queue {
  claim result.seconds == seconds

  if Queue.restore(seconds, saved) is some(queue) { return queue }
  var fresh = Queue.group(seconds, hold)
  if saved.is_empty() or saved.any(it => it.to > seconds.size) { return fresh }

  var known = List.filled(seconds.size, State.running)
  for stop in saved {
    for second in stop.from..stop.to { known[second] = seconds[second] }
  }

  if Queue.restore(known, saved) is some(earlier) { carry_over(earlier, hold, edit fresh, 0) }
  fresh
}

// The queue for the shift `now`, with what she did to `earlier`, which was the queue for `was`.
pub fn requeue(earlier: Queue, was: Shift, earlier_hold: Hold, now: Shift, hold: Hold) -> Queue {
  var fresh = Queue.group(now.seconds, hold)
  carry_over(earlier, earlier_hold, edit fresh, head_start(was, now))
  fresh
}

// How many seconds before the old log the new one begins. Unless both have dates, the clock leaves
// the day open, and it's the one on which they overlap the most.
fn head_start(was: Shift, now: Shift) -> Int {
  by_clock = was.start - now.start
  if was.date is some(old_date) and now.date is some(new_date) {
    return by_clock + (Int(old_date.day_number()) - Int(new_date.day_number())) * 86_400
  }

  ahead = by_clock.floor_mod(86_400)
  behind = ahead - 86_400
  if overlap(was, now, behind) > overlap(was, now, ahead) { behind } else { ahead }
}

fn overlap(was: Shift, now: Shift, offset: Int) -> Int {
  min(offset + was.seconds.size, now.seconds.size) - max(offset, 0)
}

// Repeats in `fresh` what she did to `earlier`, which was grouped by `earlier_hold`. The new log
// begins `offset` seconds before the old. A stoppage whose stops and runs have changed is left for
// her to answer again.
fn carry_over(earlier: Queue, earlier_hold: Hold, edit fresh: Queue, offset: Int) {
  untouched = Queue.group(earlier.seconds, earlier_hold).stoppages
  for before in earlier.stoppages {
    if untouched.has(before) { continue }
    from = before.from + offset
    if from < 0 { continue }
    after = Stoppage { ..before, from, to: before.to + offset }
    if looks_the_same(before, earlier.seconds, after, fresh.seconds) { impose(after, edit fresh) }
  }
}

// This compares the second on either side too, wherever both logs have one.
fn looks_the_same(
  before: Stoppage,
  old_seconds: [State],
  after: Stoppage,
  new_seconds: [State],
) -> Bool {
  if after.to > new_seconds.size { return false }
  for step in -1..=after.to - after.from {
    was = old_seconds.get(before.from + step) else continue
    now = new_seconds.get(after.from + step) else continue
    if (was == :running) != (now == :running) { return false }
  }

  true
}

// This only splits, joins and answers, so it can't break the queue's rules.
fn impose(wanted: Stoppage, edit queue: Queue) {
  for edge in [wanted.from, wanted.to] {
    if queue.stoppages.find_where(it => it.can_split_at(edge)) is some(at) { queue.split(at, edge) }
  }

  index = queue.stoppages.find_where(it => it.covers(wanted.from))
    else panic("that second is a stopped one")
  while queue.stoppages[index].to < wanted.to { queue.join(index + 1) }
  queue.answer(index, wanted.answer)
}
