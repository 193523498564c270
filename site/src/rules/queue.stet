// The queue of stoppages, and the three things that an operator can do to it.
import ./stoppage { Answer, Join, State, Stoppage, time_spent }

part proofs/queue

pub type Queue {
  pub readonly seconds: List<State>,
  pub readonly stoppages: List<Stoppage>,
  pub readonly joins: List<Join> = [],
}
  claim every stoppage in @stoppages { has_stopped_ends(stoppage, @seconds) }
  // Together, these two say that each stopped second is in exactly one stoppage.
  claim are_in_order(@stoppages)
  claim cover_up_to(@stoppages, @seconds, @seconds.size)
  // The two sides of a join are in one stoppage.
  claim every join in @joins { is_join_in(join, @stoppages, @seconds) }

pub fn has_stopped_ends(stoppage: Stoppage, seconds: [State]) -> Bool {
  stoppage.to <= seconds.size
    and seconds[stoppage.from] != :running
    and seconds[stoppage.to - 1] != :running
}

pub fn is_join_in(join: Join, stoppages: [Stoppage], seconds: [State]) -> Bool {
  join.after < seconds.size
    and seconds[join.before] != :running
    and seconds[join.after] != :running
    and stoppages.any(it => it.holds(join))
}

spec fn are_in_order(stoppages: [Stoppage]) -> Bool {
  every later in 0..stoppages.size {
    every earlier in 0..later { stoppages[earlier].to <= stoppages[later].from }
  }
}

spec fn cover_up_to(stoppages: [Stoppage], seconds: [State], end: Int) -> Bool {
  every second in 0..seconds.size {
    if second < end and seconds[second] != :running {
      any i in 0..stoppages.size { stoppages[i].covers(second) }
    }
  }
}

// Groups the stopped seconds into stoppages. A run of less than `hold` seconds is a failed restart,
// which doesn't end its stoppage.
pub fn Queue.group(seconds: [State], hold: Size) -> Queue {
  require hold >= 1
  claim result.seconds == seconds
  claim every i in 1..result.stoppages.size {
    result.stoppages[i].from - result.stoppages[i - 1].to >= hold
  }

  // No stoppage has a run of `hold` seconds inside it.
  claim every stoppage in result.stoppages {
    every second in stoppage.from..stoppage.to {
      any stopped in second..stoppage.to {
        stopped < second + hold and seconds[stopped] != :running
      }
    }
  }

  claim every stoppage in result.stoppages { stoppage.answer == :waiting }

  var stoppages = List<Stoppage>()
  for second, state in seconds {
    if state == :running { continue }
    last = stoppages.size - 1
    if last >= 0 and second - stoppages[last].to < hold {
      stoppages[last].to = second + 1
    } else {
      stoppages.push(Stoppage { from: second, to: second + 1 })
    }
  }

  Queue { seconds, stoppages }
}

// Takes back stoppages that were saved, with the joins that are in them. Returns none if the
// stoppages don't fit these seconds.
pub fn Queue.restore(seconds: [State], stoppages: [Stoppage], joins: [Join] = []) -> Queue? {
  claim if result is some(queue) { queue.seconds == seconds and queue.stoppages == stoppages }
  claim (result is not none) == are_stoppages_of(stoppages, seconds)
  claim if result is some(queue) {
    every join in joins {
      queue.joins.has(join) == is_join_in(join, stoppages, seconds)
    }
  }

  var end: Size = 0
  for at, stoppage in stoppages {
    invariant every i in 0..at {
      stoppages[i].to <= end and has_stopped_ends(stoppages[i], seconds)
    }

    if stoppage.from < end or not has_stopped_ends(stoppage, seconds) { return none }
    if not is_running(seconds, end, stoppage.from) { return none }
    end = stoppage.to
  }

  if not is_running(seconds, end, seconds.size) { return none }
  Queue { seconds, stoppages, joins: joins.filter(it => is_join_in(it, stoppages, seconds)) }
}

// Whether a queue of these seconds could have just these stoppages.
pub spec fn are_stoppages_of(stoppages: [Stoppage], seconds: [State]) -> Bool {
  (every stoppage in stoppages { has_stopped_ends(stoppage, seconds) })
    and are_in_order(stoppages)
    and cover_up_to(stoppages, seconds, seconds.size)
}

pub fn is_running(seconds: [State], from: Size, to: Size) -> Bool {
  require to <= seconds.size
  claim result == every second in from..to { seconds[second] == :running }

  for second in from..to {
    if seconds[second] != :running { return false }
  }

  true
}

// The total of the downtimes that the stoppages show.
pub fn Queue.downtime(self) -> Int {
  // However the queue has been cut up, that's all the time that the palletizer stood still.
  claim result == time_spent(@seconds, :stopped) + time_spent(@seconds, :on_break)

  proof stoppages_hold_all(self, :stopped)
  proof stoppages_hold_all(self, :on_break)
  @stoppages.sum(it => it.time_in(@seconds, :stopped))
    + @stoppages.sum(it => it.time_in(@seconds, :on_break))
}

pub fn Queue.answer(edit self, index: Size, answer: Answer) {
  require index < @stoppages.size
  claim @seconds == old @seconds
  claim @joins == old @joins
  claim @stoppages
    == (old @stoppages).with_item_at(index, Stoppage { ..old @stoppages[index], answer })

  @stoppages[index].answer = answer
}

// Cuts a stoppage in two at a second inside it. The first part keeps the answer. If the palletizer
// was running at that second, each part is trimmed to the time that it stood still.
pub fn Queue.split(edit self, index: Size, second: Size) {
  require index < @stoppages.size and @stoppages[index].can_split_at(second)
  claim @downtime() == old @downtime()
  claim @seconds == old @seconds and @stoppages.size == old @stoppages.size + 1
  claim every i in 0..index { @stoppages[i] == (old @stoppages)[i] }
  claim every i in index + 2..@stoppages.size { @stoppages[i] == (old @stoppages)[i - 1] }
  claim @stoppages[index].to <= second <= @stoppages[index + 1].from
  claim @stoppages[index].from == old @stoppages[index].from
  claim @stoppages[index + 1].to == old @stoppages[index].to
  claim @stoppages[index].answer == old @stoppages[index].answer
  claim @stoppages[index + 1].answer == :waiting
  claim every join in old @joins { @joins.has(join) == not join.is_cut_at(second) }

  whole = @stoppages[index]
  var end = second
  while @seconds[end - 1] == :running { end -= 1 }

  var start = second
  while @seconds[start] == :running { start += 1 }

  @stoppages[index].to = end
  @stoppages.insert(index + 1, Stoppage { from: start, to: whole.to })
  @joins.retain(it => it.after < second or second <= it.before)
}

// Makes a stoppage part of the one before it, whose answer then stands for both.
pub fn Queue.join(edit self, index: Size) {
  require 1 <= index < @stoppages.size
  claim @downtime() == old @downtime()
  claim @seconds == old @seconds and @stoppages.size == old @stoppages.size - 1
  claim every i in 0..index - 1 { @stoppages[i] == (old @stoppages)[i] }
  claim every i in index..@stoppages.size { @stoppages[i] == (old @stoppages)[i + 1] }
  claim @stoppages[index - 1].from == old @stoppages[index - 1].from
  claim @stoppages[index - 1].to == old @stoppages[index].to
  claim @stoppages[index - 1].answer == old @stoppages[index - 1].answer
  claim any join in @joins {
    join.before == old @stoppages[index - 1].to - 1 and join.after == old @stoppages[index].from
  }

  claim every join in old @joins { @joins.has(join) }

  later = @stoppages.remove(index)
  @joins.push(Join { before: @stoppages[index - 1].to - 1, after: later.from })
  @stoppages[index - 1].to = later.to
}

// Puts two stopped seconds in one stoppage, along with any stop between them. Returns its index.
pub fn Queue.make_whole(edit self, first: Size, last: Size) -> Size {
  require first <= last < @seconds.size
  require @seconds[first] != :running and @seconds[last] != :running
  claim @seconds == old @seconds
  claim every join in old @joins { @joins.has(join) }
  claim begin_as_before(@stoppages, old @stoppages)
  claim result < @stoppages.size
    and @stoppages[result].covers(first)
    and @stoppages[result].covers(last)
  claim any stop in old @stoppages { stop.covers(last) and stop.to == @stoppages[result].to }

  // The stoppages to either side are left alone.
  claim every stop in old @stoppages {
    if stop.to <= first or last < stop.from { @stoppages.has(stop) }
  }

  claim every i, stop in @stoppages { i == result or (old @stoppages).has(stop) }

  index = @stoppages.find_where(it => it.covers(first)) else panic("that second is a stopped one")
  while @stoppages[index].to <= last { @join(index + 1) }

  index
}

// Makes a join's two sides one stoppage, and records the join even if they already are.
pub fn Queue.join_across(edit self, join: Join) {
  require join.after < @seconds.size
  require @seconds[join.before] != :running and @seconds[join.after] != :running
  claim @seconds == old @seconds
  claim @joins.has(join) and every other in old @joins { @joins.has(other) }
  claim begin_as_before(@stoppages, old @stoppages)

  _ = @make_whole(join.before, join.after)
  if not @joins.has(join) { @joins.push(join) }
}

// Each stoppage has the start and the answer that one had before.
pub spec fn begin_as_before(stoppages: [Stoppage], earlier: [Stoppage]) -> Bool {
  every stop in stoppages {
    any before in earlier { before.from == stop.from and before.answer == stop.answer }
  }
}

// The stoppages hold all the time that was spent in a stopped state, and none of it twice.
pub proof fn stoppages_hold_all(queue: Queue, state: State) {
  require state != :running
  claim queue.stoppages.sum(it => it.time_in(queue.seconds, state))
    == time_spent(queue.seconds, state)

  hold_all_up_to(queue.stoppages, queue.seconds, queue.seconds.size, state)
}

// The same goes for any cost that only a stopped second has.
pub proof fn stoppages_bear_all(queue: Queue, cost: fn(Int) -> Int) {
  require every second, state in queue.seconds {
    if state == :running { cost(second) == 0 }
  }

  claim queue.stoppages.sum(it => range_list(it.from, it.to).sum(cost))
    == range_list(0, queue.seconds.size).sum(cost)

  bear_all_up_to(queue.stoppages, queue.seconds, queue.seconds.size, cost)
}
