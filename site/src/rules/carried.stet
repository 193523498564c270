// What it means for her answers, splits and joins to outlast an edit, for the claims in
// carrying.stet to judge the code by. None of this is run, and its names mean what they do there.
import ./queue { Queue }
import ./stoppage { Join, State, Stoppage }

// Each answer is one that she gave to the very same seconds, whose stops and runs haven't changed.
pub spec fn has_only_answers_of(
  stoppages: [Stoppage],
  seconds: [State],
  hold: Int,
  earlier: Queue,
  offset: Int,
) -> Bool {
  every stop in stoppages {
    stop.answer == :waiting or any earlier_stop in earlier.stoppages {
      is_moved(earlier_stop, stop, offset)
        and is_unchanged(earlier_stop, earlier.seconds, seconds, hold, offset)
    }
  }
}

// Each stoppage that she answered is still there with its answer, unless it has changed.
pub spec fn has_all_answers_of(
  stoppages: [Stoppage],
  seconds: [State],
  hold: Int,
  earlier: Queue,
  offset: Int,
) -> Bool {
  every earlier_stop in earlier.stoppages {
    if earlier_stop.answer != :waiting
        and is_unchanged(earlier_stop, earlier.seconds, seconds, hold, offset) {
      any stop in stoppages { is_moved(earlier_stop, stop, offset) }
    }
  }
}

pub spec fn has_all_joins_of(joins: [Join], seconds: [State], earlier: Queue, offset: Int) -> Bool {
  every join in earlier.joins { is_carried(join, joins, seconds, earlier, offset) }
}

// If each side of this join still has a stopped second, the two sides are joined at such seconds.
pub spec fn is_carried(
  join: Join,
  joins: [Join],
  seconds: [State],
  earlier: Queue,
  offset: Int,
) -> Bool {
  every whole in earlier.stoppages {
    if whole.holds(join)
        and has_same_stop(earlier.seconds, seconds, offset, whole.from, join.before + 1)
        and has_same_stop(earlier.seconds, seconds, offset, join.after, whole.to) {
      any moved in joins {
        stands_for(moved, join, whole, earlier.seconds, seconds, offset)
      }
    }
  }
}

pub spec fn has_same_stop(
  earlier_seconds: [State],
  seconds: [State],
  offset: Int,
  from: Int,
  to: Int,
) -> Bool {
  any second in 0..earlier_seconds.size {
    from <= second < to and is_down_in_both(earlier_seconds, seconds, offset, second)
  }
}

pub spec fn stands_for(
  moved: Join,
  join: Join,
  whole: Stoppage,
  earlier_seconds: [State],
  seconds: [State],
  offset: Int,
) -> Bool {
  whole.from <= moved.before - offset <= join.before
    and join.after <= moved.after - offset < whole.to
    and is_down_in_both(earlier_seconds, seconds, offset, moved.before - offset)
    and is_down_in_both(earlier_seconds, seconds, offset, moved.after - offset)
}

spec fn is_down_in_both(
  earlier_seconds: [State],
  seconds: [State],
  offset: Int,
  second: Int,
) -> Bool {
  0 <= second < earlier_seconds.size
    and 0 <= second + offset < seconds.size
    and earlier_seconds[second] != :running
    and seconds[second + offset] != :running
}

// A stoppage begins after a run that held, or else after a cut that `earlier` had too.
pub spec fn may_begin_at(
  from: Int,
  seconds: [State],
  hold: Int,
  earlier: Queue,
  offset: Int,
) -> Bool {
  not has_downtime(seconds, from - hold, from) or any edge in from - hold..=from {
    not has_downtime(seconds, edge, from) and is_cut_at(earlier, edge - offset, hold)
  }
}

spec fn is_cut_at(queue: Queue, edge: Int, hold: Int) -> Bool {
  is_amid_downtime(queue.seconds, edge, hold)
    and every stop in queue.stoppages { not stop.can_split_at(edge) }
}

// Whether there's downtime within `hold` seconds of this edge on both sides.
pub spec fn is_amid_downtime(seconds: [State], edge: Int, hold: Int) -> Bool {
  has_downtime(seconds, edge - hold, edge) and has_downtime(seconds, edge, edge + hold)
}

pub spec fn has_downtime(seconds: [State], from: Int, to: Int) -> Bool {
  any second in 0..seconds.size { from <= second < to and seconds[second] != :running }
}

pub spec fn is_moved(earlier_stop: Stoppage, stop: Stoppage, offset: Int) -> Bool {
  stop.from == earlier_stop.from + offset
    and stop.to == earlier_stop.to + offset
    and stop.answer == earlier_stop.answer
}

// The new log has all of this stoppage, and doesn't carry it on at either end. The two agree on it,
// and on the second to either side.
pub spec fn is_unchanged(
  earlier_stop: Stoppage,
  earlier_seconds: [State],
  seconds: [State],
  hold: Int,
  offset: Int,
) -> Bool {
  opaque

  earlier_stop.from + offset >= 0
    and earlier_stop.to + offset <= seconds.size
    and (every edge in [earlier_stop.from, earlier_stop.to] {
      if is_amid_downtime(seconds, edge + offset, hold) {
        is_amid_downtime(earlier_seconds, edge, hold)
      }
    })
    and every second in earlier_stop.from - 1..=earlier_stop.to {
      if 0 <= second < earlier_seconds.size and 0 <= second + offset < seconds.size {
        (earlier_seconds[second] == :running) == (seconds[second + offset] == :running)
      }
    }
}

// The rest are steps on the way to those claims.
pub spec fn is_first_after(edge: Int, from: Int, seconds: [State]) -> Bool {
  edge <= from and not has_downtime(seconds, edge, from)
}

pub spec fn have_same_answers(these: [Stoppage], those: [Stoppage]) -> Bool {
  (every stop in these { stop.answer == :waiting or those.has(stop) })
    and every stop in those { stop.answer == :waiting or these.has(stop) }
}
