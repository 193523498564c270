part of queue

// This is an induction on the last stoppage. The seconds up to `end` are those before that one,
// those in it, and a run after it.
proof fn hold_all_up_to(stoppages: [Stoppage], seconds: [State], end: Size, state: State) {
  require state != :running and end <= seconds.size
  require every stoppage in stoppages { stoppage.to <= end }
  require are_in_order(stoppages) and cover_up_to(stoppages, seconds, end)
  claim stoppages.sum(it => it.time_in(seconds, state)) == time_spent(seconds[..end], state)

  if stoppages.last() is some(last) {
    hold_all_up_to(stoppages[..stoppages.size - 1], seconds, last.from, state)
  }
}

// This is the same induction.
proof fn bear_all_up_to(stoppages: [Stoppage], seconds: [State], end: Size, cost: fn(Int) -> Int) {
  require end <= seconds.size
  require every second, state in seconds {
    if state == :running { cost(second) == 0 }
  }

  require every stoppage in stoppages { stoppage.to <= end }
  require are_in_order(stoppages) and cover_up_to(stoppages, seconds, end)
  claim stoppages.sum(it => range_list(it.from, it.to).sum(cost)) == range_list(0, end).sum(cost)

  if stoppages.last() is some(last) {
    bear_all_up_to(stoppages[..stoppages.size - 1], seconds, last.from, cost)
    prove range_list(0, end)
      == range_list(0, last.from) + range_list(last.from, last.to) + range_list(last.to, end)
    prove range_list(last.to, end).sum(cost) == 0
  }
}
