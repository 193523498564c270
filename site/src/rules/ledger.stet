// Charges every stopped second to a cause, a planned break or the unexplained total.
import ./reviews { Cost }
import ./stoppage { Answer, Cause }

// All of these are in seconds.
pub data Ledger {
  by_cause: Map<Cause, Int> = Map(),
  breaks: Int = 0,
  waiting: Int = 0,
  unknown: Int = 0,
}

pub fn Ledger.explained(self) -> Int { @by_cause.values().sum() }

// A suggestion explains nothing until the operator has confirmed it.
pub fn Ledger.unexplained(self) -> Int { @waiting + @unknown }

pub fn Ledger.of(costs: [Cost]) -> Ledger {
  // No second is lost, and none is charged twice.
  claim result.explained() + result.unexplained() == costs.sum(it => it.lost)
  claim result.explained() == costs.sum(it => if it.is_explained() { it.lost } else { 0 })
  claim result.unexplained() == costs.sum(it => if it.is_explained() { 0 } else { it.lost })

  // No machine is blamed for a break, whatever the operator answers.
  claim result.breaks == costs.sum(it => it.on_break)

  // A cause gets the time of the stoppages that she gave it, and of no others.
  claim every cause: Cause {
    (result.by_cause.get(cause) else 0) == time_lost(costs, :caused_by(cause))
  }

  claim result.waiting == time_lost(costs, :waiting)
  claim result.unknown == time_lost(costs, :unknown)

  var ledger = Ledger {}
  for at, cost in costs {
    invariant ledger.by_cause.values().sum() + ledger.waiting + ledger.unknown
      == costs[..at].sum(it => it.lost)
    invariant ledger.by_cause.values().sum()
      == costs[..at].sum(it => if it.is_explained() { it.lost } else { 0 })
    invariant ledger.waiting + ledger.unknown
      == costs[..at].sum(it => if it.is_explained() { 0 } else { it.lost })
    invariant ledger.breaks == costs[..at].sum(it => it.on_break)
    invariant every cause: Cause {
      (ledger.by_cause.get(cause) else 0) == time_lost(costs[..at], :caused_by(cause))
    }

    invariant ledger.waiting == time_lost(costs[..at], :waiting)
    invariant ledger.unknown == time_lost(costs[..at], :unknown)

    ledger.breaks += cost.on_break
    match cost.stoppage.answer {
      :waiting => ledger.waiting += cost.lost
      :unknown => ledger.unknown += cost.lost
      :caused_by(cause) => ledger.by_cause.get_or_insert(cause, 0) += cost.lost
    }
  }

  ledger
}

pub spec fn time_lost(costs: [Cost], answer: Answer) -> Int {
  costs.sum(it => if it.stoppage.answer == answer { it.lost } else { 0 })
}
