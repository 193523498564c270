// Charges every stopped second to a cause, a planned break or the unexplained total.
import ./queue { Queue, stoppages_hold_all }
import ./stoppage { Answer, Cause, Stoppage, time_spent }

// All of these are in seconds.
pub data Ledger {
  by_cause: Map<Cause, Int> = Map(),
  breaks: Int = 0,
  waiting: Int = 0,
  unknown: Int = 0,
}

pub fn Ledger.explained(self) -> Int { @by_cause.values().sum() }

// A suggestion explains nothing until the operator has confirmed it.
pub fn Ledger.unexplained(self) -> Int { @waiting + @unknown }

pub fn Ledger.of(queue: Queue) -> Ledger {
  // No second is lost, and none is charged twice.
  claim result.explained() + result.breaks + result.unexplained() == queue.downtime()

  // No machine is blamed for a break, whatever the operator answers.
  claim result.breaks == time_spent(queue.seconds, :on_break)

  // A cause gets the time of the stoppages that she gave it, and of no others.
  claim every cause: Cause {
    (result.by_cause.get(cause) else 0) == time_answered(queue, queue.stoppages, :caused_by(cause))
  }

  claim result.waiting == time_answered(queue, queue.stoppages, :waiting)
  claim result.unknown == time_answered(queue, queue.stoppages, :unknown)

  var ledger = Ledger {}
  for at, stoppage in queue.stoppages {
    invariant ledger.breaks == queue.stoppages[..at].sum(it => it.time_in(queue.seconds, :on_break))
    invariant ledger.by_cause.values().sum() + ledger.waiting + ledger.unknown
      == queue.stoppages[..at].sum(it => it.time_in(queue.seconds, :stopped))
    invariant every cause: Cause {
      (ledger.by_cause.get(cause) else 0)
        == time_answered(queue, queue.stoppages[..at], :caused_by(cause))
    }

    invariant ledger.waiting == time_answered(queue, queue.stoppages[..at], :waiting)
    invariant ledger.unknown == time_answered(queue, queue.stoppages[..at], :unknown)

    ledger.breaks += stoppage.time_in(queue.seconds, :on_break)
    lost = stoppage.time_in(queue.seconds, :stopped)
    match stoppage.answer {
      :waiting => ledger.waiting += lost
      :unknown => ledger.unknown += lost
      :caused_by(cause) => ledger.by_cause.get_or_insert(cause, 0) += lost
    }
  }

  proof stoppages_hold_all(queue, :stopped)
  proof stoppages_hold_all(queue, :on_break)
  ledger
}

pub spec fn time_answered(queue: Queue, stoppages: [Stoppage], answer: Answer) -> Int {
  require every stoppage in stoppages { stoppage.to <= queue.seconds.size }

  stoppages.sum(it => if it.answer == answer { it.time_in(queue.seconds, :stopped) } else { 0 })
}
