// Ranks the confirmed causes. All of the times come from the ledger, where they're proved to add
// up.
import fields
import ./layout { Line }
import ./ledger as ledgers { Ledger }
import ./queue { Queue }
import ./reviews { Review, is_nearest_case, whole_cases }
import ./wording { cause_name }

pub data Rank { id: Int, name: Text, machine: Text, seconds: Int, cases: Int, stoppages: Int }
pub Rank is fields.Fields

pub data Report {
  ranks: List<Rank>,
  ledger: Ledger,
  downtime: Int,
  cases: Int,
  unexplained_cases: Int,
}

pub fn Report.of(queue: Queue, all: [Review], line: Line) -> Report {
  claim is_nearest_case(result.cases, all.sum(it => it.output))
  claim is_nearest_case(
    result.unexplained_cases,
    all.sum(it => if it.stoppage.answer is :waiting | :unknown { it.output } else { 0 }),
  )

  ledger = Ledger.of(queue)
  Report {
    ranks: rank(ledger, all, line),
    ledger,
    downtime: queue.downtime(),
    cases: cases_lost(all),
    unexplained_cases: cases_lost(all.filter(it => it.stoppage.cause() is none)),
  }
}

fn rank(ledger: Ledger, all: [Review], line: Line) -> List<Rank> {
  // The ranking leaves none of the explained time out.
  claim result.sum(it => it.seconds) == ledger.explained()
  claim every i in 1..result.size { result[i - 1].seconds >= result[i].seconds }

  var ranks = List<Rank>()
  for cause, seconds in ledger.by_cause {
    invariant ranks.sum(it => it.seconds) + _rest.entry_list().sum(it => it.value)
      == ledger.by_cause.values().sum()

    if seconds == 0 { continue }
    own = all.filter(it => it.lost > 0 and it.stoppage.cause() == cause)
    ranks.push(Rank {
      id: ranks.size,
      name: cause_name(cause, line),
      machine: cause.machine,
      seconds,
      cases: cases_lost(own),
      stoppages: own.size,
    })
  }

  ranks.sort_by(it => (-it.seconds, -it.cases))
  ranks
}

fn cases_lost(group: [Review]) -> Int { whole_cases(group.sum(it => it.output)) }

// Each machine's tag and the seconds that it cost, with the worst first.
pub fn Report.by_machine(self) -> List<(Text, Int)> {
  var totals = Map<Text, Int>()
  for row in @ranks {
    if not row.machine.is_empty() { totals.get_or_insert(row.machine, 0) += row.seconds }
  }

  totals.map((tag, seconds) => (tag, seconds)).sorted_by(total => -total.1)
}
