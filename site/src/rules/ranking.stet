// Ranks the confirmed causes. All of the times come from the ledger, where they're proved to add
// up.
import fields
import ./layout { Line }
import ./ledger as ledgers { Ledger, time_answered }
import ./queue { Queue }
import ./reviews { Review, is_nearest_case, whole_cases }
import ./stoppage { Cause, time_spent }
import ./wording { cause_name }

pub data Rank { id: Int, cause: Cause, name: Text, seconds: Int, cases: Int, stoppages: Int }
pub Rank is fields.Fields

pub data Report {
  ranks: List<Rank>,
  ledger: Ledger,
  downtime: Int,
  cases: Int,
  unexplained_cases: Int,
}

pub fn Report.of(queue: Queue, all: [Review], line: Line) -> Report {
  // The three totals add up to the downtime, and the rows to the explained total.
  claim result.downtime == queue.downtime()
  claim result.ledger.breaks == time_spent(queue.seconds, :on_break)
  claim result.ranks.sum(it => it.seconds) + result.ledger.breaks + result.ledger.unexplained()
    == result.downtime

  // Each row has the time and the cases of the stoppages that she gave its cause, and of no others.
  claim every row in result.ranks {
    row.seconds == time_answered(queue, queue.stoppages, :caused_by(row.cause))
      and row.seconds != 0
      and row.has_own_figures(all, line)
  }

  // Each cause that cost any time has just one row.
  claim every cause: Cause {
    if time_answered(queue, queue.stoppages, :caused_by(cause)) > 0 {
      result.ranks.count(it => it.cause == cause) == 1
    }
  }

  claim every i in 1..result.ranks.size { result.ranks[i - 1].may_precede(result.ranks[i]) }

  claim is_nearest_case(result.cases, all.sum(it => it.output))
  claim is_nearest_case(
    result.unexplained_cases,
    all.sum(it => if it.stoppage.answer is :waiting | :unknown { it.output } else { 0 }),
  )

  ledger = Ledger.of(queue)
  Report {
    ranks: rank(ledger, all, line),
    ledger,
    downtime: queue.downtime(),
    cases: cases_lost(all),
    unexplained_cases: cases_lost(all.filter(it => it.stoppage.cause() is none)),
  }
}

spec fn Rank.has_own_figures(self, all: [Review], line: Line) -> Bool {
  opaque

  own = all.filter(it => it.lost > 0 and it.stoppage.answer == :caused_by(@cause))
  @name == cause_name(@cause, line)
    and @stoppages == own.size
    and is_nearest_case(@cases, own.sum(it => it.output))
}

// The most time comes first, and in a tie the most cases.
pub spec fn Rank.may_precede(self, next: Rank) -> Bool {
  @seconds > next.seconds or (@seconds == next.seconds and @cases >= next.cases)
}

fn rank(ledger: Ledger, all: [Review], line: Line) -> List<Rank> {
  // The ranking leaves none of the explained time out.
  claim result.sum(it => it.seconds) == ledger.explained()
  claim every i in 1..result.size { result[i - 1].may_precede(result[i]) }
  claim every row in result {
    ledger.by_cause.get(row.cause) == row.seconds
      and row.seconds != 0
      and row.has_own_figures(all, line)
  }

  claim every cause, seconds in ledger.by_cause {
    if seconds != 0 { result.count(it => it.cause == cause) == 1 }
  }

  var ranks = List<Rank>()
  for cause, seconds in ledger.by_cause {
    invariant ranks.sum(it => it.seconds) + _rest.entry_list().sum(it => it.value)
      == ledger.by_cause.values().sum()

    invariant every other: Cause {
      ranks.count(it => it.cause == other)
        == if (ledger.by_cause.get(other) else 0) != 0 and not _rest.has(other) { 1 } else { 0 }
    }

    if seconds != 0 { ranks.push(Rank.of(ranks.size, cause, seconds, all, line)) }
  }

  ranks.sort_by(it => (-it.seconds, -it.cases))
  ranks
}

fn Rank.of(id: Int, cause: Cause, seconds: Int, all: [Review], line: Line) -> Rank {
  claim result.cause == cause and result.seconds == seconds and result.has_own_figures(all, line)

  own = all.filter(it => it.lost > 0 and it.stoppage.cause() == cause)
  Rank {
    id,
    cause,
    name: cause_name(cause, line),
    seconds,
    cases: cases_lost(own),
    stoppages: own.size,
  }
}

fn cases_lost(group: [Review]) -> Int { whole_cases(group.sum(it => it.output)) }

// Each machine's tag and the seconds that it cost, with the worst first.
pub fn Report.by_machine(self) -> List<(Text, Int)> {
  claim every total in result { total.1 == time_of_machine(@ranks, total.0) }
  claim every row in @ranks {
    row.cause.machine.is_empty() or any total in result { total.0 == row.cause.machine }
  }

  claim every i in 1..result.size { result[i - 1].1 >= result[i].1 }

  var totals = Map<Text, Int>()
  for at, row in @ranks {
    invariant every tag: Text {
      (totals.get(tag) else 0)
        == if tag.is_empty() { 0 } else { time_of_machine(@ranks[..at], tag) }
    }

    invariant every tag, _ in totals { not tag.is_empty() }
    invariant every seen in @ranks[..at] {
      seen.cause.machine.is_empty() or totals.has(seen.cause.machine)
    }

    machine = row.cause.machine
    if not machine.is_empty() { totals.get_or_insert(machine, 0) += row.seconds }
  }

  totals.map((tag, seconds) => (tag, seconds)).sorted_by(total => -total.1)
}

spec fn time_of_machine(ranks: [Rank], tag: Str) -> Int {
  ranks.sum(it => if it.cause.machine == tag { it.seconds } else { 0 })
}
