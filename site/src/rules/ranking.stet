// Ranks the confirmed causes, of one shift or of History's.
import fields
import ./layout { Line }
import ./ledger as ledgers { Ledger, time_lost }
import ./reviews { Cost, Output, Review, is_nearest_case, whole_cases }
import ./stoppage { Cause }
import ./wording { cause_name }

// A row has the stoppages that share its `key`, which tells it from the others and is never shown.
pub data Rank { id: Int, key: Cause, name: Text, seconds: Int, cases: Int, stoppages: Int }
pub Rank is fields.Fields

pub data Report {
  ranks: List<Rank>,
  ledger: Ledger,
  downtime: Int,
  cases: Int,
  unexplained_cases: Int,
}

// One shift's ranking. causes.respell has given each of its causes one spelling, so an answer can
// be its own key.
pub fn Report.of(all: [Review], line: Line) -> Report {
  spec costs = all.map(it => it.cost())
  claim result.has_totals_of(costs)
  claim is_nearest_case(result.cases, all.sum(it => it.output))
  claim result.ranks.sum(it => it.seconds) == result.ledger.explained()

  // Each row has the time and the cases of the stoppages that she gave its cause, and of no others.
  claim every row in result.ranks {
    row.name == cause_name(row.key, line)
      and row.seconds == time_lost(costs, :caused_by(row.key))
      and row.has_figures_of(
        costs.filter(it => it.lost > 0 and it.stoppage.answer == :caused_by(row.key))
      )
  }

  // Each cause that cost any time has just one row.
  claim every cause: Cause {
    if time_lost(costs, :caused_by(cause)) > 0 { result.ranks.count(it => it.key == cause) == 1 }
  }

  claim every i in 1..result.ranks.size { result.ranks[i - 1].may_precede(result.ranks[i]) }

  own = all.map(it => it.cost())
  tallies = tally(own, it => it.stoppage.cause())
  prove every cause: Cause {
    own.filter(it => it.lost > 0 and it.stoppage.cause() == cause).sum(it => it.lost)
      == time_lost(own, :caused_by(cause))
  }

  add_up(own, rank(tallies, it => cause_name(it, line)))
}

// The five totals follow from the costs alone, however those have been ranked.
pub fn add_up(costs: [Cost], take ranks: List<Rank>) -> Report {
  claim result.has_totals_of(costs) and result.ranks == ranks

  Report {
    ranks,
    ledger: Ledger.of(costs),
    downtime: costs.sum(it => it.lost) + costs.sum(it => it.on_break),
    cases: whole_cases(costs.sum(it => it.output)),
    unexplained_cases: whole_cases(costs.sum(it => if it.stoppage.cause() is none {
      it.output
    } else {
      0
    })),
  }
}

pub data Tally { seconds: Int = 0, output: Output = 0, stoppages: Int = 0 }

// The keys come in the order that `key_of` first gave them, even for a stoppage that lost no time.
pub fn tally(costs: [Cost], key_of: pure fn(Cost) -> Cause?) -> Map<Cause, Tally> {
  claim result.values().sum(it => it.seconds)
    == costs.sum(it => if key_of(it) is none { 0 } else { it.lost })
  claim every key: Cause {
    is_tally_of(result.get(key), costs.filter(it => it.lost > 0 and key_of(it) == key))
  }

  claim every cost in costs {
    if cost.lost > 0 and key_of(cost) is some(key) { (result.get(key)?.seconds else 0) > 0 }
  }

  var tallies = Map<Cause, Tally>()
  for at, cost in costs {
    invariant tallies.values().sum(it => it.seconds)
      == costs[..at].sum(it => if key_of(it) is none { 0 } else { it.lost })
    invariant every key: Cause {
      is_tally_of(tallies.get(key), costs[..at].filter(it => it.lost > 0 and key_of(it) == key))
    }

    invariant every seen in costs[..at] {
      if seen.lost > 0 and key_of(seen) is some(key) { (tallies.get(key)?.seconds else 0) > 0 }
    }

    prove every other: Cause {
      costs[..at + 1].filter(it => it.lost > 0 and key_of(it) == other)
        == costs[..at].filter(it => it.lost > 0 and key_of(it) == other)
          + if cost.lost > 0 and key_of(cost) == other { [cost] } else { [] }
    }

    edit total = tallies.get_or_insert(key_of(cost) else continue, Tally {})
    if cost.lost == 0 { continue }
    total.seconds += cost.lost
    total.output += cost.output
    total.stoppages += 1
  }

  tallies
}

// Makes a row for each key that cost any time. Rows that tie stay in the order of their tallies.
pub fn rank(tallies: Map<Cause, Tally>, name_of: pure fn(Cause) -> Text) -> List<Rank> {
  claim result.sum(it => it.seconds) == tallies.values().sum(it => it.seconds)
  claim every i in 1..result.size { result[i - 1].may_precede(result[i]) }
  claim every row in result {
    tallies.get(row.key) is some(total)
      and row.name == name_of(row.key)
      and row.seconds == total.seconds
      and row.seconds != 0
      and row.stoppages == total.stoppages
      and is_nearest_case(row.cases, total.output)
  }

  claim every key: Cause {
    if (tallies.get(key)?.seconds else 0) != 0 { result.count(it => it.key == key) == 1 }
  }

  var ranks = List<Rank>()
  for key, total in tallies {
    if total.seconds == 0 { continue }
    ranks.push(Rank {
      id: ranks.size,
      key,
      name: name_of(key),
      seconds: total.seconds,
      cases: whole_cases(total.output),
      stoppages: total.stoppages,
    })
  }

  ranks.sort_by(it => (-it.seconds, -it.cases))
  ranks
}

// Each machine's tag and the seconds that it cost, with the worst first.
pub fn Report.by_machine(self) -> List<(Text, Int)> {
  claim every total in result { total.1 == time_of_machine(@ranks, total.0) }
  claim every row in @ranks {
    row.key.machine.is_empty() or any total in result { total.0 == row.key.machine }
  }

  claim every i in 1..result.size { result[i - 1].1 >= result[i].1 }

  var totals = Map<Text, Int>()
  for at, row in @ranks {
    invariant every tag: Text {
      (totals.get(tag) else 0)
        == if tag.is_empty() { 0 } else { time_of_machine(@ranks[..at], tag) }
    }

    invariant every tag, _ in totals { not tag.is_empty() }
    invariant every seen in @ranks[..at] {
      seen.key.machine.is_empty() or totals.has(seen.key.machine)
    }

    machine = row.key.machine
    if not machine.is_empty() { totals.get_or_insert(machine, 0) += row.seconds }
  }

  totals.map((tag, seconds) => (tag, seconds)).sorted_by(total => -total.1)
}

spec fn time_of_machine(ranks: [Rank], tag: Str) -> Int {
  ranks.sum(it => if it.key.machine == tag { it.seconds } else { 0 })
}

pub spec fn Report.has_totals_of(self, costs: [Cost]) -> Bool {
  @downtime == costs.sum(it => it.lost) + costs.sum(it => it.on_break)
    and @ledger.explained() == costs.sum(it => if it.is_explained() { it.lost } else { 0 })
    and @ledger.unexplained() == costs.sum(it => if it.is_explained() { 0 } else { it.lost })
    and @ledger.breaks == costs.sum(it => it.on_break)
    and @ledger.waiting == time_lost(costs, :waiting)
    and @ledger.unknown == time_lost(costs, :unknown)
    and (every cause: Cause {
      (@ledger.by_cause.get(cause) else 0) == time_lost(costs, :caused_by(cause))
    })
    and @ledger.explained() + @ledger.breaks + @ledger.unexplained() == @downtime
    and is_nearest_case(@cases, costs.sum(it => it.output))
    and is_nearest_case(@unexplained_cases, costs.sum(it => if it.is_explained() {
      0
    } else {
      it.output
    }))
}

pub spec fn Rank.has_figures_of(self, own: [Cost]) -> Bool {
  @stoppages == own.size
    and @stoppages > 0
    and @seconds == own.sum(it => it.lost)
    and @seconds != 0
    and is_nearest_case(@cases, own.sum(it => it.output))
}

// The most time comes first, and in a tie the most cases.
pub spec fn Rank.may_precede(self, next: Rank) -> Bool {
  @seconds > next.seconds or (@seconds == next.seconds and @cases >= next.cases)
}

pub spec fn is_tally_of(found: Tally?, own: [Cost]) -> Bool {
  total = found else return own.size == 0
  total.stoppages == own.size
    and total.seconds == own.sum(it => it.lost)
    and total.output == own.sum(it => it.output)
}
