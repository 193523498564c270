// Ranks the causes of several kept shifts together.
import ./kept { Kept }
import ./ledger as ledgers { Ledger }
import ./links as linking { Links }
import ./ranking { Rank, Report }
import ./repeats { Counted, count_once }
import ./reviews { Cost, Output, is_nearest_case, whole_cases }
import ./stoppage { Answer, Cause }
import ./wording { cause_name }

// `shifts` has the oldest first. A row's `cause` is its key, and not as she spelled it.
pub fn report_on(shifts: [Kept], links: Links) -> Report {
  spec all = count_once(shifts).flat_map(it => it.costs)

  // The five totals follow from the shifts alone, so "Count as" can't change them.
  claim result.downtime == all.sum(it => it.lost) + all.sum(it => it.on_break)
  claim result.ledger.explained() == all.sum(it => if it.is_explained() { it.lost } else { 0 })
  claim result.ledger.unexplained() == all.sum(it => if it.is_explained() { 0 } else { it.lost })
  claim result.ledger.breaks == all.sum(it => it.on_break)
  claim is_nearest_case(result.cases, all.sum(it => it.output))

  // Each stopped second is counted once: under a row, planned breaks or unexplained.
  claim result.ranks.sum(it => it.seconds) == result.ledger.explained()
  claim result.ranks.sum(it => it.seconds) + result.ledger.breaks + result.ledger.unexplained()
    == result.downtime

  // A row has the figures of just its own stoppages, and each cause that cost time has one row.
  claim every row in result.ranks { has_own_figures(row, all, links) }
  claim every cost in all {
    if cost.lost > 0 and cost.stoppage.answer is :caused_by(cause) {
      result.ranks.count(it => it.cause == links.row_of(cause.key())) == 1
    }
  }

  claim every i in 1..result.ranks.size { result.ranks[i - 1].may_precede(result.ranks[i]) }
  claim is_nearest_case(result.unexplained_cases, all.sum(it => if it.is_explained() {
    0
  } else {
    it.output
  }))

  counted = count_once(shifts)
  costs = counted.flat_map(it => it.costs)
  Report {
    ranks: rank(tally(costs, links), row_names(counted, links)),
    ledger: ledger_of(costs),
    downtime: costs.sum(it => it.lost) + costs.sum(it => it.on_break),
    cases: whole_cases(costs.sum(it => it.output)),
    unexplained_cases: whole_cases(costs.sum(it => if it.stoppage.cause() is none {
      it.output
    } else {
      0
    })),
  }
}

spec fn is_under(cost: Cost, row: Cause, links: Links) -> Bool {
  cost.lost > 0 and cost.stoppage.answer is :caused_by(cause) and links.row_of(cause.key()) == row
}

spec fn has_own_figures(row: Rank, all: [Cost], links: Links) -> Bool {
  own = all.filter(it => is_under(it, row.cause, links))
  row.stoppages == own.size
    and row.stoppages > 0
    and row.seconds == own.sum(it => it.lost)
    and is_nearest_case(row.cases, own.sum(it => it.output))
}

fn ledger_of(costs: [Cost]) -> Ledger {
  claim result.explained() == costs.sum(it => if it.is_explained() { it.lost } else { 0 })
  claim result.unexplained() == costs.sum(it => if it.is_explained() { 0 } else { it.lost })
  claim result.explained() + result.unexplained() == costs.sum(it => it.lost)
  claim result.breaks == costs.sum(it => it.on_break)

  var ledger = Ledger {}
  for at, cost in costs {
    invariant ledger.by_cause.values().sum()
      == costs[..at].sum(it => if it.is_explained() { it.lost } else { 0 })
    invariant ledger.waiting + ledger.unknown
      == costs[..at].sum(it => if it.is_explained() { 0 } else { it.lost })
    invariant ledger.by_cause.values().sum() + ledger.waiting + ledger.unknown
      == costs[..at].sum(it => it.lost)
    invariant ledger.breaks == costs[..at].sum(it => it.on_break)

    ledger.breaks += cost.on_break
    match cost.stoppage.answer {
      :waiting => ledger.waiting += cost.lost
      :unknown => ledger.unknown += cost.lost
      :caused_by(cause) => ledger.by_cause.get_or_insert(cause, 0) += cost.lost
    }
  }

  ledger
}

// The row that a stoppage is counted under, unless it's unexplained or wholly in a break.
pub fn row_of(cost: Cost, links: Links) -> Cause? {
  if cost.lost == 0 { none } else { links.row_of((try cost.stoppage.cause()).key()) }
}

data Tally { seconds: Int = 0, output: Output = 0, stoppages: Int = 0 }

spec fn is_tally_of(found: Tally?, row: Cause, costs: [Cost], links: Links) -> Bool {
  own = costs.filter(it => is_under(it, row, links))
  total = found else return own.size == 0
  own.size > 0
    and total.stoppages == own.size
    and total.seconds == own.sum(it => it.lost)
    and total.output == own.sum(it => it.output)
}

spec fn have_tallies(costs: [Cost], tallies: Map<Cause, Tally>, links: Links) -> Bool {
  every cost in costs {
    if cost.lost > 0 and cost.stoppage.answer is :caused_by(cause) {
      tallies.has(links.row_of(cause.key()))
    }
  }
}

fn tally(costs: [Cost], links: Links) -> Map<Cause, Tally> {
  claim result.values().sum(it => it.seconds)
    == costs.sum(it => if it.is_explained() { it.lost } else { 0 })
  claim every row: Cause { is_tally_of(result.get(row), row, costs, links) }
  claim have_tallies(costs, result, links)

  var tallies = Map<Cause, Tally>()
  for at, cost in costs {
    invariant tallies.values().sum(it => it.seconds)
      == costs[..at].sum(it => if it.is_explained() { it.lost } else { 0 })
    invariant every row: Cause { is_tally_of(tallies.get(row), row, costs[..at], links) }
    invariant have_tallies(costs[..at], tallies, links)

    prove every other: Cause {
      costs[..at + 1].filter(it => is_under(it, other, links))
        == costs[..at].filter(it => is_under(it, other, links))
          + if is_under(cost, other, links) { [cost] } else { [] }
    }

    row = row_of(cost, links) else continue
    edit total = tallies.get_or_insert(row, Tally {})
    total.seconds += cost.lost
    total.output += cost.output
    total.stoppages += 1
  }

  tallies
}

fn rank(tallies: Map<Cause, Tally>, names: Map<Cause, Text>) -> List<Rank> {
  claim result.sum(it => it.seconds) == tallies.values().sum(it => it.seconds)
  claim every i in 1..result.size { result[i - 1].may_precede(result[i]) }
  claim every row in result {
    tallies.get(row.cause) is some(total)
      and row.seconds == total.seconds
      and row.stoppages == total.stoppages
      and is_nearest_case(row.cases, total.output)
  }

  claim every cause, _ in tallies { result.count(it => it.cause == cause) == 1 }

  var ranks = List<Rank>()
  for cause, total in tallies {
    invariant ranks.sum(it => it.seconds) + _rest.entry_list().sum(it => it.value.seconds)
      == tallies.values().sum(it => it.seconds)
    invariant every other: Cause {
      ranks.count(it => it.cause == other)
        == if tallies.has(other) and not _rest.has(other) { 1 } else { 0 }
    }

    ranks.push(Rank {
      id: ranks.size,
      cause,
      name: names.get(cause) else panic("each row has a name"),
      seconds: total.seconds,
      cases: whole_cases(total.output),
      stoppages: total.stoppages,
    })
  }

  ranks.sort_by(it => (-it.seconds, -it.cases))
  ranks
}

// Each cause's name, as in the latest shift in which it cost any time. A row may have only the
// causes that are counted under it, and then keeps the name that she chose it by.
pub fn row_names(all: [Counted], links: Links) -> Map<Cause, Text> {
  var names = Map<Cause, Text>()
  for link in links.all { names[link.head.cause] = link.head.name }

  for counted in all {
    for cost in counted.costs {
      cause = cost.stoppage.cause() else continue
      if cost.lost > 0 { names[cause.key()] = cause_name(cause, counted.shift.line) }
    }
  }

  names
}
