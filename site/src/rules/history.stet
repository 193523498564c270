// Ranks the causes of several kept shifts together.
import ./kept { Kept }
import ./links as linking { Links }
import ./ranking { Report, Tally, add_up, is_tally_of, rank, tally }
import ./repeats { Counted, count_once }
import ./reviews { Cost }
import ./stoppage { Cause }
import ./wording { cause_name }

// `shifts` has the oldest first.
pub fn report_on(shifts: [Kept], links: Links) -> Report {
  spec all = count_once(shifts).flat_map(it => it.costs)

  // The five totals follow from the shifts alone, so "Count as" can't change them.
  claim result.has_totals_of(all)

  // Each stopped second is counted once: under a row, planned breaks or unexplained.
  claim result.ranks.sum(it => it.seconds) == result.ledger.explained()
  claim result.ranks.sum(it => it.seconds) + result.ledger.breaks + result.ledger.unexplained()
    == result.downtime

  // A row has the figures of just its own stoppages, and each cause that cost time has one row.
  claim every row in result.ranks {
    row.has_figures_of(all.filter(it => is_under(it, row.key, links)))
  }

  claim every cost in all {
    if cost.lost > 0 and cost.stoppage.answer is :caused_by(cause) {
      result.ranks.count(it => it.key == links.row_of(cause.key())) == 1
    }
  }

  claim every i in 1..result.ranks.size { result.ranks[i - 1].may_precede(result.ranks[i]) }

  counted = count_once(shifts)
  costs = counted.flat_map(it => it.costs)
  names = row_names(counted, links)
  ranks = rank(tally_rows(costs, links), it => names.get(it) else panic("each row has a name"))
  prove every cost in costs {
    if cost.lost > 0 and cost.stoppage.answer is :caused_by(cause) {
      ranks.count(it => it.key == links.row_of(cause.key())) == 1
    }
  }

  add_up(costs, ranks)
}

fn tally_rows(costs: [Cost], links: Links) -> Map<Cause, Tally> {
  claim result.values().sum(it => it.seconds)
    == costs.sum(it => if it.is_explained() { it.lost } else { 0 })
  claim every key: Cause {
    is_tally_of(result.get(key), costs.filter(it => is_under(it, key, links)))
  }

  claim every cost in costs {
    if cost.lost > 0 and cost.stoppage.answer is :caused_by(cause) {
      (result.get(links.row_of(cause.key()))?.seconds else 0) > 0
    }
  }

  tally(costs, it => key_of(it, links))
}

// The key of the row that a stoppage is counted under, unless it's unexplained or wholly in a
// break.
pub fn key_of(cost: Cost, links: Links) -> Cause? {
  if cost.lost == 0 { none } else { links.row_of((try cost.stoppage.cause()).key()) }
}

// Each cause's name, as in the latest shift in which it cost any time. A row may have only the
// causes that are counted under it, and then keeps the name that she chose it by.
pub fn row_names(all: [Counted], links: Links) -> Map<Cause, Text> {
  var names = Map<Cause, Text>()
  for link in links.all { names[link.head.cause] = link.head.name }

  for counted in all {
    for cost in counted.costs {
      cause = cost.stoppage.cause() else continue
      if cost.lost > 0 { names[cause.key()] = cause_name(cause, counted.shift.line) }
    }
  }

  names
}

spec fn is_under(cost: Cost, row: Cause, links: Links) -> Bool {
  cost.lost > 0 and cost.stoppage.answer is :caused_by(cause) and links.row_of(cause.key()) == row
}
