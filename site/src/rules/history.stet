// Ranks the causes of several kept shifts together.
import ./kept { Kept, Loss }
import ./ledger as ledgers { Ledger }
import ./links as linking { Links }
import ./ranking { Rank, Report }
import ./reviews { Output, whole_cases }
import ./stoppage { Cause }
import ./wording { cause_name }

// `shifts` has the oldest first. A row's `cause` is its key, and not as she spelled it.
pub fn report_on(shifts: [Kept], links: Links) -> Report {
  losses = shifts.flat_map(it => it.losses)
  Report {
    ranks: rank(tally(losses, links), row_names(shifts, links)),
    ledger: ledger_of(losses),
    downtime: shifts.sum(it => it.downtime()),
    cases: whole_cases(losses.sum(it => it.output)),
    unexplained_cases: whole_cases(losses.sum(it => if it.stoppage.cause() is none {
      it.output
    } else {
      0
    })),
  }
}

fn ledger_of(losses: [Loss]) -> Ledger {
  var ledger = Ledger {}
  for loss in losses {
    ledger.breaks += loss.on_break
    match loss.stoppage.answer {
      :waiting => ledger.waiting += loss.lost
      :unknown => ledger.unknown += loss.lost
      :caused_by(cause) => ledger.by_cause.get_or_insert(cause, 0) += loss.lost
    }
  }

  ledger
}

// The row that a stoppage is counted under, unless it's unexplained or wholly in a break.
pub fn row_of(loss: Loss, links: Links) -> Cause? {
  if loss.lost == 0 { none } else { links.row_of((try loss.stoppage.cause()).key()) }
}

data Tally { seconds: Int = 0, output: Output = 0, stoppages: Int = 0 }

fn tally(losses: [Loss], links: Links) -> Map<Cause, Tally> {
  var tallies = Map<Cause, Tally>()
  for loss in losses {
    row = row_of(loss, links) else continue
    edit total = tallies.get_or_insert(row, Tally {})
    total.seconds += loss.lost
    total.output += loss.output
    total.stoppages += 1
  }

  tallies
}

fn rank(tallies: Map<Cause, Tally>, names: Map<Cause, Text>) -> List<Rank> {
  var ranks = List<Rank>()
  for cause, total in tallies {
    ranks.push(Rank {
      id: ranks.size,
      cause,
      name: names.get(cause) else panic("each row has a name"),
      seconds: total.seconds,
      cases: whole_cases(total.output),
      stoppages: total.stoppages,
    })
  }

  ranks.sort_by(it => (-it.seconds, -it.cases))
  ranks
}

// Each cause's name, as in the latest shift in which it cost any time. A row may have only the
// causes that are counted under it, and then keeps the name that she chose it by.
fn row_names(shifts: [Kept], links: Links) -> Map<Cause, Text> {
  var names = Map<Cause, Text>()
  for link in links.all { names[link.head.cause] = link.head.name }

  for shift in shifts {
    for loss in shift.losses {
      cause = loss.stoppage.cause() else continue
      if loss.lost > 0 { names[cause.key()] = cause_name(cause, shift.line) }
    }
  }

  names
}
