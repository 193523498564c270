// The causes that an operator can choose from, in place of the suggestion.
import ./reviews { Review, long_break }
import ./stoppage { Cause, Stoppage }

const without_alarms: List<Cause> = [
  Cause { machine: "", what: "Changeover" },
  Cause { machine: "", what: "Cleaning" },
  Cause { machine: "", what: "Quality hold" },
  Cause { machine: "", what: "Maintenance" },
  long_break,
]

pub data Options { before: List<Cause>, others: List<Cause>, after: List<Cause> }

// No cause is listed twice. `others` includes those that she has given elsewhere in the shift.
pub fn Options.of(review: Review, stoppages: [Stoppage]) -> Options {
  clues = review.diagnosis.clues
  var listed = Set<Cause>()
  before =
    unlisted(clues.filter(it => it.standing != :after_stop).map(it => it.cause()), edit listed)
  after = unlisted(clues.map(it => it.cause()), edit listed)
  others = unlisted(without_alarms + stoppages.filter_map(it => it.cause()), edit listed)
  Options { before, others, after }
}

fn unlisted(causes: [Cause], edit listed: Set<Cause>) -> List<Cause> {
  var found = List<Cause>()
  for cause in causes {
    if not listed.has(cause) { found.push(cause) }
    listed.add(cause)
  }

  found
}

// Spells a cause as it was spelled earlier in the shift, so that it's ranked once.
pub fn respell(cause: Cause, stoppages: [Stoppage]) -> Cause {
  wanted = cause.key()
  stoppages.filter_map(it => it.cause()).first_where(it => it.key() == wanted) else cause
}
