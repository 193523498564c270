// Points out when the grouping may be wrong. A hint never changes what's suggested.
import ./diagnose { Diagnosis }
import ./layout { Line }
import ./reviews { Review }
import ./stoppage { Stoppage }
import ./timeline { Shift }
import ./wording { duration }

// Two stoppages in a row that come down to the very same alarm are probably one.
pub fn to_join(review: Review, all: [Review]) -> Text? {
  last = try all.get(review.index - 1)
  if (try review.suspect()).alarm != (try last.suspect()).alarm { return none }
  run = duration(review.stoppage.from - last.stoppage.to)
  "The last stoppage had this same alarm, and ended {run} earlier. You may want to join them."
}

// A restart that fails because of a new fault on another machine is probably a new stoppage.
pub fn to_split(review: Review, shift: Shift, line: Line) -> Text? {
  whole = review.stoppage
  for from in whole.from + 1..whole.to {
    if shift.seconds[from - 1] != :running or shift.seconds[from] == :running { continue }
    clue = Diagnosis.of(Stoppage { from, to: whole.to }, shift, line).suggestion else continue
    if clue.standing == :fits
        and clue.alarm.began > whole.from
        and review.suspect()?.alarm.tag != clue.alarm.tag {
      return "When it stopped again at {shift.clock(from)}, a new fault had come up. You may want to split it there."
    }
  }

  none
}
