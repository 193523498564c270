// Helps the operator find where to split a stoppage.
import ./layout { Line }
import ./queue { Queue }
import ./reviews { Review }
import ./timeline { Shift }
import ./wording { cause_name }

pub data Turn { second: Size, label: Text }

// The moments at which one trouble may have given way to another: each failed restart, and each
// new alarm that isn't just a machine waiting. A second is listed once.
pub fn turns(review: Review, line: Line) -> List<Turn> {
  var labels = Map<Size, Text>()
  for second in review.failed_restarts { labels[second] = "Failed restart" }
  for clue in review.diagnosis.clues {
    if line.waits_for(clue.alarm.text) is none and not labels.has(clue.alarm.began) {
      labels[clue.alarm.began] = cause_name(clue.cause(), line)
    }
  }

  labels.retain((second, _) => review.stoppage.can_split_at(second))
  labels.map((second, label) => Turn { second, label }).sorted_by(turn => turn.second)
}

// The two stoppages that a split would leave.
pub fn parts(
  take queue: Queue,
  index: Size,
  second: Size,
  shift: Shift,
  line: Line,
) -> List<Review> {
  if not queue.stoppages[index].can_split_at(second) { return [] }
  queue.split(index, second)
  [Review.of(queue, index, shift, line), Review.of(queue, index + 1, shift, line)]
}
