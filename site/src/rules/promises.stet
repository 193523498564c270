// The page's rules, stated from the log's lines through to what the operator is shown. Each module
// claims its own step, and these show that the steps meet.
import ./alarm_log { AlarmLog, Entry }
import ./layout { Line }
import ./logged { is_halt, second_of }
import ./queue { Queue }
import ./reviews { Review, long_break }
import ./timeline { Shift }

// The cause that she's asked to confirm is a long break, or else an ALARM line from before the
// stoppage. That holds however the queue has been split or joined.
pub proof fn no_late_alarm_is_suggested(log: AlarmLog, line: Line, queue: Queue, index: Size) {
  require log.is_in_order() and index < queue.stoppages.size
  claim if Shift.replay(log, line) returns shift
      and Review.of(queue, index, shift, line) returns review
      and review.proposal() is some(cause)
      and cause != long_break {
    any at, entry in log.entries {
      entry.event == :alarm
        and entry.tag == cause.machine
        and entry.text == cause.what
        and is_ahead_of_stop(log.entries, at, line.palletizer, queue.stoppages[index].from)
    }
  }
}

// Whether a line was logged by the second `from`, and ahead of each STOP or failure from then on.
spec fn is_ahead_of_stop(entries: [Entry], at: Int, palletizer: Str, from: Int) -> Bool {
  require 0 <= at < entries.size

  second_of(entries, at) <= from and every halt, entry in entries {
    if is_halt(entry, palletizer) and second_of(entries, halt) >= from { at < halt }
  }
}
