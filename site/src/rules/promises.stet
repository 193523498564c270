// The page's rules, stated from the log's lines through to what the operator is shown. Each module
// claims its own step, and these show that the steps meet.
import time
import ./alarm_log { AlarmLog, Entry }
import ./carrying { load_queue }
import ./fitting { are_compared, fits }
import ./kept as keeping { Kept }
import ./layout { Line }
import ./ledger { time_lost }
import ./logged { is_halt, logged_output, second_of }
import ./queue { Queue, stoppages_hold_all }
import ./ranking { Report }
import ./reasoning { strength }
import ./recovery { seconds_of }
import ./reviews {
  Review, is_nearest_case, long_break, output_between, review_all, reviews_hold_all_output,
}
import ./spells { are_seconds_of }
import ./stoppage { Answer, Cause, time_spent }
import ./timeline { Shift }

// The cause that she's asked to confirm is a long break, or else an ALARM line from before the
// stoppage. That holds however the queue has been split or joined.
pub proof fn no_late_alarm_is_suggested(log: AlarmLog, line: Line, queue: Queue, index: Size) {
  require log.is_in_order() and index < queue.stoppages.size
  claim if Shift.replay(log, line) returns shift
      and Review.of(queue, index, shift, line) returns review
      and review.proposal() is some(cause)
      and cause != long_break {
    any at, entry in log.entries {
      entry.event == :alarm
        and entry.tag == cause.machine
        and entry.text == cause.what
        and is_ahead_of_stop(log.entries, at, line.palletizer, queue.stoppages[index].from)
    }
  }
}

// Whether a line was logged by the second `from`, and ahead of each STOP or failure from then on.
spec fn is_ahead_of_stop(entries: [Entry], at: Int, palletizer: Str, from: Int) -> Bool {
  require 0 <= at < entries.size

  second_of(entries, at) <= from and every halt, entry in entries {
    if is_halt(entry, palletizer) and second_of(entries, halt) >= from { at < halt }
  }
}

// If any fault fits, she's asked to confirm the one that the log has first.
pub proof fn the_earliest_fit_is_suggested(log: AlarmLog, line: Line, queue: Queue, index: Size) {
  require log.is_in_order() and index < queue.stoppages.size
  claim if Shift.replay(log, line) returns shift
      and Review.of(queue, index, shift, line) returns review
      and review.lost > 0 {
    stop = queue.stoppages[index]
    every alarm in shift.alarms {
      if fits(alarm, stop, shift, line) {
        review.diagnosis.suggestion is some(clue)
          and review.proposal() == clue.cause()
          and fits(clue.alarm, stop, shift, line)
          and if are_compared(alarm, clue.alarm, stop, shift, line) {
            clue.alarm.entry <= alarm.entry and clue.alarm.began <= alarm.began
          }
      }
    }
  }
}

// A suggestion is called a good fit just when a fault fits, and all that do are on its machine.
pub proof fn a_good_fit_has_no_rival(queue: Queue, index: Size, shift: Shift, line: Line) {
  require index < queue.stoppages.size
  claim if Review.of(queue, index, shift, line) returns review and review.suspect() is some(clue) {
    stop = queue.stoppages[index]
    (strength(review) == :good)
      == (fits(clue.alarm, stop, shift, line) and every alarm in shift.alarms {
        if fits(alarm, stop, shift, line) { alarm.tag == clue.alarm.tag }
      })
  }
}

// A shift's ranking has each of its queue's stopped seconds once, under the answer that she gave.
pub proof fn the_ranking_is_the_queues(queue: Queue, shift: Shift, line: Line) {
  claim if review_all(queue, shift, line) returns all and Report.of(all, line) returns report {
    report.downtime == queue.downtime()
      and report.ledger.breaks == time_spent(queue.seconds, :on_break)
      and report.ledger.waiting == time_answered(queue, :waiting)
      and report.ledger.unknown == time_answered(queue, :unknown)
  }

  claim if review_all(queue, shift, line) returns all and Report.of(all, line) returns report {
    every row in report.ranks { row.seconds == time_answered(queue, :caused_by(row.key)) }
  }

  claim if review_all(queue, shift, line) returns all and Report.of(all, line) returns report {
    every cause: Cause {
      (report.ledger.by_cause.get(cause) else 0) == time_answered(queue, :caused_by(cause))
        and if time_answered(queue, :caused_by(cause)) > 0 {
          report.ranks.count(it => it.key == cause) == 1
        }
    }
  }

  if review_all(queue, shift, line) returns all {
    costs = all.map(it => it.cost())
    prove costs.map(it => it.lost) == queue.stoppages.map(it => it.time_in(queue.seconds, :stopped))
    prove costs.map(it => it.on_break)
      == queue.stoppages.map(it => it.time_in(queue.seconds, :on_break))
    prove every answer: Answer {
      costs.map(it => if it.stoppage.answer == answer { it.lost } else { 0 })
        == queue.stoppages.map(it => if it.answer == answer {
          it.time_in(queue.seconds, :stopped)
        } else {
          0
        })
    }

    prove every answer: Answer { time_lost(costs, answer) == time_answered(queue, answer) }
    stoppages_hold_all(queue, :stopped)
    stoppages_hold_all(queue, :on_break)
  }
}

spec fn time_answered(queue: Queue, answer: Answer) -> Int {
  queue.stoppages.sum(it => if it.answer == answer {
    it.time_in(queue.seconds, :stopped)
  } else {
    0
  })
}

// The cases lost follow from the log alone. This holds for any queue of the shift's seconds, so no
// split, join or answer can change their total.
pub proof fn cases_lost_follow_from_the_log(log: AlarmLog, line: Line, queue: Queue) {
  require log.is_in_order()
  claim if Shift.replay(log, line) returns shift
      and queue.seconds == shift.seconds
      and review_all(queue, shift, line) returns all
      and Report.of(all, line) returns report {
    is_nearest_case(report.cases, logged_output(log.entries, line, 0, queue.seconds.size))
  }

  if Shift.replay(log, line) returns shift
      and queue.seconds == shift.seconds
      and review_all(queue, shift, line) returns all {
    reviews_hold_all_output(all, queue, shift, line)
    prove output_between(0, queue.seconds.size, shift, line)
      == logged_output(log.entries, line, 0, queue.seconds.size)
  }
}

// A kept shift has all of the queue's downtime and lost output. Reopened on the same seconds, it
// has the very stoppages, answers and joins that it was kept with.
pub proof fn keeping_loses_nothing(
  id: Str,
  date: time.Date,
  log: Str,
  line: Line,
  shift: Shift,
  queue: Queue,
) {
  require queue.seconds == shift.seconds
  claim if review_all(queue, shift, line) returns all
      and Kept.of(id, date, log, line, shift, all, queue.joins) returns kept {
    kept.losses.sum(it => it.lost) == time_spent(shift.seconds, :stopped)
      and kept.losses.sum(it => it.on_break) == time_spent(shift.seconds, :on_break)
      and kept.losses.sum(it => it.output) == output_between(0, shift.seconds.size, shift, line)
      and if load_queue(shift.seconds, kept.stoppages(), kept.joins, line.hold) returns again {
        again.stoppages == queue.stoppages and every join in queue.joins { again.joins.has(join) }
      }
  }

  if review_all(queue, shift, line) returns all
      and Kept.of(id, date, log, line, shift, all, queue.joins) returns kept {
    prove kept.stoppages() == queue.stoppages
    prove kept.losses.map(it => it.lost)
      == queue.stoppages.map(it => it.time_in(queue.seconds, :stopped))
    prove kept.losses.map(it => it.on_break)
      == queue.stoppages.map(it => it.time_in(queue.seconds, :on_break))
    stoppages_hold_all(queue, :stopped)
    stoppages_hold_all(queue, :on_break)
    reviews_hold_all_output(all, queue, shift, line)
  }
}

// History sees just the stopped seconds that a stoppage was kept with, each at the rate of its
// moment, and they add up to its figures. That holds however the queue was split or joined.
pub proof fn kept_seconds_are_the_shifts(
  id: Str,
  date: time.Date,
  log: Str,
  line: Line,
  shift: Shift,
  queue: Queue,
) {
  require queue.seconds == shift.seconds
  claim if review_all(queue, shift, line) returns all
      and Kept.of(id, date, log, line, shift, all, queue.joins) returns kept {
    every loss in kept.losses {
      if seconds_of(kept, loss) returns seconds {
        loss.is_sum_of(seconds)
          and are_seconds_of(seconds, loss.stoppage.from, loss.stoppage.to, shift, line)
      }
    }
  }
}
