// Gathers all that the operator is shown about each stoppage.
import ./diagnose { Clue, Diagnosis }
import ./fitting { explains_wait }
import ./layout { Line }
import ./queue { Queue, stoppages_bear_all }
import ./stoppage { Cause, State, Stoppage, time_spent }
import ./timeline { Shift, rate_in }

pub const long_break = Cause { machine: "", what: "Break ran long" }

pub data Review {
  index: Size,  // Its place in the queue.
  stoppage: Stoppage,
  lost: Size,  // The stopped seconds that weren't in a planned break.
  on_break: Size,
  overrun: Size,  // The lost seconds that came after its first break began.
  output: Output,
  failed_restarts: List<Size>,
  diagnosis: Diagnosis,
}

pub fn review_all(queue: Queue, shift: Shift, line: Line) -> List<Review> {
  claim are_reviews_of(result, queue, shift, line)

  List.filled_by(queue.stoppages.size, index => Review.of(queue, index, shift, line))
}

// Whether each stoppage has one review, with its own figures.
pub spec fn are_reviews_of(all: [Review], queue: Queue, shift: Shift, line: Line) -> Bool {
  all.size == queue.stoppages.size and every i, review in all {
    review.index == i
      and review.stoppage == queue.stoppages[i]
      and review.has_own_figures(queue, shift, line)
  }
}

pub spec fn Review.has_own_figures(self, queue: Queue, shift: Shift, line: Line) -> Bool {
  @stoppage.to <= queue.seconds.size
    and @lost == @stoppage.time_in(queue.seconds, :stopped)
    and @on_break == @stoppage.time_in(queue.seconds, :on_break)
    and @output == output_between(@stoppage.from, @stoppage.to, shift, line)
}

pub fn Review.of(queue: Queue, index: Size, shift: Shift, line: Line) -> Review {
  // The cause that she's asked to confirm never comes from an alarm that began after the stoppage.
  claim result.stoppage == queue.stoppages[index]
  claim if result.proposal() is some(cause) and cause != long_break {
    any alarm in shift.alarms {
      alarm.tag == cause.machine
        and alarm.text == cause.what
        and (alarm.began < result.stoppage.from
          or (alarm.began == result.stoppage.from and not alarm.follows_stop))
    }
  }

  // A break is blamed only if more time was lost after it than before it.
  claim if result.proposal() is not none and result.suspect() is none {
    any second in result.stoppage.from..result.stoppage.to {
      queue.seconds[second] == :on_break
        and time_spent(queue.seconds[result.stoppage.from..second], :stopped)
          < time_spent(queue.seconds[second..result.stoppage.to], :stopped)
    }
  }

  // If a fault fits on a side that the palletizer was waiting for, she's asked to confirm one that
  // does.
  claim if result.lost > 0
      and any alarm in shift.alarms { explains_wait(alarm, result.stoppage, shift, line) } {
    result.diagnosis.suggestion is some(clue)
      and result.proposal() == clue.cause()
      and explains_wait(clue.alarm, result.stoppage, shift, line)
  }

  claim result.index == index and result.has_own_figures(queue, shift, line)

  stop = queue.stoppages[index]
  Review {
    index,
    stoppage: stop,
    lost: stop.time_in(queue.seconds, :stopped),
    on_break: stop.time_in(queue.seconds, :on_break),
    overrun: overrun(stop, queue.seconds),
    output: lost_output(stop, shift, line),
    failed_restarts: shift.failed_restarts(stop),
    diagnosis: Diagnosis.of(stop, shift, line),
  }
}

fn overrun(stop: Stoppage, seconds: [State]) -> Size {
  ahead = seconds[stop.from..stop.to].find(:on_break) else return 0
  time_spent(seconds[stop.from + ahead..stop.to], :stopped)
}

pub fn Review.can_split(self) -> Bool { @stoppage.to - @stoppage.from >= 2 }

pub fn Review.can_join(self) -> Bool { @index >= 1 }

pub type Status = waiting | explained | unknown | planned

pub fn Review.status(self) -> Status {
  if @lost == 0 { return :planned }
  match @stoppage.answer {
    :waiting => :waiting
    :unknown => :unknown
    :caused_by(_) => :explained
  }
}

// The cause that she's asked to confirm.
pub fn Review.proposal(self) -> Cause? {
  claim result is none or result == long_break or result == @diagnosis.suggestion?.cause()

  if @is_long_break() { long_break } else { @suspect()?.cause() }
}

// The alarm that the proposal comes from, if it comes from one.
pub fn Review.suspect(self) -> Clue? {
  if @lost == 0 or @is_long_break() { none } else { @diagnosis.suggestion }
}

// A stoppage that's mostly a break, and lost most of its time afterward, is put down to that break.
// That's unless a fault fits it, or the palletizer had just raised one of its own.
fn Review.is_long_break(self) -> Bool {
  @lost < @on_break
    and @lost - @overrun < @overrun
    and @diagnosis.suggestion?.standing is not some(:fits | :stray)
}

// Lost output is counted in 3,600ths of a case, so that splitting a stoppage can't round any away.
pub type Output = Int

// What the rankings add up for one stoppage. `lost` is its stopped seconds that weren't in a break.
pub data Cost { stoppage: Stoppage, lost: Size, on_break: Size, output: Output }

pub fn Review.cost(self) -> Cost {
  // Other claims are about this result, so they would share a slip here.
  claim result.stoppage == @stoppage and result.output == @output
  claim result.lost == @lost and result.on_break == @on_break

  Cost { stoppage: @stoppage, lost: @lost, on_break: @on_break, output: @output }
}

pub spec fn Cost.is_explained(self) -> Bool { @stoppage.answer is :caused_by(_) }

pub fn whole_cases(output: Output) -> Int {
  claim is_nearest_case(result, output)

  (output + 1800).floor_div(3600)
}

// A half is rounded up.
pub spec fn is_nearest_case(cases: Int, output: Int) -> Bool {
  -1800 < cases * 3600 - output <= 1800
}

pub spec fn output_between(from: Int, to: Int, shift: Shift, line: Line) -> Int {
  range_list(from, to).sum(second => output_in(second, shift, line))
}

// A stopped second costs what the palletizer would have made in it. A break or a run costs nothing.
spec fn output_in(second: Int, shift: Shift, line: Line) -> Int {
  if shift.seconds.get(second) == :stopped { rate_in(shift.rates, line, second) } else { 0 }
}

fn lost_output(stop: Stoppage, shift: Shift, line: Line) -> Output {
  claim result == output_between(stop.from, stop.to, shift, line)

  var output = 0
  for second in stop.from..stop.to {
    if shift.seconds[second] == :stopped { output += shift.rate_at(second, line) }
  }

  output
}

// However the queue has been cut up, its stoppages lose just what the whole shift did.
pub proof fn reviews_hold_all_output(all: [Review], queue: Queue, shift: Shift, line: Line) {
  require queue.seconds == shift.seconds and are_reviews_of(all, queue, shift, line)
  claim all.sum(it => it.output) == output_between(0, queue.seconds.size, shift, line)

  stoppages_bear_all(queue, second => output_in(second, shift, line))
  prove all.map(it => it.output)
    == queue.stoppages.map(it => output_between(it.from, it.to, shift, line))
}

// The first stoppage from `start` on that needs an answer, going round to the top if need be.
pub fn next_waiting(all: [Review], start: Int) -> Review? {
  all.first_where(it => it.index >= start and it.status() == :waiting)
    else all.first_where(it => it.status() == :waiting)
}
