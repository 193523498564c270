// What the log's lines say, for claims to judge the code by. None of this is run, and it shares
// nothing with the replay.
import unicode
import ./alarm_log { Entry }
import ./layout { Line }

// The second of the shift in which a line was logged.
pub spec fn second_of(entries: [Entry], index: Int) -> Int {
  require 0 <= index < entries.size

  entries[index].ms.floor_div(1000) - entries[0].ms.floor_div(1000)
}

// Whether this line is a STOP of the palletizer, or says that it failed to start.
pub spec fn is_halt(entry: Entry, palletizer: Str) -> Bool {
  entry.tag == palletizer and entry.event is :stop | :failed_start
}

// Whether by this second the log has reported a stop or a failure, and no run since.
pub spec fn is_down(entries: [Entry], palletizer: Str, second: Int) -> Bool {
  any halt in 0..entries.size {
    is_halt(entries[halt], palletizer)
      and second_of(entries, halt) <= second
      and every later in halt + 1..entries.size {
        if entries[later].tag == palletizer and entries[later].event == :run {
          second_of(entries, later) > second
        }
      }
  }
}

// Whether a line ahead of `end` reports a stop or a failure in this very second.
pub spec fn has_halt_in(entries: [Entry], end: Int, palletizer: Str, second: Int) -> Bool {
  require end <= entries.size

  any halt in 0..end {
    is_halt(entries[halt], palletizer) and second_of(entries, halt) == second
  }
}

// The second of the first CLEAR for the alarm on the line `at`, if there's one ahead of `end`.
pub spec fn logged_clear(entries: [Entry], end: Int, at: Int) -> Int? {
  require 0 <= at and end <= entries.size

  if end <= at + 1 { return none }
  if logged_clear(entries, end - 1, at) is some(second) { return second }
  if is_clear_for(entries[end - 1], entries[at].tag, entries[at].text) {
    second_of(entries, end - 1)
  } else {
    none
  }
}

pub spec fn is_clear_for(entry: Entry, tag: Str, text: Str) -> Bool {
  entry.event == :clear
    and entry.tag == tag
    and (entry.text.is_empty() or unicode.equals_no_case(entry.text, text))
}

// Whether this second of the shift is in a planned break.
pub spec fn is_planned(entries: [Entry], line: Line, second: Int) -> Bool {
  require entries.size > 0

  clock = (entries[0].ms.floor_div(1000) + second).floor_mod(86_400)
  any planned in line.breaks { planned.has_time_of_day(clock) }
}

// The palletizer's cases an hour in this second, by its latest RATE ahead of the line `end`.
pub spec fn logged_rate(entries: [Entry], end: Int, line: Line, second: Int) -> Int {
  require 0 <= end <= entries.size

  if end == 0 { return line.cases_per_hour }
  last = entries[end - 1]
  if last.tag == line.palletizer
      and last.event is :rate(rate)
      and second_of(entries, end - 1) <= second {
    rate
  } else {
    logged_rate(entries, end - 1, line, second)
  }
}

// The output lost from the second `from` up to `to`, in 3,600ths of a case.
pub spec fn logged_output(entries: [Entry], line: Line, from: Int, to: Int) -> Int {
  require entries.size > 0

  range_list(from, to)
    .sum(
      second => if is_down(entries, line.palletizer, second)
          and not is_planned(entries, line, second) {
        logged_rate(entries, entries.size, line, second)
      } else {
        0
      }
    )
}
