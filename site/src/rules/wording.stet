// Puts figures and findings into the words that the page shows.
import time
import ./kept { Kept }
import ./layout { Line }
import ./overlaps { Clash, is_too_long, max_overlap_minutes, overlap }
import ./reviews { Review }
import ./stoppage { Cause }
import ./timeline { Shift, Unusable, clock_at }

// As in "1h 05m 09s". Seconds are never rounded away, so the times on the page add up.
pub fn duration(seconds: Int) -> Text {
  (hours, minutes, rest) = (seconds / 3600, seconds / 60 % 60, seconds % 60)
  if hours > 0 { return "{hours}h {minutes.zero_pad(2)}m {rest.zero_pad(2)}s" }
  if minutes > 0 { "{minutes}m {rest.zero_pad(2)}s" } else { "{rest}s" }
}

expect [0, 59, 60, 3599, 3909].map(duration) == ["0s", "59s", "1m 00s", "59m 59s", "1h 05m 09s"]

pub fn refusal(why: Unusable, line: Line) -> Text {
  match why {
    :empty => "None of these lines can be read yet."
    :over_a_day => "This log covers more than 24 hours. Paste one shift at a time."
    :no_palletizer => "No line has {line.palletizer} STOP or {line.palletizer} RUN. If your palletizer has another tag, change it in Line setup."
  }
}

// As in "Case packer: Carton jam".
pub fn cause_name(cause: Cause, line: Line) -> Text {
  what = if cause.what.is_empty() { "Alarm with no text" } else { cause.what[..] }
  if cause.machine.is_empty() { what } else { "{line.name_of(cause.machine)}: {what}" }
}

// What the queue calls a stoppage.
pub fn headline(review: Review, line: Line) -> Text {
  if review.status() == :planned { return "Planned break" }
  match review.stoppage.answer {
    :caused_by(cause) => cause_name(cause, line)
    :unknown => "Unexplained"
    :waiting => review.proposal().map(cause => "{cause_name(cause, line)}?") else "No suggestion"
  }
}

// For each machine that alarmed before a stop, how long before. That's by its first alarm, or by
// the suggested one if it has that.
pub fn leads(review: Review) -> Map<Text, Text> {
  var captions = Map<Text, Text>()
  for clue in review.diagnosis.clues {
    if clue.standing == :after_stop { continue }
    if captions.has(clue.alarm.tag) and review.suspect() != clue { continue }
    lead = review.stoppage.from - clue.alarm.began
    captions[clue.alarm.tag] = if lead == 0 { "at the stop" } else { "{duration(lead)} before" }
  }

  captions
}

pub fn shift_name(shift: Shift, began_on: time.Date?) -> Text {
  hours = "The shift from {shift.minute(0)} to {shift.minute(shift.seconds.size)}"
  if began_on is some(date) { "{hours}, begun on {date}" } else { hours }
}

// This gives the seconds, since one of them can decide whether a shift is kept.
fn kept_name(shift: Kept) -> Text {
  "the kept shift of {shift.date}, {clock_at(shift.begins())} to {clock_at(shift.ends())}"
}

pub fn old_copy(newer: Kept) -> Text {
  "This shift can’t be kept, since it’s an old copy of {kept_name(newer)}."
}

pub fn clash(shift: Kept, found: Clash) -> Text {
  other = found.other
  named = kept_name(other)
  why = match found.why {
    :lies_within => "its log lies wholly within {named}."
    :encloses => "{named}, lies wholly within its log."
    :long_overlap => "it overlaps {named}."
  }

  refused = "This shift can’t be kept, since {why}"
  seconds = overlap(shift, other)
  if not is_too_long(seconds) { return refused }
  "{refused} The overlap is {duration(seconds)}, and the limit is {max_overlap_minutes} minutes."
}

// The parts of the setup that change the totals, for her to check before she pastes a log.
pub fn assumptions(line: Line) -> Text {
  starts = line.breaks.map(it => "{it.start.hour.zero_pad(2)}:{it.start.minute.zero_pad(2)}")
  breaks = if starts.is_empty() { "no planned break" } else { "a break at {starts.join(" and ")}" }
  "{Int(line.cases_per_hour).with_commas()} cases an hour, with {breaks}."
}

expect assumptions(layout.example) == "1,800 cases an hour, with a break at 09:00 and 11:30."
