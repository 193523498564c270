// Reads the text that an operator pastes. A line has a time, a machine's tag, an event and any
// text, as in `06:14:02 PACK ALARM Carton jam`.
import time
import unicode

pub const day_ms = 86_400_000
const separators = ascii_set(" \t,;|\"")
const digits = ascii_set("0123456789")

pub type Event = alarm | clear | stop | run | failed_start | rate(cases_per_hour: u32) | note

// `ms` counts from a midnight, and `tag` is in capitals.
pub data Entry { ms: Int, tag: Text, event: Event, text: Text }

// Whether this line says if the machine with this tag is running.
pub fn Entry.gives_state_of(self, tag: Str) -> Bool {
  @tag == tag and @event is :stop | :run | :failed_start
}

pub table Flaw | advice: Str {
  no_time      | "Begin it with a 24-hour time, such as 06:14:02 or 2027-01-08 06:14:02."
  no_event     | "After the time, give a machine's tag and then ALARM, CLEAR, STOP, RUN, RATE or NOTE."
  no_rate      | "After RATE, give a whole number of cases an hour, such as 1800."
  unclear_rate | "This RATE may be by the minute. Give cases an hour, such as 1800, with nothing after the number."
}

pub data Unread { line: Size, text: Text, flaw: Flaw }

pub data AlarmLog {
  entries: List<Entry> = [],  // These are in order of time.
  unread: List<Unread> = [],
  is_dated: Bool = false,
  was_jumbled: Bool = false,
  // A line with no date was put before the one above it, but could be over 12 hours after it.
  may_have_long_gap: Bool = false,
}

pub spec fn AlarmLog.is_in_order(self) -> Bool {
  every later in 0..@entries.size {
    every earlier in 0..later { @entries[earlier].ms <= @entries[later].ms }
  }
}

pub fn AlarmLog.read(text: Str) -> AlarmLog {
  claim result.is_in_order()

  var log = AlarmLog {}

  // The field begins a new line at a bare CR too.
  unified = text.replace("\r\n", "\n").replace("\r", "\n")
  for index, line in unified.lines() {
    if first_word(line).0.is_empty() { continue }
    log.add_line(line) catch flaw {
      log.unread.push(Unread { line: index + 1, text: line, flaw })
    }
  }

  log.put_in_order()
  log
}

fn AlarmLog.add_line(edit self, line: Str) {
  (date, after_date) = read_date(line)
  (clock, after_clock) = first_word(after_date)
  (tag, after_tag) = first_word(after_clock)
  (word, rest) = first_word(after_tag)
  time_of_day = read_clock(clock) else fail Flaw.no_time
  event = read_event(word, rest)
  ms = @place(date, time_of_day)
  @entries.push(Entry { ms, tag: tag.upper_ascii(), event, text: trim_end(rest) })
}

// A time with no date goes on whichever day puts it nearest to the line before. That carries a
// night shift over midnight, whether its log runs forward or backward.
fn AlarmLog.place(edit self, date: time.Date?, time_of_day: Int) -> Int {
  previous = @entries.last()?.ms else time_of_day
  ahead = (time_of_day - previous).floor_mod(day_ms)
  nearest = previous + if ahead <= day_ms / 2 { ahead } else { ahead - day_ms }
  if date is none and nearest < previous { @may_have_long_gap = true }
  day = date else return nearest
  exact = Int(day.day_number()) * day_ms + time_of_day
  if not @is_dated {
    for edit entry in @entries { entry.ms += exact - nearest }
    @is_dated = true
  }

  exact
}

// Many panels list the newest line first. Such a log is turned round before it's sorted, so that
// lines with the same time stay in the order that they happened.
fn AlarmLog.put_in_order(edit self) {
  var rises = 0, falls = 0, length_if_in_order = 0
  for i in 1..@entries.size {
    if @entries[i].ms > @entries[i - 1].ms { rises += 1 }
    if @entries[i].ms < @entries[i - 1].ms { falls += 1 }
    length_if_in_order += (@entries[i].ms - @entries[i - 1].ms).floor_mod(day_ms)
  }

  if length_if_in_order > day_ms { @may_have_long_gap = false }
  if falls > rises { @entries.reverse() }
  @entries.sort_by(entry => entry.ms)
  @was_jumbled = rises > 0 and falls > 0
}

fn read_date(line: Str) -> (time.Date?, Str) {
  rest = line[line.bytes.skip(0, separators)..]
  head = rest.first_bytes("2027-01-08".size)
  date = time.Date.parse(head) else return (none, rest)
  tail = rest[head.size..]
  (date, tail.strip_prefix("T") else tail)
}

fn read_clock(word: Str) -> Int? {
  padded = if word.bytes.find(':') == 1 { "0{word}" } else { "{word}" }
  (try time.TimeOfDay.parse(padded)).ms_since_midnight()
}

fn read_event(word: Str, rest: Str) -> Event {
  match word.upper_ascii() {
    "ALARM" | "FAULT" => :alarm
    "CLEAR" | "CLEARED" => :clear
    "STOP" | "STOPPED" => :stop
    "RUN" | "RUNNING" | "START" | "RESTART" => if has_word(rest, ["fail", "failed"]) {
      :failed_start
    } else {
      :run
    }
    "RATE" => :rate(read_rate(rest))
    "NOTE" | "INFO" | "ACK" | "RESET" => :note
    else => fail Flaw.no_event
  }
}

// A word is a run of letters, so "failsafe" doesn't have "fail", nor "minimum" "min".
fn has_word(text: Str, words: [Str]) -> Bool {
  lowered = text.lower_ascii()
  unicode.split_where(lowered, it => not unicode.is_letter(it)).any(it => words.has(it))
}

// Returns cases an hour.
fn read_rate(text: Str) -> u32 {
  (number, rest) = first_word(text)
  is_cases_a_minute = trim_end(rest).lower_ascii() is "cpm" | "cases/min" | "cases/minute"
    | "cases per min" | "cases per minute"
  if not is_cases_a_minute and has_word(text, ["min", "minute", "cpm", "bpm"]) {
    fail Flaw.unclear_rate
  }

  // Commas and spaces separate columns, so "1,800" and "1 800/h" are refused. Otherwise they would
  // be one case an hour.
  if number.size <= 3 and rest.bytes.skip(0, digits) == 3 { fail Flaw.no_rate }
  cases = number.parse_digits(10) else fail Flaw.no_rate
  u32.of(i128(cases) * if is_cases_a_minute { 60 } else { 1 }) else fail Flaw.no_rate
}

// Returns the first word, and what follows its separators.
fn first_word(text: Str) -> (Str, Str) {
  rest = text[text.bytes.skip(0, separators)..]
  end = rest.bytes.find_in(separators) else rest.size
  (rest[..end], rest[rest.bytes.skip(end, separators)..])
}

fn trim_end(text: Str) -> Str {
  last = text.bytes.find_last_where(byte => not separators.has(byte)) else return ""
  text[..last + 1]
}

// Whether a log could give this as a machine's tag.
pub fn is_tag(text: Str) -> Bool {
  not text.is_empty() and text.bytes.find_in(separators) is none
}
