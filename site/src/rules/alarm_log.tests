fn texts(log: AlarmLog) -> List<Text> { log.entries.map(entry => entry.text) }

fn seconds_in(log: AlarmLog) -> List<Int> {
  log.entries.map(entry => (entry.ms - log.entries[0].ms) / 1000)
}

test "spaces, tabs, commas and quotes all separate columns" {
  line = each(
    "06:14:02  PACK  ALARM  Jam, lane 2",
    "6:14:02\tpack\tFault\tJam, lane 2\r\n",
    "\u{feff}06:14:02;PACK;ALARM;Jam, lane 2;\n;;;\n",
    `"06:14:02","PACK","ALARM","Jam, lane 2"`,
  )
  jam = Entry { ms: 22_442_000, tag: "PACK", event: :alarm, text: "Jam, lane 2" }
  expect AlarmLog.read(line) == AlarmLog { entries: [jam] }
}

test "a restart that the log says failed isn't a run" {
  log = AlarmLog.read("06:00:00 PAL RESTART failed: gate open\n06:00:09 PAL RESTART")
  expect log.entries.map(entry => entry.event) == [:failed_start, :run]
}

table Word     | spelling: Str | is_failure: Bool {
  fail_lower   | "fail"        | true
  fail_upper   | "FAIL"        | true
  failed_lower | "failed"      | true
  failed_mixed | "FaiLED"      | true
  attempt      | "attempt"     | false
  failsafe     | "failsafe"    | false
  failure      | "Failure"     | false
  failedover   | "failedover"  | false
  unfailed     | "unfailed"    | false
  accented     | "défail"      | false
}

table Gap    | spelling: Str {
  space      | " "
  comma      | ","
  bracket    | "("
  dash       | "—"
  underscore | "_"
  digit      | "2"
}

test "a start has failed just when one of its words is fail or failed" (words: List<(Gap, Word)>) {
  event = each("RUN", "running", "Start", "RESTART")
  text = words.map(((gap, word)) => "{gap.spelling}{word.spelling}").join("")
  expected: Event = if words.any(it => it.1.is_failure) { :failed_start } else { :run }
  expect AlarmLog.read("06:00:00 PAL {event} {text}").entries.map(it => it.event) == [expected]
}

test "a line that can't be read is reported by its number" {
  log = AlarmLog.read(
    "Time Tag Event\n\n06:00:00 PAL HALTED\n06:00:00 PAL RATE 1,800\n25:00:00 PAL RUN"
  )
  expect log.entries == []
  expect log.unread.map(it => "{it.line} {it.flaw.name}")
    == ["1 no_time", "3 no_event", "4 no_rate", "5 no_time"]
}

test "a night shift runs over midnight, with dates or without" {
  first = each("", "2027-01-08 ")
  second = each("", "2027-01-09T")
  log = AlarmLog.read("{first}23:59:50 PAL STOP\n{second}00:00:10 PAL RUN")
  expect seconds_in(log) == [0, 20] and not log.was_jumbled
}

test "a log with the newest line first is turned round, ties included" {
  log = AlarmLog.read("00:00:10 PAL RUN c\n23:59:50 PAL STOP b\n23:59:50 PAL ALARM a")
  expect texts(log) == ["a", "b", "c"] and not log.was_jumbled
}

test "lines that are out of order are sorted, to the millisecond" {
  log = AlarmLog.read("06:00:00 PAL NOTE a\n06:00:05.900 PAL NOTE c\n06:00:05.100 PAL NOTE b")
  expect texts(log) == ["a", "b", "c"] and log.was_jumbled
}

test "every line is either read or reported" (tail: Text) {
  head = each("x", "2027-01-08", "06:00:00 ", "06:00:00 PAL RATE ", "06:00:00 PAL ALARM ")
  log = AlarmLog.read("{head}{tail.replace("\n", " ").replace("\r", " ")}")
  expect log.entries.size + log.unread.size == 1
}

test "a log whose times rise as often as they fall isn't turned round" {
  expect texts(
    AlarmLog.read("06:10 PAL STOP a\n06:10 PAL ALARM b\n06:15 PAL RUN d\n06:12 PAL NOTE c")
  ) == ["a", "b", "c", "d"]
}

test "a rate of 1,800 with a unit after it isn't read as one case an hour" {
  log = AlarmLog.read("06:00:00 PAL RATE {each("1,800/h", "1,800cph", "1,800.0", "1 800/h")}")
  expect log.entries == [] and log.unread.map(it => it.flaw) == [:no_rate]
}

type Speed = Int where 0 <= it <= 9_999_999

test "a rate is read as the number that was written, or else pointed out" (speed: Speed) {
  grouping = each("", ",", " ", ".", "'", "\u{a0}")
  unit = each("", " cases an hour", ",auto", "/h", "cph", ".", ".0", "箱")
  written = Int(speed).with_commas().replace(",", grouping)
  log = AlarmLog.read("06:00:00 PAL RATE {written}{unit}")
  if log.unread.is_empty() {
    expect log.entries.map(it => it.event) == [:rate(u32(speed))]
  } else {
    expect written != "{speed}" or unit is not "" | " cases an hour" | ",auto"
  }
}

// What a RATE line with this text is read as, or none if it's pointed out and left out.
fn hourly(text: Str) -> Int? {
  log = AlarmLog.read("06:00:00 PAL RATE {text}")
  match log.entries.first()?.event {
    some(:rate(cases_per_hour)) if log.unread.is_empty() => Int(cases_per_hour)
    none if log.unread[0].flaw.advice.contains("cases an hour") => none
    else => panic("a RATE is either read, or left out with advice to give cases an hour")
  }
}

test "cases a minute are 60 times as many an hour, unless that's too many" (speed: u32) {
  unit = each("cpm", "cases/min", "cases/minute", "cases per min", "cases per minute")
  (gap, end) = each((" ", ""), ("\t", "  "), (`","`, `",`))
  expected = if Int(speed) * 60 <= 4_294_967_295 { some(Int(speed) * 60) } else { none }
  expect hourly("{speed}{gap}{each(unit, unit.upper_ascii())}{end}") == expected
}

table RateWord | spelling: Str | is_minute: Bool {
  min          | "min"         | true
  minute       | "Minute"      | true
  cpm          | "CPM"         | true
  bpm          | "bPm"         | true
  cases        | "cases"       | false
  per          | "per"         | false
  minimum      | "minimum"     | false
  admin        | "admin"       | false
  minutes      | "minutes"     | false
  accented     | "miné"        | false
}

test "any other rate is left out just when one of its words is for a minute" (
  speed: u32,
  words: List<(Gap, RateWord)>,
) {
  text = words.map(((gap, word)) => "{gap.spelling}{word.spelling}").join("")
  expected = if words.any(it => it.1.is_minute) { none } else { some(Int(speed)) }
  expect hourly("{speed} {each("bottles{text}", "/{text}", "({text})")}") == expected
}

test hourly {
  "71582788 cpm"            => 4_294_967_280
  "71582789 cpm"            => none
  "4294967295"              => 4_294_967_295
  "9223372036854775807 cpm" => none
  "4294967296"              => none
  "40 min"                  => none
  "40 cases/min, auto"      => none
  "40 cpm cpm"              => none
  "1,200 cpm"               => none
  "cpm"                     => none
  // If these were read, a log that ended with one would be longer, and could have more downtime.
  "40cpm"                   => none
  "40cases/min"             => none
}

table Ending | spelling: Str {
  lf         | "\n"
  cr_lf      | "\r\n"
  cr         | "\r"
}

test "each line that the field shows is read by itself, however it ends" (
  lines: List<(Bool, Ending)>,
) {
  var text = "", notes = List<Text>(), unread = List<Size>()
  for index, (is_readable, ending) in lines {
    text.add("{if is_readable { "06:00 PAL NOTE " } else { "" }}{index}{ending.spelling}")
    if is_readable { notes.push("{index}") } else { unread.push(index + 1) }
  }

  log = AlarmLog.read(text)
  expect texts(log) == notes and log.unread.map(it => it.line) == unread
}
