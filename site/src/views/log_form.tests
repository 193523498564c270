import test_tabs { BrowserTab, css, open_tab }
import ../rules/helpers as logs { short_log }

with test_tabs

test "a pasted log becomes a queue, which is still there after a reload" {
  tab = open_tab("/")
  expect tab.is_disabled("Find the stoppages")
  tab.type("Alarm log", short_log)
  expect tab.texts(css(".summary")) == ["1 alarm and 1 stoppage, from 06:57 to 07:00."]
  expect tab.count(css(".caution")) == 0
  tab.click("Find the stoppages")
  tab.reload()
  expect tab.texts(css(".queue .headline")) == ["Case packer: Jam?"]
  expect tab.texts(css(".queue .when")) == ["06:58 · 1m 20s"]
}

test "the sample's stoppages leave out the runs of their failed restarts" {
  tab = open_tab("/")
  tab.click("Try a sample shift")
  expect tab.texts(css(".queue .when")) == [
    "06:23 · 6m 30s", "06:58 · 8m 00s", "07:31 · 4m 00s", "07:36 · 2m 00s", "08:14 · 5m 00s",
    "09:00 · 18m 40s", "09:47 · 13m 00s", "10:35 · 12m 00s", "11:30 · 28m 30s", "12:26 · 4m 30s",
    "13:05 · 5m 00s", "13:38 · 4m 30s",
  ]
}

test "a log that can't be used says why" {
  (text, reason) = each(
    ("Dear Sam,", "None of these lines"),
    ("06:00:00 ROBOT STOP", "No line has PAL STOP"),
    ("2027-01-01 06:00:00 PAL STOP\n2027-01-03 06:00:00 PAL RUN", "more than 24 hours"),
  )
  tab = open_tab("/")
  tab.type("Alarm log", text)
  expect tab.has_text(css(".summary"), reason) and tab.is_disabled("Find the stoppages")
}

test "whatever is left out or assumed is pointed out first" {
  tab = open_tab("/")
  tab.type(
    "Alarm log",
    "06:00:00 AIR ALARM Low\nnonsense\n06:09:00 PAL STOP\n06:05:00 PAL RUN\n06:10:00 PAL NOTE",
  )
  expect tab.texts(css(".unread strong")) == ["1 line can’t be read, and will be left out."]
  expect tab.has_text(css(".unread"), "Line 2: Begin it with a 24-hour time")
  expect tab.texts(css(".caution")) == [
    "Some lines are out of order, and will be sorted by their times.",
    "A RUN comes before any STOP. If the shift began stopped, add a STOP at 06:00:00.",
    "The log ends with the palletizer stopped, which is counted up to 06:10:00.",
    "The layout has no AIR. For better suggestions, add to it in Line setup.",
  ]
}

test "a dropped file fills the field, unless it isn't text" {
  tab = open_tab("/")
  tab.add_file("shift.csv", "text/csv", short_log.bytes)
  tab.add_file("shift.xls", "application/octet-stream", [0xd0, 0xcf, 0xff])
  tab.drop_files(css(".drop-zone"), ["shift.csv"])
  tab.drop_files(css(".drop-zone"), ["shift.xls"])
  expect tab.value("Alarm log") == short_log
  expect tab.has_text(css(".alert.danger"), "isn’t UTF-8 text")
}

test "a failed restart will do in place of a STOP" {
  tab = open_tab("/")
  tab.type("Alarm log", "06:00:00 PAL RESTART failed\n06:05:00 PAL RUN")
  expect tab.texts(css(".summary, .caution")) == ["0 alarms and 1 stoppage, from 06:00 to 06:05."]
  tab.type("Alarm log", "06:00:00 PAL RESTART failed\n06:09:00 PAL NOTE")
  expect tab.texts(css(".summary, .caution")) == [
    "0 alarms and 1 stoppage, from 06:00 to 06:09.",
    "The log ends with the palletizer stopped, which is counted up to 06:09:00.",
  ]
}

test "the guide says which words report a failure" {
  expect open_tab("/").has_text(css("aside"), "the whole word “fail” or “failed” anywhere")
}

test "the guide says how to give a rate by the minute" {
  expect open_tab("/").has_text(css("aside"), "40 cases/min")
}

test "a file whose lines end in a bare CR has all of its lines read" {
  tab = open_tab("/")
  tab.add_file("day.csv", "text/csv", "06:00,PAL,RUN,Days\r06:10,PAL,STOP\r06:30,PAL,RUN\r".bytes)
  tab.drop_files(css(".drop-zone"), ["day.csv"])
  expect tab.texts(css(".summary")) == ["0 alarms and 1 stoppage, from 06:00 to 06:30."]
}

test "a stop of over 12 hours isn't dropped without a word about dates" {
  tab = open_tab("/")
  tab.type("Alarm log", "05:55 PAL STOP\n18:00 PAL RUN")
  expect tab.has_text(css(".log-form"), "over 12 hours")
  tab.type("Alarm log", "2027-01-08 05:55 PAL STOP\n2027-01-08 18:00 PAL RUN")
  expect tab.texts(css(".summary, .caution")) == ["0 alarms and 1 stoppage, from 05:55 to 18:00."]
}

// Pastes a log with this RATE on its second line, and then a stoppage of five minutes.
fn paste_rate(rate: Str) -> BrowserTab {
  tab = open_tab("/")
  tab.type(
    "Alarm log",
    "06:00:00 PAL RUN\n06:00:00 PAL RATE {rate}\n06:10:00 PAL STOP\n06:15:00 PAL RUN",
  )
  tab
}

test "a rate in cases a minute costs 60 times as many an hour" {
  tab = paste_rate(each("40 cases/min", "40 CPM", "40 cases per minute"))
  expect tab.count(css(".unread")) == 0
  tab.click("Find the stoppages")
  expect tab.texts(css(".figures dd")) == ["5m 00s", "200", "0"]
}

test "any other rate by the minute is pointed out, and the line's own rate is used" {
  tab = paste_rate(each("40 per minute", "600 bpm"))
  expect tab.has_text(css(".unread"), "Line 2: ") and tab.has_text(css(".unread"), "cases an hour")
  tab.click("Find the stoppages")
  expect tab.texts(css(".figures dd")) == ["5m 00s", "150", "0"]
}

test "a rate with no word for a minute is in cases an hour" {
  tab = paste_rate(each("900 cases/h", "900 minimum"))
  expect tab.count(css(".unread")) == 0
  tab.click("Find the stoppages")
  expect tab.texts(css(".figures dd")) == ["5m 00s", "75", "0"]
}
