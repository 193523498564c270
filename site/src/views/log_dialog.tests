import json
import test_tabs { BrowserTab, css, open_tab }
import ../rules/helpers as logs { two_stops }
import ./helpers {
  clear_shift, edit_log, go_to, hold_field, keep, open_log, open_sample, set_up, totals,
}

with test_tabs

test "adding to a night shift's log keeps the answers so far" {
  middle = "00:10:00 PAL ALARM Jam\n00:10:00 PAL STOP\n00:12:00 PAL RUN"
  tab = open_log("{middle}\n01:00:00 PAL STOP\n01:01:00 PAL RUN")
  tab.click("Confirm")
  edit_log(tab, "23:00:00 PAL STOP\n23:03:00 PAL RUN\n{middle}")
  expect tab.texts(css(".queue-row"))
    == ["No suggestion 23:00 · 3m 00s", "Palletizer: Jam 00:10 · 2m 00s"]
}

test "a new shift asks first, and can be undone" {
  tab = open_sample()
  tab.click("Confirm")
  tab.click("New shift")
  tab.click("Cancel")
  expect tab.is_visible("Stoppage 2 of 12")
  clear_shift(tab)
  expect tab.value("Alarm log") == ""
  tab.click("Undo")
  expect tab.count(css(".queue .is-explained")) == 1
}

// The queue after she puts the first stoppage of one log down as unexplained, and edits it to
// another.
fn queue_after_edit(log: [Str], edited: [Str]) -> List<Text> {
  tab = open_log(log.join("\n"))
  tab.click("Can’t tell")
  edit_log(tab, edited.join("\n"))
  queue_rows(tab)
}

test "an answer isn't given to a stoppage at the same time on another date" {
  (date, headline) = each(("2027-01-08", "Unexplained"), ("2027-01-09", "No suggestion"))
  expect queue_after_edit(
    ["2027-01-08 06:10 PAL STOP", "06:15 PAL RUN"],
    ["{date} 06:00 PAL RUN", "06:10 PAL STOP", "06:15 PAL RUN"],
  ) == ["{headline} 06:10 · 5m 00s"]
}

test "an answer that's cut off the log's start doesn't come round to the next morning" {
  stop = "06:10 PAL STOP\n06:15 PAL RUN"
  expect queue_after_edit([stop, "14:00 PAL NOTE"], ["12:00 PAL RUN", "22:00 PAL NOTE", stop])
    == ["No suggestion 06:10 · 5m 00s"]
}

const jam = "06:09:00 PACK ALARM Carton jam\n06:09:58 PAL ALARM Starved\n06:10:00 PAL STOP"
const gate = "06:11:00 PAL ALARM Cell gate open"

test "a stoppage that the rest of the log carries on stays whole, and keeps its first cause" {
  (pasted, rest, length) = each(
    (gate, "06:30:00 PAL RUN", "20m 00s"),
    ("{gate}\n06:11:20 PAL RUN", "06:11:30 PAL STOP\n06:30:00 PAL RUN", "19m 50s"),
  )
  expect queue_after_edit([jam, pasted], [jam, pasted, rest])
    == ["Case packer: Carton jam? 06:10 · {length}"]
}

test "a stoppage that turns out to have begun earlier stays whole too" {
  last_part = "{gate}\n06:11:30 PAL STOP\n06:30:00 PAL RUN"
  expect queue_after_edit([last_part], [jam, "06:11:20 PAL RUN", last_part])
    == ["Case packer: Carton jam? 06:10 · 19m 50s"]
}

test "an edited log can be saved from the keyboard" {
  tab = open_sample()
  tab.click("Edit log")
  tab.type("Alarm log", "06:00 PAL STOP\n06:10 PAL RUN")
  for key in ["escape", "tab", "enter"] { tab.press(key) }

  expect tab.texts(css(".queue .when")) == ["06:00 · 10m 00s"]
}

test "a log that was opened before another tab added to it doesn't silently replace that" {
  first_part = "06:00 PAL STOP\n06:05 PAL RUN"
  tab = open_log(first_part)
  tab.click("Edit log")
  other = open_tab("/")
  edit_log(other, "{first_part}\n07:00 PAL STOP\n07:10 PAL RUN")
  tab.click("Update the queue")
  expect other.count(css(".queue-row")) == 2
  tab.click("Replace it")
  expect other.count(css(".queue-row")) == 1
}

const still_down = """
  06:00:00 PAL RUN
  06:59:00 PACK ALARM Carton jam
  07:00:00 PAL STOP
  07:10:00 PAL RUN
  07:11:00 WRAP ALARM Film break
  07:12:00 PAL STOP
  07:20:00 PAL NOTE Still down
  """

const to_the_end = "{still_down}\n07:30:00 PAL RUN\n14:00:00 PAL NOTE End"

fn open_joined() -> BrowserTab {
  tab = open_log(still_down)
  go_to(tab, "07:12")
  tab.click("Join to the last")
  tab
}

fn queue_rows(tab: BrowserTab) -> List<Text> {
  tab.click("Queue")
  tab.texts(css(".queue-row"))
}

fn keep_and_reopen(tab: BrowserTab) {
  keep(tab, date: "2027-01-04")
  tab.click("History")
  tab.click("Reopen 2027-01-04, 06:00 to 14:00")
}

test "her join outlasts the rest of the log, and the whole of it is asked about again" {
  set_time_limit(120s)
  tab = open_joined()
  tab.click("Confirm")
  edit_log(tab, to_the_end)
  for _ in 0..2 {
    expect queue_rows(tab) == ["Case packer: Carton jam? 07:00 · 28m 00s"]
    tab.reload()
  }

  tab.click("Confirm")
  expect totals(tab) == "28m 00s, 28m 00s, 0s, 0s, 840"
}

test "her join outlasts a correction to a reopened shift" {
  set_time_limit(120s)
  (was, now, length) =
    each(("07:30:00", "07:30:01", "28m 01s"), ("07:10:00", "07:09:00", "27m 00s"))
  tab = open_joined()
  edit_log(tab, to_the_end)
  tab.click("Confirm")
  keep_and_reopen(tab)
  edit_log(tab, to_the_end.replace(was, now))
  expect queue_rows(tab) == ["Case packer: Carton jam? 07:00 · {length}"]
}

test "her join outlasts a time when its two sides would have been one stoppage anyway" {
  set_time_limit(120s)
  tab = open_joined()
  edit_log(tab, to_the_end.replace("07:10:00", "07:11:50"))
  keep_and_reopen(tab)
  edit_log(tab, to_the_end)
  for hold in ["300", "60"] {
    set_up(tab, hold_field, hold)
    tab.reload()
  }

  expect queue_rows(tab) == ["Case packer: Carton jam? 07:00 · 28m 00s"]
}

test "a join that was saved as just one long stoppage outlasts an edit too" {
  tab = open_log("")
  tab.store(
    :local,
    "palletizer",
    json.fill(`{"log": ?, "stoppages": [{"from": 3600, "to": 4800}]}`, still_down),
  )
  edit_log(tab, to_the_end)
  expect queue_rows(tab) == ["Case packer: Carton jam? 07:00 · 28m 00s"]
}

test "a join is saved where an edit has moved it to, and so outlasts a reload and the next edit" {
  set_time_limit(120s)
  tab = open_log(two_stops)
  go_to(tab, "07:06")
  tab.click("Join to the last")
  edit_log(tab, two_stops.replace("06:00:00", "05:00:00").replace("07:05:00", "07:06:00"))
  expect queue_rows(tab) == ["No suggestion 07:00 · 9m 40s"]
  tab.reload()
  edit_log(tab, two_stops)
  expect queue_rows(tab) == ["No suggestion 07:00 · 8m 40s"]
}
