import json
import test_tabs { BrowserTab, css, open_tab }
import ../rules/helpers as logs {
  day_shift, kept_of, break_shift, night_shift, vacuum_shift, two_stops, with_shared_jam,
}
import ../rules/kept { Kept }
import ./helpers {
  break_label, night_label, clear_shift, go_to, keep, keep_log, listed, open_history, paste,
  rate_field, set_up, tag_field, totals,
}

with test_tabs

const break_totals = "28m 00s, 10m 00s, 3m 00s, 15m 00s, 390"

// The rate and the number of breaks that Line setup shows.
fn setup(tab: BrowserTab) -> (Text, Int) {
  tab.click("Line setup")
  shown = (tab.value(rate_field), Int(tab.count(css("dialog .planned"))))
  tab.click("Cancel")
  shown
}

fn history_totals(tab: BrowserTab) -> Text {
  tab.click("History")
  totals(tab)
}

test "a kept shift keeps its own setup, and can be reopened, corrected and kept again" {
  set_time_limit(120s)
  tab = open_tab("/")
  keep_log(tab, break_shift)
  tab.click("Line setup")
  tab.type(rate_field, "900")
  tab.click("Remove break 1")
  tab.click("Save the line")
  expect history_totals(tab) == break_totals

  tab.click("Reopen {break_label}")
  tab.reload()
  expect history_totals(tab) == "" and tab.has_text(css(".empty"), "No shifts")
  tab.click("Ranking")
  expect totals(tab) == break_totals and setup(tab) == ("1800", 2)

  tab.click("Queue")
  go_to(tab, "09:00")
  tab.click("Change my answer")
  tab.click("Confirm")
  keep(tab)
  expect history_totals(tab) == "28m 00s, 13m 00s, 0s, 15m 00s, 390" and setup(tab) == ("900", 1)
}

test "Line setup changes a reopened shift alone, and the plant's returns when it's kept or cleared" {
  set_time_limit(120s)
  (ending, left) = each(
    ("Keep this shift", "54m 00s, 36m 00s, 3m 00s, 15m 00s, 2,340"),
    ("Clear this shift", "26m 00s, 26m 00s, 0s, 0s, 1,560"),
  )
  tab = open_history([kept_of(break_shift), kept_of(night_shift, date: "2026-12-28")])
  tab.click("Reopen {break_label}")
  set_up(tab, rate_field, "3600")
  tab.click("History")
  expect tab.count("Reopen {night_label}") == 0 and tab.count("Remove {night_label}") == 1
  tab.click("New shift")
  tab.click(ending)
  tab.reload()
  expect history_totals(tab) == left and setup(tab) == ("1800", 2)
}

test "a reopened shift has its date, and can be kept on another without being doubled" {
  set_time_limit(120s)
  tab = open_history([kept_of(night_shift, date: "2026-12-28")])
  tab.click("Reopen {night_label}")
  tab.click("Ranking")
  expect tab.is_visible("The shift from 22:00 to 06:00, begun on 2026-12-28")
  tab.click("New shift")
  expect tab.value("The day that it began") == "2026-12-28"
  tab.type("The day that it began", "2026-12-27")
  tab.click("Keep this shift")
  tab.click("History")
  expect listed(tab) == ["2026-12-27, 22:00 to 06:00, 26m 00s"]
}

test "undoing a correction and its reopening brings back the shift as it was first kept" {
  set_time_limit(120s)
  tab = open_history([kept_of(break_shift)])
  tab.click("Reopen {break_label}")
  set_up(tab, rate_field, "3600")
  keep(tab)
  for _ in 0..3 { tab.click("Undo") }

  expect totals(tab) == break_totals and history_totals(open_tab("/")) == break_totals
  for _ in 0..3 { tab.click("Redo") }

  tab.reload()
  expect history_totals(tab) == "28m 00s, 10m 00s, 3m 00s, 15m 00s, 780"
}

test "Remove asks first, and Undo brings the shift back" {
  set_time_limit(120s)
  tab = open_tab("/")
  paste(tab, break_shift)
  keep(tab)
  tab.click("History")
  tab.click("Remove {break_label}")
  tab.click("Cancel")
  expect listed(tab) == ["{break_label}, 28m 00s"]
  tab.click("Remove {break_label}")
  tab.click("Remove it")
  expect listed(tab) == [] and history_totals(open_tab("/")) == ""
  tab.click("Undo")
  tab.reload()
  expect history_totals(tab) == "28m 00s, 0s, 13m 00s, 15m 00s, 390"
}

test "a reopened shift can't be closed by a tag that its log doesn't have" {
  set_time_limit(120s)
  tab = open_history([kept_of(break_shift)])
  tab.click("Reopen {break_label}")
  set_up(tab, tag_field, "ROBOT")
  expect tab.has_text(css(".toast"), "This shift’s log has no ROBOT STOP or ROBOT RUN")
  tab.click("Cancel")
  expect tab.count(css(".queue-row")) == 2
}

test "Reopen asks before it clears the answers to a shift that a new tag has closed" {
  set_time_limit(120s)
  tab = open_history([kept_of(break_shift)])
  tab.click("Paste a log")
  paste(tab, vacuum_shift)
  tab.click("Confirm")
  set_up(tab, tag_field, "ROBOT")
  tab.click("History")
  tab.click("Reopen {break_label}")
  tab.click("Clear them")
  expect tab.count(css(".queue-row")) == 2
}

test "a reopened shift's setup doesn't silently become the plant's if another tab keeps the shift" {
  set_time_limit(120s)
  tab = open_history([kept_of(break_shift)])
  tab.click("Reopen {break_label}")
  tab.click("Line setup")
  tab.type(rate_field, "3600")
  other = open_tab("/")
  keep(other)
  tab.click("Save the line")
  expect tab.is_visible("Replace it") and setup(other) == ("1800", 2)
}

test "a shift stays in History if the browser can't store it as the open one" {
  set_time_limit(120s)
  tab = open_history([kept_of(break_shift)])
  tab.set_storage_full(true)
  tab.click("Reopen {break_label}")
  expect tab.has_text(css(".toast"), "couldn’t store that") and not tab.is_visible("New shift")
  expect totals(tab) == break_totals
}

test "a shift whose log can no longer be read isn't reopened, and keeps its figures in History" {
  set_time_limit(120s)
  tab = open_tab("/")
  paste(tab, two_stops)
  keep(tab)
  file = "palletizer-kept/2027-01-04-21600"
  stored = json.decode<Kept>((tab.stored_file(file) else panic("it was kept")).body.utf8_lossy())
  tab.store_file(
    file,
    json.encode(Kept { ..stored, log: stored.log.replace("PAL", "ROBOT") }).bytes,
  )
  for label in ["History", "Reopen 2027-01-04, 06:00 to 14:00"] { tab.click(label) }

  expect tab.has_text(
    css(".toast"),
    "This shift’s log can no longer be read, so it stays in History.",
  )
  expect not tab.is_visible("New shift") and totals(tab) == "8m 40s, 0s, 8m 40s, 0s, 260"
}

test "a shift that's reopened and kept again stays in History if the browser is then killed" {
  set_time_limit(120s)

  // A log with no dates can be kept on another day, where it doesn't overlap its old copy.
  (is_dated, date) = each((true, "2027-01-04"), (false, "2027-01-03"))
  log = with_shared_jam(day_shift, "14:02:00")
  tab = open_history([
    if is_dated {
      kept_of(log)
    } else {
      kept_of(log.replace("2027-01-04 ", ""), date: "2027-01-04")
    },
  ])
  tab.click("Reopen 2027-01-04, 06:00 to 14:04")
  a_minute_ago = tab.stored(:local, "palletizer")
  tab.click("Change my answer")
  tab.click("Can’t tell")
  keep(tab, date: if is_dated { "" } else { date })

  // A killed browser keeps its files, and can lose a minute of its other saves.
  tab.store(:local, "palletizer", a_minute_ago)
  tab.reload()
  corrected = "12m 00s, 2m 00s, 10m 00s, 0s, 360"
  expect history_totals(tab) == corrected
  tab.reload()
  tab.click("New shift")
  expect tab.has_text(css("dialog"), "Clearing this one leaves History as it is")
  tab.click("Keep this shift")
  expect tab.texts(css("dialog .alert.danger")) == [
    "This shift can’t be kept, since it’s an old copy of the kept shift of {date}, 06:00:00 to 14:04:00.",
  ]
  tab.reload()
  clear_shift(tab)
  tab.reload()
  expect history_totals(tab) == corrected and listed(tab) == ["{date}, 06:00 to 14:04, 12m 00s"]
}
