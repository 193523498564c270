import test_tabs { BrowserTab, css, open_tab, role }
import ../rules/helpers as logs {
  break_shift, dated, day_shift, kept_of, late_shift, night_shift, quiet_log,
}
import ./helpers { answer_all, edit_log, keep, keep_log, listed, open_history, paste, rows, totals }

with test_tabs

fn is_on_first_screen(tab: BrowserTab) -> Bool {
  tab.is_visible("Try a sample shift") and tab.value("Alarm log") == ""
}

fn refusals(tab: BrowserTab) -> List<Text> { tab.texts(css("dialog .alert.danger")) }

const refused_as_copy = "This shift can’t be kept, since its log lies wholly within the kept shift of 2026-12-28, 06:00:00 to 14:00:00. The overlap is 8h 00m 00s, and the limit is 15 minutes."

const refused_for_break_shift = "This shift can’t be kept, since it overlaps the kept shift of 2026-12-28, 06:00:00 to 14:00:00. The overlap is 1h 00m 00s, and the limit is 15 minutes."

const refused_for_night_shift = "This shift can’t be kept, since it overlaps the kept shift of 2026-12-28, 22:00:00 to 06:00:00. The overlap is 1h 00m 00s, and the limit is 15 minutes."

test "a log with no dates isn't kept until she gives the day, and one with dates doesn't ask" {
  set_time_limit(120s)
  tab = open_tab("/")
  keep_log(tab, night_shift)
  expect refusals(tab) == ["This log has no dates, so give the day that the shift began."]
  tab.type("The day that it began", "2026-12-28")
  tab.click("Keep this shift")
  expect is_on_first_screen(tab)
  paste(tab, break_shift)
  tab.click("New shift")
  expect tab.count("The day that it began") == 0 and refusals(tab) == []
}

test "she's told what's still to confirm before she keeps a shift" {
  set_time_limit(120s)
  tab = open_tab("/")
  paste(tab, break_shift)
  tab.click("New shift")
  expect tab.texts(css("dialog .alert")) == [
    "2 stoppages are still to confirm. If you keep the shift now, that time counts as unexplained.",
  ]
  tab.click("Cancel")
  answer_all(tab)
  tab.click("New shift")
  expect tab.texts(css("dialog .alert")) == []
}

test "a shift that overlaps a kept one by too much is refused, naming it, and stays open with its answers" {
  set_time_limit(300s)
  (log, refusal) = each(
    (break_shift, refused_as_copy),
    (
      dated("2026-12-28", "13:00:00 PAL ALARM Jam\n13:00:00 PAL STOP\n21:00:00 PAL RUN"),
      refused_for_break_shift,
    ),
    (
      dated("2026-12-29", "05:00:00 PAL ALARM Jam\n05:00:00 PAL STOP\n13:00:00 PAL RUN"),
      refused_for_night_shift,
    ),
  )
  tab = open_tab("/")
  keep_log(tab, break_shift)
  keep_log(tab, night_shift, date: "2026-12-28")
  tab.reload()
  keep_log(tab, log)
  expect refusals(tab) == [refusal]
  tab.reload()
  expect tab.count(css(".queue .is-explained")) == 1 and tab.count(css(".queue .is-waiting")) == 0
}

test "if the browser can't store a shift, the page says so, and it stays open until it can" {
  set_time_limit(120s)
  tab = open_tab("/")
  paste(tab, break_shift)
  answer_all(tab)
  tab.set_storage_full(true)
  keep(tab)
  expect refusals(tab)
    == ["This browser couldn’t store that, so nothing has changed. It may be out of room."]
  tab.reload()
  expect tab.count(css(".queue .is-explained")) == 1
  tab.set_storage_full(false)
  keep(tab)
  expect is_on_first_screen(tab)
}

test "a shift that the browser couldn't keep can still be cleared" {
  set_time_limit(120s)
  tab = open_tab("/")
  paste(tab, break_shift)
  tab.set_storage_full(true)
  keep(tab)
  tab.click("Clear this shift")
  expect is_on_first_screen(tab)
}

test "a keep that has been undone no longer stands in the way of a copy, and one that's redone does" {
  set_time_limit(300s)
  (clicks, refused) = each(
    ("Undo/New shift/Clear this shift", false),
    ("Undo/Undo/Undo/Undo", false),
    ("Undo/Redo", true),
    ("Undo/Undo/Undo/Undo/Redo/Redo/Redo/Redo", true),
  )
  tab = open_tab("/")
  keep_log(tab, break_shift)
  for label in clicks.split('/') { tab.click(label) }

  tab.reload()
  keep_log(tab, break_shift)
  expect refusals(tab) == if refused { [refused_as_copy] } else { [] }
}

test "a look at another tab, or opening one, doesn't cost her Undo" {
  set_time_limit(120s)
  tab = open_tab("/")
  keep_log(tab, break_shift)
  tab.hide()
  expect is_on_first_screen(open_tab("/"))
  tab.show()
  tab.click("Undo")
  expect tab.is_visible("New shift")
}

const day_named = "the kept shift of 2027-01-04, 06:00:00 to 14:04:00"
const late_named = "the kept shift of 2027-01-04, 13:58:00 to 22:03:00"
const totals_of_both = "15m 00s, 15m 00s, 0s, 0s, 450"

fn since(why: Str) -> Text { "This shift can’t be kept, since {why}." }

fn overlaps(named: Str, length: Str) -> Text {
  since("it overlaps {named}. The overlap is {length}, and the limit is 15 minutes")
}

// Opens the first screen, with these logs already kept. One with no dates is kept on 2027-01-04.
fn open_after(kept_logs: [Text]) -> BrowserTab {
  tab = open_history(kept_logs.map(it => kept_of(it, date: "2027-01-04")))
  tab.click("Paste a log")
  tab
}

// Returns why the log was refused, if it was, and then clears it.
fn try_quiet(tab: BrowserTab, from: Str, to: Str, date: Str = "2027-01-04") -> List<Text> {
  keep_log(tab, quiet_log(from, to), date: date)
  said = refusals(tab)
  if not said.is_empty() { tab.click("Clear this shift") }
  said
}

test "two shifts whose logs overlap by a few minutes are both kept, in either order" {
  set_time_limit(300s)
  tab = open_tab("/")
  for log in each([day_shift, late_shift], [late_shift, day_shift]) { keep_log(tab, log) }

  for _ in 0..2 {
    tab.click("History")
    expect listed(tab)
      == ["2027-01-04, 13:58 to 22:03, 5m 00s", "2027-01-04, 06:00 to 14:04, 10m 00s"]
    expect totals(tab) == totals_of_both
    expect rows(tab) == [
      "Case packer: Carton jam 1 10m 00s 300 37s",
      "Stretch wrapper: Film break 1 5m 00s 150 19s",
    ]
    expect tab.has_text(css(".covered"), "with 16h 09m 00s logged")
    tab.reload()
  }
}

test "an overlap of 15m 01s is refused, with its length and the limit, and one of 15m 00s is kept" {
  set_time_limit(120s)
  tab = open_after([day_shift])
  expect try_quiet(tab, "13:48:59", "22:00:00") == [overlaps(day_named, "15m 01s")]
  expect try_quiet(tab, "13:49:00", "22:00:00") == []
  tab.click("History")
  expect listed(tab) == ["2027-01-04, 13:49 to 22:00, 0s", "2027-01-04, 06:00 to 14:04, 10m 00s"]
}

test "a shift may overlap both the one before and the one after, by over 15 minutes in all" {
  set_time_limit(120s)
  tab = open_after([day_shift, quiet_log("21:50:00", "06:00:00")])
  keep_log(tab, late_shift)
  tab.click("History")
  expect listed(tab).size == 3 and totals(tab) == totals_of_both
}

test "a night shift's overlap with the next morning is measured too, and it keeps its own date" {
  set_time_limit(120s)
  tab = open_after([day_shift])
  expect try_quiet(tab, "22:00:00", "06:16:00", date: "2027-01-03")
    == [overlaps(day_named, "16m 00s")]
  expect try_quiet(tab, "22:00:00", "06:05:00", date: "2027-01-03") == []
  tab.click("History")
  expect listed(tab) == ["2027-01-04, 06:00 to 14:04, 10m 00s", "2027-01-03, 22:00 to 06:05, 0s"]
}

test "a short log within a kept shift is refused, even with the same start or end" {
  set_time_limit(120s)
  tab = open_after([day_shift])
  for (from, to) in [("10:00:00", "10:05:00"), ("06:00:00", "06:05:00"), ("13:55:00", "14:04:00")] {
    expect try_quiet(tab, from, to) == [since("its log lies wholly within {day_named}")]
  }
}

test "a short kept shift stands in the way of its copy, and of a log that has it wholly within" {
  set_time_limit(120s)
  named = "the kept shift of 2027-01-04, 10:00:00 to 10:05:00"
  tab = open_after([quiet_log("10:00:00", "10:05:00")])
  expect try_quiet(tab, "10:00:00", "10:05:00") == [since("its log lies wholly within {named}")]
  keep_log(tab, day_shift)
  expect refusals(tab) == [since("{named}, lies wholly within its log")]
}

test "the shift that's named is the one in the way, and not an earlier one that may be overlapped" {
  set_time_limit(120s)
  tab = open_after([day_shift, quiet_log("21:00:00", "05:00:00")])
  keep_log(tab, late_shift)
  expect refusals(tab)
    == [overlaps("the kept shift of 2027-01-04, 21:00:00 to 05:00:00", "1h 03m 00s")]
  for label in ["Cancel", "Queue"] { tab.click(label) }

  expect tab.texts(css(".queue-row")) == ["Stretch wrapper: Film break 16:00 · 5m 00s"]
  tab.click("History")
  expect totals(tab) == "10m 00s, 10m 00s, 0s, 0s, 300"
}

test "a reopened shift's overlap is checked when it's kept again" {
  set_time_limit(120s)
  tab = open_history([kept_of(day_shift), kept_of(late_shift)])
  tab.click("Reopen 2027-01-04, 06:00 to 14:04")
  edit_log(tab, day_shift.replace("14:04:00", "14:13:01"))
  keep(tab)
  expect refusals(tab) == [overlaps(late_named, "15m 01s")]
  tab.click("Cancel")
  edit_log(tab, day_shift.replace("14:04:00", "14:13:00"))
  keep(tab)
  tab.click("History")
  expect totals(tab) == totals_of_both
}
