import test_tabs { BrowserTab, css, open_tab, role }
import ../rules/helpers as logs { dated, shift_a, shift_b }
import ./helpers { answer_all, keep, keep_log, paste }

with test_tabs

fn is_on_first_screen(tab: BrowserTab) -> Bool {
  tab.is_visible("Try a sample shift") and tab.value("Alarm log") == ""
}

fn refusals(tab: BrowserTab) -> List<Text> { tab.texts(css("dialog .alert.danger")) }

const copy_of_a = "This shift can’t be kept, since its log lies wholly within the kept shift of 2026-12-28, 06:00:00 to 14:00:00. The overlap is 8h 00m 00s, and the limit is 15 minutes."

const a_named = "This shift can’t be kept, since it overlaps the kept shift of 2026-12-28, 06:00:00 to 14:00:00. The overlap is 1h 00m 00s, and the limit is 15 minutes."

const b_named = "This shift can’t be kept, since it overlaps the kept shift of 2026-12-28, 22:00:00 to 06:00:00. The overlap is 1h 00m 00s, and the limit is 15 minutes."

test "a log with no dates isn't kept until she gives the day, and one with dates doesn't ask" {
  set_time_limit(120s)
  tab = open_tab("/")
  keep_log(tab, shift_b)
  expect refusals(tab) == ["This log has no dates, so give the day that the shift began."]
  tab.type("The day that it began", "2026-12-28")
  tab.click("Keep this shift")
  expect is_on_first_screen(tab)
  paste(tab, shift_a)
  tab.click("New shift")
  expect tab.count("The day that it began") == 0 and refusals(tab) == []
}

test "she's told what's still to confirm before she keeps a shift" {
  set_time_limit(120s)
  tab = open_tab("/")
  paste(tab, shift_a)
  tab.click("New shift")
  expect tab.texts(css("dialog .alert")) == [
    "2 stoppages are still to confirm. If you keep the shift now, that time counts as unexplained.",
  ]
  tab.click("Cancel")
  answer_all(tab)
  tab.click("New shift")
  expect tab.texts(css("dialog .alert")) == []
}

test "a shift that overlaps a kept one by too much is refused, naming it, and stays open with its answers" {
  set_time_limit(300s)
  (log, refusal) = each(
    (shift_a, copy_of_a),
    (dated("2026-12-28", "13:00:00 PAL ALARM Jam\n13:00:00 PAL STOP\n21:00:00 PAL RUN"), a_named),
    (dated("2026-12-29", "05:00:00 PAL ALARM Jam\n05:00:00 PAL STOP\n13:00:00 PAL RUN"), b_named),
  )
  tab = open_tab("/")
  keep_log(tab, shift_a)
  keep_log(tab, shift_b, date: "2026-12-28")
  tab.reload()
  keep_log(tab, log)
  expect refusals(tab) == [refusal]
  tab.reload()
  expect tab.count(css(".queue .is-explained")) == 1 and tab.count(css(".queue .is-waiting")) == 0
}

test "if the browser can't store a shift, the page says so, and it stays open until it can" {
  set_time_limit(120s)
  tab = open_tab("/")
  paste(tab, shift_a)
  answer_all(tab)
  tab.set_storage_full(true)
  keep(tab)
  expect refusals(tab)
    == ["This browser couldn’t store that, so nothing has changed. It may be out of room."]
  tab.reload()
  expect tab.count(css(".queue .is-explained")) == 1
  tab.set_storage_full(false)
  keep(tab)
  expect is_on_first_screen(tab)
}

test "a shift that the browser couldn't keep can still be cleared" {
  set_time_limit(120s)
  tab = open_tab("/")
  paste(tab, shift_a)
  tab.set_storage_full(true)
  keep(tab)
  tab.click("Clear this shift")
  expect is_on_first_screen(tab)
}

test "a keep that has been undone no longer stands in the way of a copy, and one that's redone does" {
  set_time_limit(300s)
  (clicks, refused) = each(
    ("Undo/New shift/Clear this shift", false),
    ("Undo/Undo/Undo/Undo", false),
    ("Undo/Redo", true),
    ("Undo/Undo/Undo/Undo/Redo/Redo/Redo/Redo", true),
  )
  tab = open_tab("/")
  keep_log(tab, shift_a)
  for label in clicks.split('/') { tab.click(label) }

  tab.reload()
  keep_log(tab, shift_a)
  expect refusals(tab) == if refused { [copy_of_a] } else { [] }
}

test "a look at another tab, or opening one, doesn't cost her Undo" {
  set_time_limit(120s)
  tab = open_tab("/")
  keep_log(tab, shift_a)
  tab.hide()
  expect is_on_first_screen(open_tab("/"))
  tab.show()
  tab.click("Undo")
  expect tab.is_visible("New shift")
}
