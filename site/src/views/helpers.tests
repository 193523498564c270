import json
import test_tabs { BrowserTab, css, open_blank_tab }
import ../rules/helpers as logs { kept_of, break_shift, night_shift, vacuum_shift }
import ../rules/kept { Kept }
import ../rules/layout
import ../rules/sample
import ../rules/work { Work }

// The labels of three fields in Line setup.
pub const tag_field = "The palletizer’s tag"
pub const rate_field = "Cases an hour Until the log gives a RATE"
pub const hold_field = "Seconds a restart has to run"

// What History's list of shifts calls the three that open_all_three keeps.
pub const break_label = "2026-12-28, 06:00 to 14:00"
pub const night_label = "2026-12-28, 22:00 to 06:00"
pub const vacuum_label = "2027-01-04, 06:00 to 10:00"

// Opens the page as if this log had been pasted earlier, on the example line.
pub fn open_log(log: Str) -> BrowserTab {
  tab = open_blank_tab()
  tab.store(:local, "palletizer", json.fill(`{"log": ?, "line": ?}`, log, layout.example))
  tab.visit("/")
  tab
}

pub fn open_sample() -> BrowserTab { open_log(sample.log) }

// Opens the stoppage that began in this minute.
pub fn go_to(tab: BrowserTab, minute: Str) { tab.click(css(".queue-row", showing: minute)) }

// The open stoppage's suggested cause, and how well it's said to fit.
pub fn verdict(tab: BrowserTab) -> List<Text> { tab.texts(css(".verdict :is(h3, .badge)")) }

// Where a bar starts and ends, on a track that stands for `length` units of time.
pub fn span_of(tab: BrowserTab, bar: Str, track: Str, length: F64) -> (F64, F64) {
  (inner, outer) = (tab.bounding_box(css(bar)), tab.bounding_box(css(track)))
  (from, width) = ((inner.x - outer.x) / outer.width, inner.width / outer.width)
  ((from * length).round(), ((from + width) * length).round())
}

// Confirms each of the sample's suggestions, and puts the stoppage that has none down to a
// changeover.
pub fn finish_sample() -> BrowserTab {
  tab = open_sample()
  for _ in 0..7 { tab.click("Confirm") }
  tab.click("Choose a cause")
  tab.click("Changeover")
  for _ in 0..3 { tab.click("Confirm") }
  tab
}

pub fn paste(tab: BrowserTab, log: Str) {
  tab.type("Alarm log", log)
  tab.click("Find the stoppages")
}

pub fn edit_log(tab: BrowserTab, log: Str) {
  tab.click("Edit log")
  tab.type("Alarm log", log)
  tab.click("Update the queue")
}

pub fn set_up(tab: BrowserTab, field: Str, text: Str) {
  tab.click("Line setup")
  tab.type(field, text)
  tab.click("Save the line")
}

pub fn clear_shift(tab: BrowserTab) {
  tab.click("New shift")
  tab.click("Clear this shift")
}

// Confirms each suggestion, except that a break that ran long gets "Can't tell".
pub fn answer_all(tab: BrowserTab) {
  while tab.is_visible("Can’t tell") {
    tab.click(
      if tab.has_text(css(".verdict"), "Break ran long") { "Can’t tell" } else { "Confirm" }
    )
  }
}

// `date` is for a log that has none.
pub fn keep(tab: BrowserTab, date: Str = "") {
  tab.click("New shift")
  if not date.is_empty() { tab.type("The day that it began", date) }
  tab.click("Keep this shift")
}

pub fn keep_log(tab: BrowserTab, log: Str, date: Str = "") {
  paste(tab, log)
  answer_all(tab)
  keep(tab, date: date)
}

// Opens History as if these shifts had been kept earlier.
pub fn open_history(shifts: [Kept]) -> BrowserTab {
  tab = open_log("")
  for shift in shifts {
    tab.store_file("palletizer-kept/{shift.id}", json.encode(shift).bytes)
  }

  tab.click("History")
  tab
}

pub fn open_all_three() -> BrowserTab {
  open_history([
    kept_of(break_shift),
    kept_of(night_shift, date: "2026-12-28"),
    kept_of(vacuum_shift),
  ])
}

pub fn cover(tab: BrowserTab, from: Str, to: Str) {
  tab.type("From", from)
  tab.type("To", to)
}

pub fn totals(tab: BrowserTab) -> Text { tab.texts(css(".totals dd")).join(", ") }

// These two leave out a row's last button.
pub fn rows(tab: BrowserTab) -> List<Text> { rows_with(tab, ".cause") }

pub fn gone(tab: BrowserTab) -> List<Text> { rows_with(tab, ".gone") }

fn rows_with(tab: BrowserTab, class: Str) -> List<Text> {
  tab.texts(css("tr:has({class})")).map(it => it.replace(" Count as", ""))
}

pub fn listed(tab: BrowserTab) -> List<Text> {
  tab.texts(css(".about")).chunks(3).map(it => it.join(", "))
}

// Saves this as the open shift, as another tab would.
pub fn store_work(tab: BrowserTab, work: Work, is_heard: Bool = true) {
  tab.store(:local, "palletizer", json.encode(work), is_heard: is_heard)
}
