import json
import test_tabs { BrowserTab, css, open_blank_tab }
import ../rules/layout
import ../rules/sample

// Opens the page as if this log had been pasted earlier, on the example line.
pub fn open_log(log: Str) -> BrowserTab {
  tab = open_blank_tab()
  tab.store(:local, "palletizer", json.fill(`{"log": ?, "line": ?}`, log, layout.example))
  tab.visit("/")
  tab
}

pub fn open_sample() -> BrowserTab { open_log(sample.log) }

// Opens the stoppage that began in this minute.
pub fn go_to(tab: BrowserTab, minute: Str) { tab.click(css(".queue-row", showing: minute)) }

// The open stoppage's suggested cause, and how well it's said to fit.
pub fn verdict(tab: BrowserTab) -> List<Text> { tab.texts(css(".verdict :is(h3, .badge)")) }

// Where a bar starts and ends, on a track that stands for `length` units of time.
pub fn span_of(tab: BrowserTab, bar: Str, track: Str, length: F64) -> (F64, F64) {
  (inner, outer) = (tab.bounding_box(css(bar)), tab.bounding_box(css(track)))
  (from, width) = ((inner.x - outer.x) / outer.width, inner.width / outer.width)
  ((from * length).round(), ((from + width) * length).round())
}

// Confirms each of the sample's suggestions, and puts the stoppage that has none down to a
// changeover.
pub fn finish_sample() -> BrowserTab {
  tab = open_sample()
  for _ in 0..7 { tab.click("Confirm") }
  tab.click("Choose a cause")
  tab.click("Changeover")
  for _ in 0..3 { tab.click("Confirm") }
  tab
}
