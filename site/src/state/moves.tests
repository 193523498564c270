// These follow shifts between the queue and History, which must never lose one or double it.
import json
import test_tabs { BrowserTab, css, open_tab }
import ../rules/helpers as logs { kept_of, break_shift, night_shift, vacuum_shift }
import ../rules/layout
import ../views/helpers {
  break_label, cover, listed, night_label, open_history, paste, store_work, totals, vacuum_label,
}

with test_tabs

const short_names = [(break_label, "break"), (night_label, "night"), (vacuum_label, "vacuum")]

// Whether a shift is open, and which are kept, as a tab that stays on History sees it.
fn whereabouts(watcher: BrowserTab) -> Text {
  names =
    listed(watcher).map(row => short_names.first_where(it => row.starts_with(it.0))?.1 else row)
  "{if watcher.count("New shift") == 1 { "open" } else { "none" }}/{names.join(", ")}"
}

test "each change of a long run can be undone and redone, with every shift in just one place" {
  set_time_limit(300s)
  watcher = open_history([kept_of(break_shift), kept_of(night_shift, date: "2026-12-28")])
  cover(watcher, "2026-12-01", "2027-01-31")
  tab = open_tab("/")
  tab.type("Alarm log", vacuum_shift)
  changes = [
    ("Find the stoppages", "open/night, break"),
    ("History/Remove {night_label}/Remove it", "open/break"),
    ("New shift/Keep this shift", "none/vacuum, break"),
    ("History/Reopen {vacuum_label}", "open/break"),
    ("Confirm", "open/break"),
    ("New shift/Keep this shift", "none/vacuum, break"),
    ("History/Reopen {vacuum_label}", "open/break"),
    ("History/Remove {break_label}/Remove it", "open/"),
    ("New shift/Clear this shift", "none/"),
  ]
  for (clicks, expected) in changes {
    for label in clicks.split('/') { tab.click(label) }

    expect whereabouts(watcher) == expected
  }

  for i in reverse 0..changes.size {
    tab.click("Undo")
    expect whereabouts(watcher) == (changes.get(i - 1)?.1 else "none/night, break")
  }

  for (_, expected) in changes {
    tab.click("Redo")
    expect whereabouts(watcher) == expected
  }
}

test "an open shift that an older version saved stands in for its file, and is kept once" {
  set_time_limit(120s)
  written = kept_of(break_shift)
  tab = open_history([written])
  store_work(tab, Work { log: break_shift, line: layout.example, id: written.id })
  tab.reload()
  tab.click("History")
  expect whereabouts(tab) == "open/"
  helpers.keep(tab)
  tab.click("History")
  expect whereabouts(tab) == "none/break"
}

test "when two tabs are both about to keep, reopen or remove a shift, it happens once" {
  set_time_limit(120s)
  tab = open_tab("/")
  paste(tab, break_shift)
  other = open_tab("/")
  for either in [tab, other] { either.click("New shift") }

  tab.click("Keep this shift")
  expect other.count(css("dialog")) == 0
  for either in [tab, other] { either.click("History") }

  expect whereabouts(other) == "none/break"
  other.click("Remove {break_label}")
  tab.click("Reopen {break_label}")
  other.click("Remove it")
  expect whereabouts(other) == "open/" and other.is_disabled("Undo")
  tab.click("Undo")
  expect whereabouts(other) == "none/break"

  // Her Undo would bring back a shift that the other tab has removed.
  other.click("Remove {break_label}")
  other.click("Remove it")
  expect whereabouts(tab) == "none/" and tab.is_disabled("Undo") and tab.is_disabled("Redo")
}

test "tabs that can't hear each other give a shift the same id, so that it's kept once" {
  set_time_limit(120s)
  var ids = List<Text?>()
  for browser in ["one", "another"] {
    tab = open_tab("/", browser: browser)
    paste(tab, break_shift)
    helpers.keep(tab)
    tab.click("Undo")
    ids.push(json.decode<Work>(tab.stored(:local, "palletizer") else "").id)
  }

  expect ids[0] is not none and ids[0] == ids[1]
}

test "a new shift doesn't replace one that was first kept with the same times" {
  set_time_limit(120s)
  tab = open_history([kept_of(night_shift, date: "2026-12-28")])
  tab.click("Reopen {night_label}")
  helpers.keep(tab, date: "2026-12-27")
  paste(tab, night_shift)
  helpers.keep(tab, date: "2026-12-28")
  tab.click("History")
  expect listed(tab) == ["{night_label}, 26m 00s", "2026-12-27, 22:00 to 06:00, 26m 00s"]
}

test "if a shift's file can't be written, the shift stays open, and Redo can be tried again" {
  set_time_limit(120s)
  tab = open_tab("/")
  paste(tab, break_shift)
  helpers.keep(tab)
  for label in ["Undo", "History"] { tab.click(label) }

  tab.set_storage_full(true)
  tab.click("Redo")
  expect tab.has_text(css(".toast"), "couldn’t store that") and whereabouts(tab) == "open/"
  tab.set_storage_full(false)
  for label in ["Redo", "History"] { tab.click(label) }

  expect whereabouts(tab) == "none/break"
}

// Each of these ends with break_shift in History.
const ways_to_keep: List<Text> = [
  "New shift/Keep this shift",
  "New shift/Keep this shift/Undo/Confirm/New shift/Keep this shift",
  "New shift/Keep this shift/Undo/Redo",
  "New shift/Keep this shift/History/Reopen {break_label}/Undo",
  "New shift/Keep this shift/History/Reopen {break_label}/Confirm/New shift/Keep this shift",
  "New shift/Keep this shift/History/Reopen {break_label}/Confirm/New shift/Keep this shift/Undo/Undo/Undo",
  "New shift/Keep this shift/History/Reopen {break_label}/New shift/Clear this shift/Undo/New shift/Keep this shift",
  "New shift/Keep this shift/Undo/Redo/History/Remove {break_label}/Remove it/Undo",
]

// A killed browser has all of its files, and the slot as it was at some earlier moment.
test "however a shift got into History, it stays there whichever saves a killed browser loses" {
  set_time_limit(300s)
  tab = open_tab("/")
  paste(tab, break_shift)
  var saves = Set<Text?>()
  for label in each(ways_to_keep).split('/') {
    saves.add(tab.stored(:local, "palletizer"))
    tab.click(label)
  }

  tab.click("History")
  shown = totals(tab)
  for save in saves {
    tab.store(:local, "palletizer", save)
    expect listed(tab) == ["{break_label}, 28m 00s"] and totals(tab) == shown
    if not tab.is_visible("New shift") { continue }
    helpers.keep(tab)
    expect tab.has_text(css("dialog .alert.danger"), "can’t be kept")
    for label in ["Clear this shift", "History"] { tab.click(label) }

    expect listed(tab) == ["{break_label}, 28m 00s"] and totals(tab) == shown
  }
}

test "a shift can be removed from History, and brought back, while an old copy of it is open" {
  set_time_limit(120s)
  written = Kept { ..kept_of(break_shift), stamp: "newer" }
  tab = open_history([written])
  store_work(tab, Work { log: break_shift, line: layout.example, id: written.id })
  tab.click("Remove {break_label}")
  tab.click("Remove it")
  expect whereabouts(tab) == "open/" and tab.stored_file("palletizer-kept/{written.id}") is none
  tab.click("Undo")
  expect whereabouts(tab) == "open/break"
  helpers.clear_shift(tab)
  tab.click("History")
  expect whereabouts(tab) == "none/break"
  tab.click("Undo")
  expect whereabouts(tab) == "open/break"
}
