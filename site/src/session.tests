// These follow shifts between the queue and History, which must never lose one or double it.
import test_tabs { BrowserTab, css, open_tab }
import ./rules/helpers as logs { kept_of, shift_a, shift_b, shift_c }
import ./views/helpers { listed, open_history, paste }

with test_tabs

const a = "2026-12-28, 06:00 to 14:00"
const b = "2026-12-28, 22:00 to 06:00"
const c = "2027-01-04, 06:00 to 10:00"

// Whether a shift is open, and which are kept, as a tab that stays on History sees it.
fn whereabouts(watcher: BrowserTab) -> Text {
  letters = listed(watcher)
    .map(it => if it.starts_with(a) { "A" } else if it.starts_with(b) { "B" } else { "C" })
  "{if watcher.count("New shift") == 1 { "open" } else { "none" }}/{letters.join("")}"
}

test "each change of a long run can be undone and redone, with every shift in just one place" {
  set_time_limit(300s)
  watcher = open_history([kept_of("2026-12-28", shift_a), kept_of("2026-12-28", shift_b)])
  watcher.type("From", "2026-12-01")
  watcher.type("To", "2027-01-31")
  tab = open_tab("/")
  tab.type("Alarm log", shift_c)
  changes = [
    ("Find the stoppages", "open/BA"),
    ("History/Remove {b}/Remove it", "open/A"),
    ("New shift/Keep this shift", "none/CA"),
    ("History/Reopen {c}", "open/A"),
    ("Confirm", "open/A"),
    ("New shift/Keep this shift", "none/CA"),
    ("History/Reopen {c}", "open/A"),
    ("History/Remove {a}/Remove it", "open/"),
    ("New shift/Clear this shift", "none/"),
  ]
  for (clicks, expected) in changes {
    for label in clicks.split('/') { tab.click(label) }

    expect whereabouts(watcher) == expected
  }

  for i in reverse 0..changes.size {
    tab.click("Undo")
    expect whereabouts(watcher) == (changes.get(i - 1)?.1 else "none/BA")
  }

  for (_, expected) in changes {
    tab.click("Redo")
    expect whereabouts(watcher) == expected
  }
}

test "a keep that's cut short once its file is written leaves the shift open, to be kept once" {
  set_time_limit(120s)
  written = kept_of("2026-12-28", shift_a)
  tab = open_history([written])
  tab.store(:local, "palletizer", json.encode(Work {
    log: shift_a,
    line: layout.example,
    id: written.id,
  }))

  tab.reload()
  tab.click("History")
  expect whereabouts(tab) == "open/"
  helpers.keep(tab)
  tab.click("History")
  expect whereabouts(tab) == "none/A"
}

test "when two tabs are both about to keep, reopen or remove a shift, it happens once" {
  set_time_limit(120s)
  tab = open_tab("/")
  paste(tab, shift_a)
  other = open_tab("/")
  for either in [tab, other] { either.click("New shift") }

  tab.click("Keep this shift")
  expect other.count(css("dialog")) == 0
  for either in [tab, other] { either.click("History") }

  expect whereabouts(other) == "none/A"
  other.click("Remove {a}")
  tab.click("Reopen {a}")
  other.click("Remove it")
  expect whereabouts(other) == "open/" and other.is_disabled("Undo")
  tab.click("Undo")
  expect whereabouts(other) == "none/A"

  // Her Undo would bring back a shift that the other tab has removed.
  other.click("Remove {a}")
  other.click("Remove it")
  expect whereabouts(tab) == "none/" and tab.is_disabled("Undo") and tab.is_disabled("Redo")
}

test "tabs that can't hear each other give a shift the same id, so that it's kept once" {
  set_time_limit(120s)
  var ids = List<Text?>()
  for browser in ["one", "another"] {
    tab = open_tab("/", browser: browser)
    paste(tab, shift_a)
    helpers.keep(tab)
    tab.click("Undo")
    ids.push(json.decode<Work>(tab.stored(:local, "palletizer") else "").id)
  }

  expect ids[0] is not none and ids[0] == ids[1]
}

test "a new shift doesn't replace one that was first kept with the same times" {
  set_time_limit(120s)
  tab = open_history([kept_of("2026-12-28", shift_b)])
  tab.click("Reopen {b}")
  helpers.keep(tab, date: "2026-12-27")
  paste(tab, shift_b)
  helpers.keep(tab, date: "2026-12-28")
  tab.click("History")
  expect listed(tab) == ["{b}, 26m 00s", "2026-12-27, 22:00 to 06:00, 26m 00s"]
}

test "if a shift's file can't be written, the shift stays open, and Redo can be tried again" {
  set_time_limit(120s)
  tab = open_tab("/")
  paste(tab, shift_a)
  helpers.keep(tab)
  for label in ["Undo", "History"] { tab.click(label) }

  tab.set_storage_full(true)
  tab.click("Redo")
  expect tab.has_text(css(".toast"), "couldn’t store that") and whereabouts(tab) == "open/"
  tab.set_storage_full(false)
  for label in ["Redo", "History"] { tab.click(label) }

  expect whereabouts(tab) == "none/A"
}
