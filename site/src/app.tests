import json
import test_tabs { BrowserTab, css, open_tab }
import ./rules/helpers as logs { kept_of, break_shift, vacuum_shift }
import ./rules/stoppage { Cause, Stoppage }
import ./views/helpers { open_history, open_log, open_sample }

with test_tabs

test "every screen fits a phone, and the open stoppage's row stays in view" {
  set_time_limit(120s)
  tab = open_sample()
  tab.resize(390, 800)
  for _ in 0..5 { tab.click("Confirm") }

  row = tab.bounding_box(css(".queue [aria-current=true]"))
  expect 0.0 <= row.x and row.x + row.width <= 390.0
  for step in ["Ranking", "History", "Queue", "New shift", "Clear this shift", "Line setup"] {
    tab.click(step)
    expect not tab.overflows_horizontally(css("html"))
  }

  expect not tab.overflows_horizontally(css("dialog"))
}

test "a long run of splits, joins, answers and undos leaves the totals alone" {
  set_time_limit(240s)
  tab = open_sample()
  for key in "s c j n j s x n j j ctrl+z n n j s c n n j n j s x n j n j s c".split(' ') {
    tab.press(key)
    if tab.count(css("dialog")) == 1 { tab.click(css("dialog .primary")) }
  }

  tab.click("Ranking")
  totals = tab.texts(css(".totals dd"))
  expect (totals[0], totals[3], totals[4]) == ("1h 51m 40s", "43m 10s", "2,335")
}

test "the page survives being used at random" {
  set_time_limit(240s)
  open_sample().run_random_steps(60)
}

test "saved stoppages that don't fit the log are grouped afresh" {
  tab = open_sample()
  tab.store(
    :local,
    "palletizer",
    `{"log": "06:00:00 PAL STOP\n06:02:00 PAL RUN", "stoppages": [{"from": 5, "to": 999}]}`,
  )
  expect tab.texts(css(".queue .when")) == ["06:00 · 2m 00s"]
}

test "a saved shift that lacks some downtime keeps the answers of the stoppages that it got right" {
  tab = open_sample()
  log = """
    06:00:00 PAL STOP
    06:02:00 PAL RUN
    06:10:00 PAL STOP
    06:12:00 PAL RESTART attempt failed
    06:30:00 PAL RUN
    """
  stoppages: List<Stoppage> = [
    Stoppage { from: 0, to: 30, answer: :caused_by(Cause { machine: "", what: "Cleaning" }) },
    Stoppage { from: 30, to: 120, answer: :unknown },
    Stoppage { from: 600, to: 720, answer: :unknown },
  ]
  tab.store(:local, "palletizer", json.fill(`{"log": ?, "stoppages": ?}`, log, stoppages))
  expect tab.texts(css(".queue-row"))
    == ["Cleaning 06:00 · 30s", "Unexplained 06:00 · 1m 30s", "No suggestion 06:10 · 20m 00s"]
}

test "if a saved log's first line is now left out, no answer moves to another stoppage" {
  tab = open_sample()
  log = """
    05:50:00 PAL RATE 600 bpm
    06:00:00 PAL STOP
    06:02:00 PAL RUN
    06:10:00 PAL STOP
    06:12:00 PAL RUN
    07:00:00 PAL NOTE
    """
  stoppages: List<Stoppage> = [
    Stoppage { from: 600, to: 720, answer: :unknown },
    Stoppage { from: 1200, to: 1320 },
  ]
  tab.store(:local, "palletizer", json.fill(`{"log": ?, "stoppages": ?}`, log, stoppages))
  expect tab.texts(css(".queue-row"))
    == ["No suggestion 06:00 · 2m 00s", "No suggestion 06:10 · 2m 00s"]
}

test "a whole day with thousands of alarms can be worked" {
  set_time_limit(240s)
  var log = ""
  for minute in 0..1440 by 6 {
    clock = "{minute / 60}:{(minute % 60).zero_pad(2)}"
    log.add("{clock}:10 PAL STOP\n{clock}:50 PAL RUN\n{clock}:50 PAL CLEAR\n")
    for second in 0..20 {
      log.add("{clock}:{second.zero_pad(2)} PAL ALARM Fault {second}\n")
    }
  }

  tab = open_log(log)
  expect tab.texts(css("h1")) == ["4,800 alarms, 240 stoppages, 232 to confirm"]
  tab.click(css(".verdict .primary"))
  expect tab.texts(css("h1")) == ["4,800 alarms, 240 stoppages, 231 to confirm"]
}

type Form = log | line

// Opens a form, and changes it in a way of that tab's own.
fn fill_in(tab: BrowserTab, form: Form, number: Int) {
  match form {
    :log => {
      tab.click("Edit log")
      tab.type("Alarm log", "06:00 PAL STOP\n06:05 PAL RUN\n07:00 PAL NOTE by tab {number}")
    }
    :line => {
      tab.click("Line setup")
      tab.type("Name of machine 1", "Named by tab {number}")
    }
  }
}

test "when two tabs save forms at once, both changes are kept or else the later tab asks" {
  set_time_limit(120s)
  (mine, theirs) = (each(Form.all), each(Form.all))
  tab = open_log("06:00 PAL STOP\n06:05 PAL RUN")
  other = open_tab("/")
  fill_in(tab, mine, 1)
  fill_in(other, theirs, 2)
  other.click(css("dialog .primary"))
  other.click("Can’t tell")
  tab.click(css("dialog .primary"))
  saved = tab.stored(:local, "palletizer") else ""
  expect saved.contains("by tab 2") and saved.contains("unknown")
  expect saved.contains("by tab 1") == (mine != theirs)
  if mine == theirs {
    tab.click("Replace it")
    expect (tab.stored(:local, "palletizer") else "").contains("by tab 1")
  }
}

test "History survives being used at random" {
  set_time_limit(240s)
  open_history([kept_of(break_shift), kept_of(vacuum_shift)]).run_random_steps(60)
}
