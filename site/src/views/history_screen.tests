import test_tabs { BrowserTab, css, open_tab }
import ../rules/helpers as logs {
  break_shift, dated, day_shift, kept_of, late_shift, night_shift, two_stops, vacuum_shift,
  with_shared_jam,
}
import ../rules/kept { Kept }
import ../rules/sample
import ./helpers {
  answer_all, clear_shift, cover, gone, keep, keep_log, listed, open_all_three, open_history, paste,
  rows, totals,
}

with test_tabs

test "History adds up the week's kept shifts, and lists them newest first" {
  set_time_limit(120s)
  tab = open_tab("/")
  keep_log(tab, night_shift, date: "2026-12-28")
  keep_log(tab, break_shift)
  tab.click("History")
  expect (tab.value("From"), tab.value("To")) == ("2026-12-22", "2026-12-28")
  expect listed(tab)
    == ["2026-12-28, 22:00 to 06:00, 26m 00s", "2026-12-28, 06:00 to 14:00, 28m 00s"]
  expect totals(tab) == "54m 00s, 36m 00s, 3m 00s, 15m 00s, 1,950"
  expect rows(tab) == [
    "Case packer: CARTON JAM 2 20m 00s 900 1m 15s",
    "Stretch wrapper: Film break 1 16m 00s 960 1m 00s",
  ]
  expect tab.has_text(
    css(".covered"),
    "No time was logged in the 7 days before, so nothing is compared.",
  )
  expect gone(tab) == []
  tab.click("By cases")
  expect tab.texts(css(".cause")) == ["Stretch wrapper: Film break", "Case packer: CARTON JAM"]
}

test "History says so if nothing is kept, or its dates are reversed, missing or have no shifts" {
  set_time_limit(120s)
  tab = open_history([])
  expect tab.has_text(css(".empty"), "No shifts have been kept.")
  _ = open_history([kept_of(night_shift, date: "2026-12-28")])
  for (from, to, said) in [
    ("2026-12-29", "2026-12-29", "There are no shifts from 2026-12-29 to 2026-12-29."),
    ("2026-12-29", "2026-12-28", "The dates are reversed. “From” has to be on or before “To”."),
    ("", "2026-12-28", "Give both dates."),
  ] {
    cover(tab, from, to)
    expect tab.texts(css(".empty")) == [said] and totals(tab) == ""
  }

  cover(tab, "2026-12-28", "2026-12-28")
  expect totals(tab) == "26m 00s, 26m 00s, 0s, 0s, 1,560"
}

test "History's dates start afresh each time that she opens it" {
  set_time_limit(120s)
  tab = open_tab("/")
  paste(tab, two_stops)
  keep(tab)
  tab.click("History")
  tab.type("From", "2027-01-01")
  expect tab.has_text(css(".covered"), "from 2027-01-01 to 2027-01-04")
  for label in ["Paste a log", "History"] { tab.click(label) }

  expect (tab.value("From"), tab.value("To")) == ("2026-12-29", "2027-01-04")
}

test "cases are added exactly, though each shift's own Ranking rounds them" {
  set_time_limit(120s)
  log = """
    06:00:00 PAL RUN
    06:09:00 PACK ALARM Carton jam
    06:10:00 PAL STOP
    06:10:01 PAL RUN
    07:00:00 PAL NOTE End
    """
  tab = open_tab("/")
  for date in ["2027-01-03", "2027-01-04"] {
    paste(tab, log)
    tab.click("Confirm")
    expect rows(tab) == ["Case packer: Carton jam 1 1s 1"]
    keep(tab, date: date)
  }

  tab.click("History")
  expect rows(tab) == ["Case packer: Carton jam 2 2s 1 1s"]
}

test "what wasn't answered is kept as unexplained, for every tab, and Undo takes the keep back" {
  set_time_limit(120s)
  tab = open_tab("/")
  paste(tab, break_shift)
  keep(tab)
  other = open_tab("/")
  for each_tab in [tab, other] {
    each_tab.click("History")
    expect totals(each_tab) == "28m 00s, 0s, 13m 00s, 15m 00s, 390"
  }

  tab.click("Undo")
  expect tab.count(css(".queue .is-waiting")) == 2 and listed(other) == []
  tab.click("History")
  expect tab.has_text(css(".empty"), "No shifts have been kept.")
  tab.click("Redo")
  expect listed(tab) == ["2026-12-28, 06:00 to 14:00, 28m 00s"] and listed(other) == listed(tab)
  expect not tab.is_visible("New shift")
}

test "a kept shift that can't be read is pointed out, and the others are still counted" {
  set_time_limit(120s)
  tab = open_history([kept_of(break_shift)])
  tab.store_file("palletizer-kept/torn", `{"id": "to`.bytes)
  expect tab.has_text(css(".alert"), "1 kept shift can’t be read")
  expect totals(tab) == "28m 00s, 10m 00s, 3m 00s, 15m 00s, 390"
}

test "a cause is worse if it cost more per logged hour than in the days before, even with less time" {
  set_time_limit(120s)
  tab = open_all_three()
  expect (tab.value("From"), tab.value("To")) == ("2026-12-29", "2027-01-04")
  expect tab.texts(css(".covered")) == [
    "1 shift from 2026-12-29 to 2027-01-04, with 4h 00m 00s logged. Compared with 16h 00m 00s in the 7 days before.",
  ]
  expect totals(tab) == "13m 00s, 13m 00s, 0s, 0s, 390"
  expect rows(tab) == [
    "Case packer: Carton jam 1 6m 00s 180 1m 30s 1m 15s Worse",
    "Palletizer: Vacuum low 39 kPa 1 5m 00s 150 1m 15s 0s New",
    "Palletizer: Vacuum low 41 kPa 1 2m 00s 60 30s 0s New",
  ]
  expect gone(tab) == ["Stretch wrapper: Film break 1m 00s Gone"]

  // The four days before these reach back to the 28th, and the four before the next don't.
  cover(tab, "2027-01-01", "2027-01-04")
  expect gone(tab).size == 1
  cover(tab, "2027-01-02", "2027-01-05")
  expect gone(tab) == [] and rows(tab)[0] == "Case packer: Carton jam 1 6m 00s 180 1m 30s"
}

test "a refused shift leaves History alone, and one with no stops that fits between two adds its hours" {
  set_time_limit(120s)
  tab = open_history([kept_of(break_shift), kept_of(night_shift, date: "2026-12-28")])
  at_first = (totals(tab), rows(tab), listed(tab))
  tab.click("Paste a log")
  keep_log(tab, dated("2026-12-28", "13:00:00 PAL RUN\n21:00:00 PAL NOTE"))
  tab.click("Cancel")
  tab.click("History")
  expect (totals(tab), rows(tab), listed(tab)) == at_first
  clear_shift(tab)
  keep_log(tab, dated("2026-12-28", "14:00:00 PAL RUN\n22:00:00 PAL NOTE"))
  tab.click("History")
  expect rows(tab) == [
    "Case packer: CARTON JAM 2 20m 00s 900 50s",
    "Stretch wrapper: Film break 1 16m 00s 960 40s",
  ]
}

test "270 shifts of the sample's size add up, and fit a phone and a sheet of paper" {
  set_time_limit(240s)
  first = kept_of(sample.log, date: "2026-01-01")
  tab = open_history(List.filled_by(270, number => {
    date = first.date.plus_days(number / 3) else panic("that's in 2026")
    Kept { ..first, id: "{number}", date, start: number % 3 * 8 * 3600 }
  }))

  cover(tab, "2026-02-15", "2026-03-31")
  expect rows(tab)[0]
    == "Case packer: Carton magazine jam 405 58h 30m 00s 118,800 3m 15s 3m 15s Same"
  for (width, is_printing) in [(1280, false), (1000, false), (390, false), (680, true)] {
    tab.resize(width, 800)
    tab.set_printing(is_printing)
    expect not tab.overflows_horizontally(css("html"))
    (row, panel) =
      (tab.bounding_box(css(".crowded table")), tab.bounding_box(css(".panel:has(.crowded)")))
    expect row.x + row.width <= panel.x + panel.width
  }

  // Paper has every shift, though a screen draws only those in view, and it has no controls.
  expect listed(tab).size == 135 and tab.texts(css("button, label")) == []
  tab.set_printing(false)
  tab.type("From", "2026-01-01")
  expect totals(tab) == "502h 30m 00s, 236h 15m 00s, 72h 00m 00s, 194h 15m 00s, 630,450"
}

test "each Count as button is wholly in view, and nothing scrolls sideways, in a window of middling width" {
  set_time_limit(120s)
  tab = open_history([
    kept_of(day_shift),
    kept_of(late_shift),
    kept_of(day_shift.replace("2027-01-04", "2026-12-28")),
  ])
  expect rows(tab)[0] == "Case packer: Carton jam 1 10m 00s 300 37s 1m 14s Better"
  for width in [840, 850, 854, 860, 890, 920, 950, 960] {
    tab.resize(width, 800)
    expect not tab.overflows_horizontally(css("html, .crowded, .crowded :is(th, td)"))
    (pane, buttons) =
      (tab.bounding_box(css(".crowded")), tab.bounding_boxes(css(".crowded td button")))
    expect buttons.size == 2
    expect buttons.all(it => pane.x <= it.x and it.x + it.width <= pane.x + pane.width)
  }
}

fn downloaded(tab: BrowserTab) -> List<Text> {
  tab.click("Download CSV")
  tab.downloads()[0].body.utf8_lossy().lines()[1..].map(it => "{it}")
}

fn left_out(length: Str) -> Text {
  "History has left out {length} as repeated. A second that several shifts have as stopped goes to the one that began first."
}

test "a stop that's in both logs is kept with both, and History counts it once, for the earlier" {
  set_time_limit(300s)
  (is_late_first, late_answer) = each((false, "Confirm"), (true, "Confirm"), (false, "Can’t tell"))
  tab = open_tab("/")
  for is_late in [is_late_first, not is_late_first] {
    paste(tab, with_shared_jam(if is_late { late_shift } else { day_shift }, "14:02:00"))
    tab.click(if is_late { late_answer } else { "Confirm" })
    answer_all(tab)
    keep(tab)
    expect tab.count(css("dialog")) == 0
  }

  tab.click("History")
  expect listed(tab)
    == ["2027-01-04, 13:58 to 22:03, 7m 00s", "2027-01-04, 06:00 to 14:04, 12m 00s"]
  expect tab.texts(css(".repeated")) == [left_out("2m 00s")]
  expect tab.has_text(css(".covered"), "with 16h 09m 00s logged")
  expect totals(tab) == "17m 00s, 17m 00s, 0s, 0s, 510"
  expect rows(tab)
    == ["Case packer: Carton jam 2 12m 00s 360 45s", "Stretch wrapper: Film break 1 5m 00s 150 19s"]
  expect downloaded(tab) == [
    "2027-01-04,07:10:00,Case packer: Carton jam,600,0,300",
    "2027-01-04,14:00:00,Case packer: Carton jam,120,0,60",
    "2027-01-04,16:00:00,Stretch wrapper: Film break,300,0,150",
  ]

  tab.click("Remove 2027-01-04, 06:00 to 14:04")
  tab.click("Remove it")
  expect tab.texts(css(".repeated")) == []
  expect totals(tab)
    == if late_answer == "Confirm" {
      "7m 00s, 7m 00s, 0s, 0s, 210"
    } else {
      "7m 00s, 5m 00s, 2m 00s, 0s, 210"
    }
}

test "a stop that runs on past the earlier log's end keeps its other seconds in the later shift" {
  set_time_limit(120s)
  tab = open_tab("/")
  keep_log(tab, with_shared_jam(day_shift, ""))
  keep_log(tab, with_shared_jam(late_shift, "14:20:00"))
  expect tab.count(css("dialog")) == 0
  tab.click("History")
  expect totals(tab) == "35m 00s, 35m 00s, 0s, 0s, 1,050"
  expect tab.texts(css(".repeated")) == [left_out("4m 00s")]
  expect rows(tab)[0] == "Case packer: Carton jam 3 30m 00s 900 1m 51s"
  expect downloaded(tab)[1..3] == [
    "2027-01-04,14:00:00,Case packer: Carton jam,240,0,120",
    "2027-01-04,14:04:00,Case packer: Carton jam,960,0,480",
  ]
  tab.click("Reopen 2027-01-04, 13:58 to 22:03")
  expect tab.texts(css(".queue-row"))[0] == "Case packer: Carton jam 14:00 · 20m 00s"
}

test "a second that three shifts have as stopped counts once, and is left out twice" {
  set_time_limit(120s)
  tab = open_tab("/")
  for (from, run_at, to) in [
    ("13:58:00", "14:12:00", "22:00:00"),
    ("13:55:00", "14:06:00", "14:10:00"),
    ("06:00:00", "14:03:00", "14:04:00"),
  ] {
    log = "{from} PAL RUN\n14:00:00 PAL STOP\n{run_at} PAL RUN\n{to} PAL NOTE End"
    paste(tab, dated("2027-01-04", log))
    keep(tab)
  }

  tab.click("History")
  expect totals(tab) == "12m 00s, 0s, 12m 00s, 0s, 360"
  expect tab.texts(css(".repeated")) == [left_out("9m 00s")]
  expect downloaded(tab) == [
    "2027-01-04,14:00:00,Unexplained,180,0,90",
    "2027-01-04,14:03:00,Unexplained,180,0,90",
    "2027-01-04,14:06:00,Unexplained,360,0,180",
  ]
}

test "a repeated second goes to the first of the shifts that are covered, and so it does in the days before" {
  set_time_limit(120s)
  night = "16:00:00 PAL RUN\n23:58:00 PAL ALARM Jam\n23:58:00 PAL STOP\n00:05:00 PAL NOTE"
  morning = "00:00:00 PAL ALARM Gate\n00:00:00 PAL STOP\n00:08:00 PAL RUN\n08:00:00 PAL NOTE"
  tab = open_history([
    kept_of(night, date: "2027-01-03"),
    kept_of(morning, date: "2027-01-04"),
    kept_of(vacuum_shift.replace("2027-01-04", "2027-01-05")),
  ])
  cover(tab, "2027-01-03", "2027-01-04")
  expect totals(tab) == "10m 00s, 10m 00s, 0s, 0s, 300"
  expect tab.has_text(css(".repeated"), "left out 5m 00s as repeated")
  cover(tab, "2027-01-04", "2027-01-04")
  expect totals(tab) == "8m 00s, 8m 00s, 0s, 0s, 240" and tab.count(css(".repeated")) == 0
  expect gone(tab) == ["Palletizer: Jam 52s Gone"]
  cover(tab, "2027-01-05", "2027-01-06")
  expect gone(tab) == ["Palletizer: Jam 26s Gone", "Palletizer: Gate 11s Gone"]
}
