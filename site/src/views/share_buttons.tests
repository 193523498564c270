import test_tabs
import ../rules/helpers as logs { kept_of, break_shift, night_shift }
import ./helpers { open_history, open_sample }

with test_tabs

test "the note and the spreadsheet have the ranking, and the rest of the downtime" {
  tab = open_sample()
  tab.click("Confirm")
  tab.click("Confirm")
  tab.click("Ranking")
  tab.click("Copy handover note")
  expect tab.copied() == """
    Why the palletizer stopped
    The shift from 06:00 to 14:00
    Stopped in all: 1h 51m 40s, 2,335 cases

    1. Case packer: Carton magazine jam (8m 00s, 240 cases)
    2. Filler: Cap chute jam (6m 30s, 195 cases)
    Unexplained: 54m 00s, 1,900 cases
    Planned breaks: 43m 10s
    """

  tab.click("Download CSV")
  sheet = tab.downloads()[0].body.utf8_lossy()
  expect sheet.starts_with("\u{feff}")
  expect sheet.lines() == [
    "Cause,Seconds,Cases,Stoppages",
    "Case packer: Carton magazine jam,480,240,1",
    "Filler: Cap chute jam,390,195,1",
    "Unexplained,3240,1900,",
    "Planned breaks,2590,0,",
  ]
}

test "History's note is for all of its shifts, and its download has each stoppage on its own date" {
  set_time_limit(120s)
  tab = open_history([kept_of(night_shift, date: "2026-12-28"), kept_of(break_shift)])
  tab.click("Copy handover note")
  expect tab.copied() == """
    Why the palletizer stopped
    2 shifts from 2026-12-22 to 2026-12-28
    Stopped in all: 54m 00s, 1,950 cases

    1. Case packer: CARTON JAM (20m 00s, 900 cases)
    2. Stretch wrapper: Film break (16m 00s, 960 cases)
    Unexplained: 3m 00s, 90 cases
    Planned breaks: 15m 00s
    """

  tab.click("Download CSV")
  sheet = tab.downloads()[0].body.utf8_lossy()
  expect sheet.starts_with("\u{feff}")
  expect sheet.lines() == [
    "Date,Start,Cause,Seconds lost,Break seconds,Cases",
    "2026-12-28,06:10:00,Case packer: CARTON JAM,600,0,300",
    "2026-12-28,09:00:00,Unexplained,180,900,90",
    "2026-12-28,23:55:00,Case packer: CARTON JAM,600,0,600",
    "2026-12-29,02:00:00,Stretch wrapper: Film break,960,0,960",
  ]
}
