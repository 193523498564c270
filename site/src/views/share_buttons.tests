import test_tabs
import ./helpers { open_sample }

with test_tabs

test "the note and the spreadsheet have the ranking, and the rest of the downtime" {
  tab = open_sample()
  tab.click("Confirm")
  tab.click("Confirm")
  tab.click("Ranking")
  tab.click("Copy handover note")
  expect tab.copied() == """
    Why the palletizer stopped
    The shift from 06:00 to 14:00
    Stopped in all: 1h 51m 40s, 2,335 cases

    1. Case packer: Carton magazine jam (8m 00s, 240 cases)
    2. Filler: Cap chute jam (6m 30s, 195 cases)
    Unexplained: 54m 00s, 1,900 cases
    Planned breaks: 43m 10s
    """

  tab.click("Download CSV")
  sheet = tab.downloads()[0].body.utf8_lossy()
  expect sheet.starts_with("\u{feff}")
  expect sheet.lines() == [
    "Cause,Seconds,Cases,Stoppages",
    "Case packer: Carton magazine jam,480,240,1",
    "Filler: Cap chute jam,390,195,1",
    "Unexplained,3240,1900,",
    "Planned breaks,2590,0,",
  ]
}
