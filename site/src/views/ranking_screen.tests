import test_tabs { css }
import ../rules/helpers as logs { two_stops }
import ./helpers { finish_sample, go_to, open_log, open_sample, span_of, totals }

with test_tabs

test "the last answer opens the ranking" {
  set_time_limit(120s)
  tab = finish_sample()
  expect tab.texts(css(".totals dd")) == ["1h 51m 40s", "1h 08m 30s", "0s", "43m 10s", "2,335"]
  expect tab.texts(css("tr:has(.cause)")) == [
    "Case packer: Carton magazine jam 3 26m 00s 880",
    "Changeover 1 12m 00s 360",
    "Stretch wrapper: Film break 3 10m 30s 405",
    "Filler: Cap chute jam 1 6m 30s 195",
    "Palletizer: Gripper vacuum low 1 5m 00s 150",
    "Labeler: Label web break 1 4m 30s 225",
    "Break ran long 1 4m 00s 120",
  ]
  expect tab.texts(css(".blamed")) == ["Case packer 26m 00s"]
  expect tab.count(css(".alert")) == 0
}

test "ranked by cases, the faster afternoon's causes move up, and the bars are to scale" {
  set_time_limit(120s)
  tab = finish_sample()
  tab.click("By cases")
  expect tab.texts(css(".gauge.cases")) == ["880", "405", "360", "225", "195", "150", "120"]
  expect span_of(tab, ".shares .is-planned", ".shares", 670.0) == (411.0, 670.0)

  // The film breaks cost 40% of the time that the worst cause did, and 46% of the cases.
  for (gauge, share) in [(".gauge:not(.cases)", 40.0), (".gauge.cases", 46.0)] {
    track = "tr:nth-child(2 of :has(.cause)) {gauge} span"
    expect span_of(tab, "{track} i", track, 100.0) == (0.0, share)
  }
}

test "what hasn't been confirmed is unexplained, and so is what she couldn't tell" {
  tab = open_sample()
  tab.click("Confirm")
  tab.click("Can’t tell")
  tab.click("Ranking")
  expect tab.texts(css(".totals dd")) == ["1h 51m 40s", "6m 30s", "1h 02m 00s", "43m 10s", "2,335"]
  expect tab.has_text(css(".alert"), "9 stoppages still to confirm")
  expect tab.has_text(css(".footnote"), "The unexplained time cost 2,140 cases.")
}

test "splits and joins leave the totals alone, and a cause isn't charged for a joined break" {
  tab = open_sample()
  tab.click("Split")
  tab.click("Split at 06:26:40")
  go_to(tab, "09:00")
  tab.click("Join to the last")
  tab.click("Confirm")
  tab.click("Ranking")
  expect tab.texts(css(".totals dd")) == ["1h 51m 40s", "9m 00s", "59m 30s", "43m 10s", "2,335"]
}

test "a shift with no stop has an empty ranking" {
  tab = open_log("2027-01-08 06:00:00 PAL RUN\n14:00:00 PAL NOTE")
  tab.click("Ranking")
  expect tab.is_visible("The shift from 06:00 to 14:00, begun on 2027-01-08")
  expect tab.texts(css(".totals dd")) == ["0s", "0s", "0s", "0s", "0"]
  expect tab.is_visible("No cause has been confirmed yet.")
}

test "a machine's causes are added together, and cases are rounded to the nearest" {
  tab = open_log("""
    07:00:00 PAL ALARM Jam
    07:00:00 PAL STOP
    07:00:03 PAL RUN
    07:10:00 PAL ALARM Vacuum low
    07:10:00 PAL STOP
    07:10:10 PAL RUN
    """)
  tab.click("Confirm")
  tab.click("Confirm")
  expect tab.texts(css(".blamed")) == ["Palletizer 13s"]
  expect tab.texts(css(".gauge.cases")) == ["5", "2"]
}

test "a stop while the rate is 0 loses time and no cases" {
  tab = open_log(
    two_stops
      .replace("07:00:00 PAL STOP", "07:00:00 PAL STOP\n2027-01-04 07:00:00 PAL RATE 0")
      .replace("07:05:00 PAL RUN", "07:05:00 PAL RUN\n2027-01-04 07:05:00 PAL RATE 1800")
  )
  expect tab.texts(css(".figures dd")) == ["5m 00s", "0", "0"]
  tab.click("Ranking")
  expect totals(tab) == "8m 40s, 0s, 8m 40s, 0s, 110"
}
