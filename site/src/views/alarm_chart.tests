import test_tabs { css }
import ./helpers { go_to, open_log, open_sample, span_of }

with test_tabs

test "the alarms before a stop are each given their standing" {
  tab = open_sample()
  go_to(tab, "07:31")
  expect tab.texts(css(".lane:not(.after) :is(.alarm-name, small)")) == [
    "Stretch wrapper: Film break", "Fits the order and the layout",
    "Labeler: Glue level low", "Not what the palletizer waited for",
    "Palletizer: Discharge blocked", "Only waiting for another machine",
  ]
  expect tab.texts(css(".lane.suspect time")) == ["07:29:44"]
  expect tab.count(css(".lane.after")) == 5
}

test "a note that was logged during a stoppage is shown with it" {
  tab = open_sample()
  expect tab.count(css(".note")) == 0
  go_to(tab, "10:35")
  expect tab.texts(css(".note")) == ["Noted at 10:35:05: Changing over to 500 mL"]
}

test "the bars are drawn to scale, and a chattering alarm has one row" {
  tab = open_log("""
    07:00:00 PACK ALARM Jam
    07:00:40 PAL STOP
    07:00:50 PAL ALARM Gate
    07:01:00 PAL RUN
    07:01:10 PAL STOP
    07:01:20 PAL ALARM Gate
    07:01:30 PACK CLEAR
    07:02:00 PAL RUN
    """)

  // The chart has these 120 seconds, after a margin of 10.
  expect span_of(tab, ".suspect .alarm-bar", ".halt .track", 130.0) == (10.0, 100.0)
  expect span_of(tab, ".stop-line", ".halt .track", 130.0).0 == 50.0
  expect span_of(tab, ".halt i:first-of-type", ".halt .track", 130.0) == (50.0, 70.0)
  expect span_of(tab, ".halt i:last-of-type", ".halt .track", 130.0) == (80.0, 130.0)
  expect tab.attribute(css(".restart"), "aria-label") == "Failed restart at 07:01:00"
  expect tab.texts(css(".after .repeats")) == ["×2"]
}
