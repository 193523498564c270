import test_tabs { css }
import ./helpers { open_log, open_sample, span_of }

with test_tabs

test "the strip has every alarm, and a click on it opens a stoppage" {
  tab = open_sample()
  expect tab.texts(css("h1")) == ["93 alarms, 12 stoppages, 11 to confirm"]
  expect tab.count(css(".strip line")) == 93
  tab.click("10:35 No suggestion")
  expect tab.is_visible("Stoppage 8 of 12")

  // In minutes from 06:00, that's 10:35 to 10:47.
  expect span_of(tab, ".band [aria-current=true]", ".band", 480.0) == (275.0, 287.0)
  expect tab.count(css(".band .is-planned")) == 2
}

test "a night shift's axis has round times" {
  tab = open_log("21:47:00 PAL RUN\n06:10:00 PAL NOTE")
  expect tab.texts(css(".hours time")) == ["22:00", "00:00", "02:00", "04:00", "06:00"]
}

test "an alarm's tick is where it began" {
  tab = open_log("06:00:00 PAL RUN\n07:00:00 PAL ALARM Grease due\n10:00:00 PAL CLEAR")
  for end in ["x1", "x2"] {
    expect tab.attribute(css(".strip line"), end)?.to_float() == 25.0
  }
}
