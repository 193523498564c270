import test_tabs { css }
import ./helpers { go_to, open_log, open_sample }

with test_tabs

test "a split at a failed restart gives the second trouble its own suggestion" {
  tab = open_sample()
  go_to(tab, "09:47")
  tab.click("Split")
  expect tab.texts(css(".part")) == [
    "From 09:47:30 6m 00s Case packer: Carton magazine jam?",
    "From 09:53:50 7m 00s Pallet dispenser: Pallet magazine empty?",
  ]
  tab.click("Split at 09:53:30")
  expect tab.is_visible("Stoppage 7 of 13")
  expect tab.texts(css(".figures dd")) == ["6m 00s", "180", "0"]
  tab.click("Confirm")
  expect tab.texts(css(".figures dd")) == ["7m 00s", "210", "0"]
  expect tab.texts(css(".blamed")) == ["Pallet dispenser 32s before"]
}

test "the cut can go at an alarm or at any second, and Cancel leaves the stoppage whole" {
  tab = open_sample()
  tab.click("Split")
  tab.click("06:23:57 Filler: Guard door open")
  expect tab.texts(css(".part strong")) == ["47s", "5m 43s"]
  tab.type("Split at", "{29 * 60}")
  expect tab.texts(css(".part strong")) == ["5m 30s", "1m 00s"]
  tab.click("Cancel")
  expect tab.is_visible("Stoppage 1 of 12")
}

test "a join adds the two downtimes under the earlier answer" {
  tab = open_sample()
  go_to(tab, "07:31")
  tab.click("Confirm")
  tab.double_click("Join to the last")
  expect tab.is_visible("Stoppage 3 of 11") and tab.is_visible("07:31:20 to 07:38:45")
  expect tab.texts(css(".figures dd")) == ["6m 00s", "180", "1"]
  expect tab.is_visible("Your answer")
}

test "after a join, the later stoppage's alarm is too late to be suggested" {
  tab = open_log(
    "07:00:00 PAL STOP\n07:00:01 PAL RUN\n07:05:00 PAL ALARM Jam\n07:05:00 PAL STOP\n07:06:00 PAL RUN"
  )
  expect tab.is_disabled("Join to the last") and tab.is_disabled("Split")
  expect tab.texts(css(".headline")) == ["No suggestion", "Palletizer: Jam?"]
  go_to(tab, "07:05")
  tab.click("Join to the last")
  expect tab.texts(css(".headline")) == ["No suggestion"]
}
