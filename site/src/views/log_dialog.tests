import test_tabs { css }
import ./helpers { open_log, open_sample }

with test_tabs

test "adding to a night shift's log keeps the answers so far" {
  middle = "00:10:00 PAL ALARM Jam\n00:10:00 PAL STOP\n00:12:00 PAL RUN"
  tab = open_log("{middle}\n01:00:00 PAL STOP\n01:01:00 PAL RUN")
  tab.click("Confirm")
  tab.click("Edit log")
  tab.type("Alarm log", "23:00:00 PAL STOP\n23:03:00 PAL RUN\n{middle}")
  tab.click("Update the queue")
  expect tab.texts(css(".queue-row"))
    == ["No suggestion 23:00 · 3m 00s", "Palletizer: Jam 00:10 · 2m 00s"]
}

test "a new shift asks first, and can be undone" {
  tab = open_sample()
  tab.click("Confirm")
  tab.click("New shift")
  tab.click("Cancel")
  expect tab.is_visible("Stoppage 2 of 12")
  tab.click("New shift")
  tab.click("Clear this shift")
  expect tab.value("Alarm log") == ""
  tab.click("Undo")
  expect tab.count(css(".queue .is-explained")) == 1
}
