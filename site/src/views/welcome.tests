import test_tabs { BrowserTab, css, open_tab }
import ./helpers { open_log }

with test_tabs

const her_log = "06:57:36 PACK ALARM Jam\n06:58:40 PAL STOP\n07:00:00 PAL RUN"

test "a pasted log is still there after a look at the sample" {
  tab = open_tab("/")
  tab.type("Alarm log", her_log)
  tab.click("Try a sample shift")
  tab.click("Undo")
  expect tab.value("Alarm log") == her_log
}

fn set_tag(tab: BrowserTab, tag: Str) {
  tab.click("Line setup")
  tab.type("The palletizer’s tag", tag)
  tab.click("Save the line")
}

// Her answered shift doesn't have the palletizer's new tag, so she's back at the first screen.
fn open_after_new_tag() -> BrowserTab {
  tab = open_log(her_log)
  tab.click("Confirm")
  set_tag(tab, "ROBOT")
  tab
}

test "the answers to a shift that a new tag has closed aren't cleared without asking" {
  tab = open_after_new_tag()
  tab.type("Alarm log", her_log.replace("PAL", "ROBOT"))
  tab.click("Find the stoppages")
  expect tab.is_visible("Clear your answers?")
  tab.click("Clear them")
  expect tab.texts(css(".queue .headline")) == ["Case packer: Jam?"]
}
