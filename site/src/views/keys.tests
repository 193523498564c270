import test_tabs { BrowserTab, css }
import ./helpers { open_sample, tag_field }

with test_tabs

const answered = ".queue :is(.is-explained, .is-unknown) .headline"

test "the queue can be worked from the keyboard" {
  tab = open_sample()
  for key in ["p", "j", "c", "x", "n", "j", "c", "c", "ctrl+z"] { tab.press(key) }

  expect tab.texts(css(answered))
    == ["Filler: Cap chute jam", "Unexplained", "Stretch wrapper: Film break"]
  expect tab.is_visible("Stoppage 4 of 11")
}

test "a key doesn't answer from behind a dialog or the ranking, or replace an answer" {
  tab = open_sample()
  for key in ["x", "s", "c", "escape", "a", "c", "escape", "?", "c", "escape", "p", "c", "n"] {
    tab.press(key)
  }

  tab.click("Ranking")
  tab.press("c")
  tab.click("Queue")
  expect tab.texts(css(answered)) == ["Unexplained"]
}

test "a key that's held down confirms just one stoppage" {
  key = each("c", "enter")
  tab = open_sample()
  tab.focus("Confirm")
  tab.key_down(key)
  for _ in 0..3 { tab.key_repeat(key) }

  tab.key_up(key)
  expect tab.count(css(answered)) == 1
}

// The log's field keeps Tab for itself until Escape is pressed.
fn press_tab(tab: BrowserTab) {
  if tab.count(css("textarea:focus")) == 1 { tab.press("escape") }
  tab.press("tab")
}

test "in every form, Tab goes from the first field to the button that saves, and nothing is lost" {
  set_time_limit(120s)
  (clicks, field, typed) = each(
    ("New shift/Clear this shift", "Alarm log", "06:00 PAL STOP"),
    ("Edit log", "Alarm log", "06:00 PAL STOP"),
    ("Line setup", tag_field, "ROBOT"),
    ("Choose another", "In your own words", "Wet cartons"),
    ("Split", "Split at", "1500"),
  )
  tab = open_sample()
  for label in clicks.split('/') { tab.click(label) }

  tab.type(field, typed)
  tab.focus(field)
  var presses = 0
  while tab.count(css("form .primary:focus")) == 0 {
    press_tab(tab)
    presses += 1
    expect presses < 80 and tab.count(field) == 1 and tab.value(field) == typed
  }
}
