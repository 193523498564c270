import test_tabs { css }
import ./helpers { open_sample }

with test_tabs

const answered = ".queue :is(.is-explained, .is-unknown) .headline"

test "the queue can be worked from the keyboard" {
  tab = open_sample()
  for key in ["p", "j", "c", "x", "n", "j", "c", "c", "ctrl+z"] { tab.press(key) }

  expect tab.texts(css(answered))
    == ["Filler: Cap chute jam", "Unexplained", "Stretch wrapper: Film break"]
  expect tab.is_visible("Stoppage 4 of 11")
}

test "a key doesn't answer from behind a dialog or the ranking, or replace an answer" {
  tab = open_sample()
  for key in ["x", "s", "c", "escape", "a", "c", "escape", "?", "c", "escape", "p", "c", "n"] {
    tab.press(key)
  }

  tab.click("Ranking")
  tab.press("c")
  tab.click("Queue")
  expect tab.texts(css(answered)) == ["Unexplained"]
}

test "a key that's held down confirms just one stoppage" {
  key = each("c", "enter")
  tab = open_sample()
  tab.focus("Confirm")
  tab.key_down(key)
  for _ in 0..3 { tab.key_repeat(key) }

  tab.key_up(key)
  expect tab.count(css(answered)) == 1
}
