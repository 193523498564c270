import test_tabs { css, open_tab }
import ./helpers { go_to, open_sample }

with test_tabs

const explained = ".queue .is-explained .headline"

test "another alarm can be chosen, and those after the stop are folded away" {
  tab = open_sample()
  go_to(tab, "07:31")
  tab.click("Choose another")
  expect tab.texts(css(".before button"))
    == ["Stretch wrapper: Film break", "Labeler: Glue level low", "Palletizer: Discharge blocked"]
  expect tab.count(css("details:not([open])")) == 1
  tab.click(css(".option", text: "Labeler: Glue level low"))
  expect tab.texts(css(explained)) == ["Labeler: Glue level low"]
  expect tab.count(css("dialog")) == 0 and tab.is_visible("Stoppage 4 of 12")
}

test "a cause in her own words is offered again, and keeps its first spelling" {
  tab = open_sample()
  for typed in ["Wet cartons ", "wet CARTONS"] {
    tab.click("Choose another")
    expect tab.is_disabled("Use my words")
    tab.type("In your own words", typed)
    tab.type("Machine", "Case packer")
    tab.click("Use my words")
  }

  expect tab.texts(css(explained)) == ["Case packer: Wet cartons", "Case packer: Wet cartons"]
  tab.click("Choose another")
  expect tab.count(css(".option", text: "Case packer: Wet cartons")) == 1
}

test "half-typed words are dropped at Escape" {
  tab = open_sample()
  tab.click("Choose another")
  tab.type("In your own words", "Wet")
  tab.press("escape")
  tab.click("Choose another")
  expect tab.value("In your own words") == "" and tab.count(css(explained)) == 0
}

test "the dialog closes if another tab answers first" {
  tab = open_sample()
  tab.click("Choose another")
  open_tab("/").click("Confirm")
  expect tab.count(css("dialog")) == 0
}
