import test_tabs { css }
import ./helpers { go_to, open_sample }

with test_tabs

test "the line is drawn in order, with how long before the stop each machine alarmed" {
  tab = open_sample()
  expect tab.texts(css(".station")) == [
    "Filler 3m 48s before",
    "Labeler 2m 21s before",
    "Case packer 58s before",
    "Case conveyor 14s before",
    "Palletizer 1s before",
    "Stretch wrapper",
    "Forklift bay",
  ]
  expect tab.texts(css(".feeder")) == ["Pallet dispenser"]
}

test "the belt is marked from the suspect to the palletizer" {
  tab = open_sample()
  go_to(tab, "07:31")
  expect tab.texts(css(".blamed b")) == ["Stretch wrapper"]
  expect tab.texts(css(".on-trail .station b")) == ["Palletizer", "Stretch wrapper"]
}
