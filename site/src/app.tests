import test_tabs { css }
import ./views/helpers { open_sample }

with test_tabs

test "every screen fits a phone, and the open stoppage's row stays in view" {
  set_time_limit(120s)
  tab = open_sample()
  tab.resize(390, 800)
  for _ in 0..5 { tab.click("Confirm") }

  row = tab.bounding_box(css(".queue [aria-current=true]"))
  expect 0.0 <= row.x and row.x + row.width <= 390.0
  for step in ["Ranking", "Queue", "New shift", "Clear this shift", "Line setup"] {
    tab.click(step)
    expect not tab.overflows_horizontally(css("html"))
  }

  expect not tab.overflows_horizontally(css("dialog"))
}
