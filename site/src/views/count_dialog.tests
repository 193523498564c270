import test_tabs { BrowserTab, css, open_tab, role }
import ../rules/helpers as logs { vacuum_shift }
import ./helpers { answer_all, cover, gone, keep, open_all_three, paste, rows, totals }

with test_tabs

const low_39 = "Palletizer: Vacuum low 39 kPa"
const low_41 = "Palletizer: Vacuum low 41 kPa"
const jam = "Case packer: Carton jam"
const film = "Stretch wrapper: Film break"

fn count_as(tab: BrowserTab, moved: Str, head: Str) {
  tab.click("Count {moved} as")
  tab.click(role(:option, head))
}

test "a cause is counted as another after a reload and in later shifts, until she separates them" {
  set_time_limit(120s)
  tab = open_all_three()
  count_as(tab, low_39, low_41)
  tab.reload()
  tab.click("History")
  expect rows(tab) == [
    "{low_41} Includes {low_39} Separate 2 7m 00s 210 1m 45s 0s New",
    "{jam} 1 6m 00s 180 1m 30s 1m 15s Worse",
  ]
  expect totals(tab) == "13m 00s, 13m 00s, 0s, 0s, 390"
  tab.click("Download CSV")
  expect tab.downloads()[0].body.utf8_lossy().lines()[3] == "2027-01-04,08:00:00,{low_41},300,0,150"

  tab.click("Paste a log")
  paste(tab, vacuum_shift.replace("2027-01-04", "2027-01-05"))
  answer_all(tab)
  expect tab.texts(css(".cause")) == [jam, low_39, low_41]
  keep(tab)
  tab.click("History")
  cover(tab, "2027-01-04", "2027-01-05")
  expect rows(tab)[0] == "{low_41} Includes {low_39} Separate 4 14m 00s 420 1m 45s"
  tab.click("Separate {low_39}")
  expect rows(tab)[1..] == ["{low_39} 2 10m 00s 300 1m 15s", "{low_41} 2 4m 00s 120 30s"]
}

test "a row takes what's under it along, every tab sees that, and Undo takes back each change" {
  set_time_limit(120s)
  tab = open_all_three()
  other = open_tab("/")
  other.click("History")
  count_as(tab, low_39, low_41)
  count_as(tab, low_41, jam)
  expect other.texts(css(".member small")) == ["Includes {low_39}", "Includes {low_41}"]
  tab.click("Separate {low_41}")
  for names in ["{jam}, {low_41}", jam, "{low_41}, {jam}"] {
    expect other.texts(css(".cause")).join(", ") == names
    tab.click("Undo")
  }

  expect other.texts(css(".cause")) == [jam, low_39, low_41]
  tab.click("Redo")
  other.click("Separate {low_39}")
  expect tab.is_disabled("Undo") and tab.is_disabled("Redo")
}

test "a new cause can be counted as one that's gone, and is then compared with it" {
  set_time_limit(120s)
  tab = open_all_three()
  tab.click("Count {low_41} as")
  expect tab.texts(role(:option)) == [jam, low_39, film]
  tab.type("Find a row", "FILM")
  tab.press("enter")
  expect rows(tab)[2] == "{film} Includes {low_41} Separate 1 2m 00s 60 30s 1m 00s Better"
  expect gone(tab) == []
  tab.click("Undo")
  expect tab.count(css("dialog")) == 0
  count_as(tab, film, low_39)
  expect rows(tab)[1] == "{low_39} Includes {film} Separate 1 5m 00s 150 1m 15s 1m 00s Worse"
}

test "two tabs that each count a row as the other don't make a circle" {
  set_time_limit(120s)
  tab = open_all_three()
  other = open_tab("/")
  other.click("History")
  tab.click("Count {low_39} as")
  count_as(other, low_41, low_39)
  expect tab.texts(role(:option)) == [jam, film]

  // If the other tab takes her row away, her dialog goes, and doesn't come back with the row.
  count_as(other, low_39, jam)
  other.click("Undo")
  expect tab.count(css("dialog")) == 0
}
