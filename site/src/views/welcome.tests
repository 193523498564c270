import test_tabs { BrowserTab, css, open_tab }
import ../rules/helpers as logs {
  day_shift, kept_of, late_shift, short_log, two_stops, with_shared_jam,
}
import ./helpers {
  answer_all, clear_shift, keep, open_history, open_log, paste, rate_field, rows, set_up, tag_field,
  totals, verdict,
}

with test_tabs

test "the log in README.md gives the suggestion and the totals that it says" {
  set_time_limit(120s)
  tab = open_tab("/")
  paste(tab, """
    06:00:00  PAL   RUN
    06:57:36  PACK  ALARM    Carton magazine jam
    06:58:38  PAL   ALARM    Infeed starved
    06:58:40  PAL   STOP
    07:03:40  PAL   RESTART  failed
    07:05:40  PACK  CLEAR    Carton magazine jam
    07:06:40  PAL   RUN
    09:00:00  PAL   STOP
    09:15:00  PAL   RUN
    14:00:00  PAL   NOTE     End of shift
    """)
  expect tab.texts(css(".queue-row"))
    == ["Case packer: Carton magazine jam? 06:58 · 8m 00s", "Planned break 09:00 · 15m 00s"]
  expect verdict(tab) == ["Case packer: Carton magazine jam", "Good fit"]
  tab.click("Confirm")
  expect totals(tab) == "23m 00s, 8m 00s, 0s, 15m 00s, 240"
  expect rows(tab) == ["Case packer: Carton magazine jam 1 8m 00s 240"]
}

test "a pasted log is still there after a look at the sample" {
  tab = open_tab("/")
  tab.type("Alarm log", short_log)
  tab.click("Try a sample shift")
  tab.click("Undo")
  expect tab.value("Alarm log") == short_log
}

// Her answered shift doesn't have the palletizer's new tag, so she's back at the first screen.
fn open_after_new_tag() -> BrowserTab {
  tab = open_log(short_log)
  tab.click("Confirm")
  set_up(tab, tag_field, "ROBOT")
  tab
}

test "the answers to a shift that a new tag has closed aren't cleared without asking" {
  tab = open_after_new_tag()
  paste(tab, short_log.replace("PAL", "ROBOT"))
  expect tab.is_visible("Clear your answers?")
  tab.click("Clear them")
  expect tab.texts(css(".queue .headline")) == ["Case packer: Jam?"]
}

type Detour = sample | undo | reload | line_setup | other_tab

test "a pasted log waits on the first screen until she uses it, wherever she goes meanwhile" {
  set_time_limit(120s)
  tab = open_log("06:00 PAL RUN")
  clear_shift(tab)
  tab.type("Alarm log", short_log)
  match each(Detour.all) {
    :sample => tab.click("Try a sample shift")
    :undo => tab.click("Undo")
    :reload => tab.reload()
    :line_setup => set_up(tab, tag_field, "PAL")
    :other_tab => open_tab("/").click("Try a sample shift")
  }

  if tab.is_visible("New shift") { clear_shift(tab) }
  expect tab.value("Alarm log") == short_log
  tab.click("Find the stoppages")
  clear_shift(tab)
  expect tab.value("Alarm log") == ""
}

const buttons: List<Text> = [
  "Try a sample shift", "Change this line", "Find the stoppages", "Open a file",
]

test "no button of the first screen clears her answers, unless she agrees to just that" {
  set_time_limit(120s)
  tab = open_after_new_tag()
  tab.type("Alarm log", "08:00 ROBOT STOP\n08:05 ROBOT RUN")
  expect tab.texts(css("main button")) == buttons
  tab.click(each(buttons))
  while tab.count(css("dialog")) > 0 {
    if tab.has_text(css("dialog"), "your answers") {
      tab.press("escape")
    } else {
      tab.click(css("dialog .primary"))
    }
  }

  set_up(tab, tag_field, "PAL")
  expect tab.texts(css(".cause")) == ["Case packer: Jam"]
}

test "agreeing to replace her line leaves alone a shift that another tab has opened meanwhile" {
  set_time_limit(120s)
  is_reopened = each(true, false)
  tab = open_history([kept_of(with_shared_jam(day_shift, "14:02:00"))])
  tab.click("Paste a log")
  set_up(tab, rate_field, "2000")
  tab.click("Try a sample shift")
  other = open_tab("/")
  if is_reopened {
    other.click("History")
    other.click("Reopen 2027-01-04, 06:00 to 14:04")
  } else {
    paste(other, with_shared_jam(late_shift, "14:02:00"))
    answer_all(other)
    other.click("Queue")
  }

  tab.click("Use the example line")
  shared = "Case packer: Carton jam 14:00 · 2m 00s"
  answered: List<Text> = if is_reopened {
    ["Case packer: Carton jam 07:10 · 10m 00s", shared]
  } else {
    [shared, "Stretch wrapper: Film break 16:00 · 5m 00s"]
  }

  for either in [tab, other] {
    expect either.texts(css(".queue-row")) == answered
    either.reload()
    expect either.texts(css(".queue-row")) == answered
  }

  if is_reopened { keep(tab) }
  tab.click("History")
  expect totals(tab) == "12m 00s, 12m 00s, 0s, 0s, 360"
}

test "she's told that her yes has lapsed, and the other tab's shift stays on her own line" {
  set_time_limit(120s)
  tab = open_tab("/")
  set_up(tab, rate_field, "2000")
  tab.click("Try a sample shift")
  paste(open_tab("/"), two_stops)
  tab.click("Use the example line")
  expect tab.has_text(
    css(".toast"),
    "Another tab has changed the shift since you were asked, so it stays as it is.",
  )
  tab.click("Ranking")
  expect totals(tab) == "8m 40s, 0s, 8m 40s, 0s, 289"
}
