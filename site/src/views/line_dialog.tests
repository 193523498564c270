import test_tabs { BrowserTab, css, open_tab }
import ../rules/helpers as logs { two_stops }
import ./helpers {
  go_to, hold_field, open_log, open_sample, paste, rate_field, set_up, tag_field, verdict,
}

with test_tabs

test "a machine that's added to the layout can be suggested" {
  tab = open_log(
    "06:55:00 RINSE ALARM Jam\n07:00:00 PAL ALARM Leer\n07:00:00 PAL STOP\n07:02:00 PAL RUN"
  )
  expect tab.texts(css(".headline")) == ["Palletizer: Leer?"]
  tab.click("Line setup")
  tab.click("Remove machine 1")
  tab.click("Add a machine")
  tab.type("Tag of machine 7", " rinse")
  tab.type("Name of machine 7", "Rinser")
  tab.type("Seconds to machine 7", "300")
  tab.type("For bottles or cases", "starved, LEER, ")
  tab.type(rate_field, "900")
  tab.click("Save the line")
  expect tab.texts(css(".headline")) == ["Rinser: Jam?"] and tab.is_visible("Good fit")
  expect tab.texts(css(".station b"))[..2] == ["Rinser", "Labeler"]
  expect tab.texts(css(".figures dd")) == ["2m 00s", "30", "0"]
}

test "new breaks and a longer hold regroup the queue, and keep her answers" {
  tab = open_sample()
  tab.click("Confirm")
  tab.click("Line setup")
  tab.type(hold_field, "90")
  tab.click("Add a break")
  tab.type("Start of break 3", "06:29")
  tab.click("Save the line")
  go_to(tab, "06:23")
  expect tab.is_visible("Stoppage 1 of 11") and tab.is_visible("Your answer")
  expect tab.texts(css(".figures dd")) == ["5m 30s", "1m 00s", "165", "1"]
}

test "a longer hold makes two stoppages one, unless she has answered the first" {
  is_answered = each(false, true)
  tab = open_log(two_stops)
  if is_answered { tab.click("Can’t tell") }
  set_up(tab, hold_field, "90")
  expect tab.texts(css(".queue-row"))
    == if is_answered {
      ["Unexplained 07:00 · 5m 00s", "No suggestion 07:06 · 3m 40s"]
    } else {
      ["No suggestion 07:00 · 8m 40s"]
    }
}

test "a half-filled setup isn't saved, and Cancel drops it" {
  tab = open_sample()
  tab.click("Line setup")
  tab.click("Add a machine")
  tab.click("Add a break")
  for (tag, mistake) in [
    ("AIR 2", "Give each machine a tag of one word, as in the log."),
    ("pal", "Two machines have the tag PAL."),
    ("AIR", "Give each break a start."),
  ] {
    tab.type("Tag of machine 8", tag)
    tab.click("Save the line")
    expect tab.texts(css(".mistake")) == [mistake]
  }

  tab.click("Cancel")
  expect tab.count(css(".line-map b")) == 8
}

test "the sample asks before it replaces her own line" {
  tab = open_tab("/")
  set_up(tab, tag_field, "ROBOT")
  tab.click("Try a sample shift")
  tab.click("Use the example line")
  expect tab.is_visible("Stoppage 1 of 12")
}

test "a new shift is grouped by her own line's time for a restart" {
  tab = open_tab("/")
  set_up(tab, hold_field, "90")
  paste(tab, "06:00 PAL STOP\n06:02 PAL RUN\n06:03 PAL STOP\n06:06 PAL RUN")
  expect tab.texts(css(".queue .when")) == ["06:00 · 5m 00s"]
}

const phrase_labels: List<Text> = [
  "For bottles or cases",
  "For pallets or sheets",
  "For room downstream",
]

test "a first visit has the example line's phrases, each under its own label" {
  tab = open_tab("/")
  tab.click("Line setup")
  expect phrase_labels.map(label => tab.value(label)) == [
    "starved, no cases, waiting for case, waiting for bottle, waiting for product, waiting for load",
    "no pallet, no sheet, waiting for pallet, waiting for sheet",
    "backed up, discharge blocked, outfeed full, waiting for wrapper",
  ]
}

test "a line that's already saved keeps its own phrases" {
  tab = open_tab("/")
  saved = """
    \{"log": "06:09:58 PAL ALARM Waiting for wrapper\\n06:10 PAL STOP\\n06:15 PAL RUN", "line": \{
    "palletizer": "PAL", "machines": [], "cases_per_hour": 1800, "hold": 60, "breaks": [],
    "starved_phrases": ["starved", "waiting for", "no cases"],
    "supply_phrases": ["no pallet"], "blocked_phrases": []}}
    """
  tab.store(:local, "palletizer", saved)
  expect tab.has_text(css(".verdict"), "The palletizer ran out of cases")
  tab.click("Line setup")
  expect phrase_labels.map(label => tab.value(label))
    == ["starved, waiting for, no cases", "no pallet", ""]
}

// Opens Line setup on a shift that has these alarms, and then a stop at 06:10:00.
fn set_up_after(alarms: [Str]) -> BrowserTab {
  tab = open_log("06:00:00 PAL RUN\n{alarms.join("\n")}\n06:10:00 PAL STOP\n06:15:00 PAL RUN")
  tab.click("Line setup")
  tab
}

test "a phrase points to the side whose label it's typed under" {
  (label, cause, strength) = each(
    ("For room downstream", "Stretch wrapper: Film break", "Good fit"),
    ("For pallets or sheets", "Pallet dispenser: Magazine jam", "Good fit"),
    ("For bottles or cases", "Palletizer: Hold signal", "Only a guess"),
  )
  tab = set_up_after([
    "06:08:30 WRAP ALARM Film break",
    "06:09:30 DISP ALARM Magazine jam",
    "06:09:58 PAL ALARM Hold signal",
  ])
  tab.type(label, "hold signal")
  tab.click("Save the line")
  expect verdict(tab) == [cause, strength]
}

test "a machine explains a wait just when it was given that side's place" {
  set_time_limit(120s)
  place = each("Downstream", "Pallets or sheets", "Upstream")
  (complaint, awaited) = each(
    ("Discharge blocked", "Downstream"),
    ("No pallet", "Pallets or sheets"),
    ("Starved", "Upstream"),
  )
  tab = set_up_after(["06:09:00 STRAP ALARM Strap jam", "06:09:58 PAL ALARM {complaint}"])
  tab.click("Add a machine")
  tab.type("Tag of machine 8", "STRAP")
  tab.type("Name of machine 8", "Strapper")
  tab.type("Seconds to machine 8", "60")
  tab.type("Place of machine 8", place)
  tab.click("Save the line")
  if place == awaited {
    expect verdict(tab) == ["Strapper: Strap jam", "Good fit"]
  } else {
    expect verdict(tab) == ["Palletizer: {complaint}", "Only a guess"]
  }
}
