import test_tabs { BrowserTab, css, open_tab }
import ./helpers { go_to, open_log, open_sample, verdict }

with test_tabs

test "the first stoppage is open, with its figures and the reason for its suggestion" {
  tab = open_sample()
  expect tab.texts(css(".stoppage h2")) == ["06:23:10 to 06:30:00"]
  expect tab.texts(css(".figures dd")) == ["6m 30s", "195", "1"]
  expect tab.texts(css(".verdict :is(h3, .badge, p)")) == [
    "Filler: Cap chute jam",
    "Good fit",
    "The palletizer ran out of cases, which points upstream. This alarm began 3m 48s before the stop, and trouble there takes about 4m 00s to arrive.",
  ]
}

test "a close call names the other suspect" {
  tab = open_sample()
  go_to(tab, "12:26")
  expect tab.is_visible("Close call")
  expect tab.has_text(css(".verdict"), "“Case conveyor: Case skewed at turner” fits too")
  expect tab.texts(css(".figures dd")) == ["4m 30s", "225", "0"]
}

test "only the time outside a break needs an answer" {
  tab = open_sample()
  go_to(tab, "09:00")
  expect tab.texts(css(".figures dd")) == ["4m 00s", "14m 40s", "120", "0"]
  expect tab.is_visible("Break ran long") and tab.is_visible("Can’t tell")
  go_to(tab, "11:30")
  expect tab.is_visible("No answer needed") and not tab.is_visible("Can’t tell")
}

test "there's nothing to confirm if every alarm came after the stop" {
  tab = open_sample()
  go_to(tab, "10:35")
  expect tab.is_visible("Do you remember what happened?") and not tab.is_visible("Confirm")
}

test "an answer opens the next stoppage that's waiting, and Undo goes back to it" {
  tab = open_sample()
  tab.click("Confirm")
  go_to(tab, "13:38")
  tab.click("Can’t tell")
  expect tab.is_visible("Stoppage 2 of 12")
  tab.click("Undo")
  expect tab.is_visible("Stoppage 12 of 12") and tab.is_visible("Confirm")
  tab.click("Redo")
  tab.reload()
  expect tab.texts(css(".queue-row:not(.is-waiting) .headline"))
    == ["Filler: Cap chute jam", "Planned break", "Unexplained"]
}

test "an answer can be changed" {
  tab = open_sample()
  tab.click("Confirm")
  go_to(tab, "06:23")
  tab.click("Change my answer")
  expect tab.is_visible("Stoppage 1 of 12") and tab.is_visible("Confirm")
}

test "a double click confirms just one stoppage" {
  tab = open_sample()
  tab.double_click("Confirm")
  expect tab.count(css(".queue .is-explained")) == 1
}

test "two tabs share their answers, and neither can undo the other's" {
  first = open_sample()
  second = open_tab("/")
  first.click("Confirm")
  go_to(second, "08:14")
  second.click("Confirm")
  expect first.count(css(".queue .is-explained")) == 2 and first.is_disabled("Undo")
}

test "a shift with no stop says so" {
  expect open_log("06:00:00 PAL RUN").has_text(css("main"), "never stopped")
}

test "just two of the sample's stoppages get a hint" {
  tab = open_sample()
  var seen = List<Text>()
  for when in tab.texts(css(".when")) {
    go_to(tab, when)
    seen.append(tab.texts(css(".hint")))
  }

  expect seen == [
    "The last stoppage had this same alarm, and ended 1m 25s earlier. You may want to join them.",
    "When it stopped again at 09:53:50, a new fault had come up. You may want to split it there.",
  ]
}

test "a suggestion that doesn't quite fit is called a guess" {
  tab = open_sample()
  go_to(tab, "07:36")
  expect tab.is_visible("Only a guess")
  expect tab.has_text(
    css(".verdict"),
    "That’s early, but it was only cleared during this stoppage.",
  )
}

fn open_after_run(lines: [Str]) -> BrowserTab { open_log("06:00:00 PAL RUN\n{lines.join("\n")}") }

test "a start that fails a few seconds later is one failed restart, and the stoppage goes on" {
  tab = open_after_run([
    "06:10:00 PAL STOP",
    "06:12:00 PAL RESTART",
    "06:12:06 PAL RESTART failed",
    "06:30:00 PAL RUN",
  ])
  expect tab.texts(css(".stoppage header :is(small, h2)"))
    == ["Stoppage 1 of 1", "06:10:00 to 06:30:00"]
  expect tab.texts(css(".figures dd")) == ["19m 54s", "597", "1"]
}

const grease = "06:09:10 PAL ALARM Axis 2 grease due"
const jam = "06:09:40 CONV ALARM Case jam"
const starved = "06:09:58 PAL ALARM Infeed starved"
const five_minutes = "06:10:00 PAL STOP\n06:15:00 PAL RUN"

test "a jam that starved the palletizer beats the palletizer's earlier alarm" {
  tab = open_after_run([grease, jam, starved, five_minutes])
  expect verdict(tab) == ["Case conveyor: Case jam", "Good fit"]
}

test "a film break that blocked the palletizer beats the palletizer's earlier alarm" {
  tab = open_after_run([
    grease,
    "06:09:30 WRAP ALARM Film break",
    "06:09:58 PAL ALARM Discharge blocked",
    five_minutes,
  ])
  expect verdict(tab) == ["Stretch wrapper: Film break", "Good fit"]
}

test "a later alarm of a waiting palletizer doesn't make a close call" {
  tab = open_after_run([jam, "06:09:50 PAL ALARM Axis 2 grease due", starved, five_minutes])
  expect verdict(tab) == ["Case conveyor: Case jam", "Good fit"]
}

test "a waiting palletizer's own alarm is only a guess, and the card says why" {
  tab = open_after_run([grease, starved, five_minutes])
  expect verdict(tab) == ["Palletizer: Axis 2 grease due", "Only a guess"]
  expect tab.has_text(css(".verdict"), "no fault fits on the side that it was waiting for")
  expect tab.texts(css(".lane.suspect small")) == ["Doesn’t explain why it was waiting"]
}

test "the palletizer's own fault is a good fit if it wasn't waiting" {
  tab = open_after_run([jam, "06:09:58 PAL ALARM Gripper vacuum low", five_minutes])
  expect verdict(tab) == ["Palletizer: Gripper vacuum low", "Good fit"]
}

test "a stray alarm isn't a reason to split, if the palletizer is still waiting" {
  tab = open_after_run([
    jam, starved, "06:10:00 PAL STOP", "06:11:50 PAL ALARM Axis 2 grease due", "06:12:00 PAL RUN",
    "06:12:05 PAL ALARM Infeed starved", "06:12:06 PAL STOP", "06:15:00 PAL RUN",
  ])
  expect tab.texts(css(".hint")) == []
}

test "a fault that fits on a second side that it waited for makes a close call" {
  tab = open_after_run([
    "06:09:00 PACK ALARM Carton jam",
    "06:09:30 DISP ALARM Magazine empty",
    "06:09:50 PAL ALARM No pallet at station",
    starved,
    five_minutes,
  ])
  expect verdict(tab) == ["Pallet dispenser: Magazine empty", "Close call"]
  expect tab.has_text(css(".verdict"), "“Case packer: Carton jam” fits too, on another side")
  expect tab.texts(css(".lane small"))[0] == "Fits another side that it waited for"
}

const glue = "06:08:00 LABEL ALARM Glue level low"

test "a palletizer that waits for its operator hasn't run out of cases" {
  tab = open_after_run([
    glue,
    "06:09:57 PAL ALARM Light curtain broken",
    "06:09:58 PAL ALARM Waiting for operator reset",
    five_minutes,
  ])
  expect verdict(tab) == ["Palletizer: Light curtain broken", "Good fit"]
  expect tab.has_text(css(".verdict"), "The palletizer wasn’t waiting for another machine.")
}

test "what the palletizer is waiting for says which side to look on" {
  (awaited, cause) = each(
    ("wrapper", "Stretch wrapper: Film break"),
    ("sheet", "Pallet dispenser: Sheet magazine jam"),
    ("cases", "Labeler: Glue level low"),
  )
  tab = open_after_run([
    glue,
    "06:08:30 WRAP ALARM Film break",
    "06:09:30 DISP ALARM Sheet magazine jam",
    "06:09:58 PAL ALARM Waiting for {awaited}",
    five_minutes,
  ])
  expect verdict(tab) == [cause, "Good fit"]
}

test "a bay that waits for a forklift has a fault of its own" {
  tab = open_after_run([
    "06:06:00 DOCK ALARM Waiting for forklift",
    "06:08:30 WRAP ALARM Outfeed full",
    "06:09:59 PAL ALARM Discharge blocked",
    five_minutes,
  ])
  expect verdict(tab) == ["Forklift bay: Waiting for forklift", "Good fit"]
}

test "a start, its STOP and the failure that's reported just afterward are one failed restart" {
  (failures, count) = each(
    ("06:12:06 PAL RESTART failed", "1"),
    ("06:12:11 PAL RESTART failed", "1"),
    ("06:12:12 PAL RESTART failed", "2"),
    ("06:12:07 PAL RESTART failed\n06:12:09 PAL RESTART failed", "2"),
  )
  tab = open_after_run([
    "06:10:00 PAL STOP",
    "06:12:00 PAL RESTART",
    "06:12:06 PAL STOP",
    failures,
    "06:15:00 PAL RUN",
  ])
  expect tab.is_visible("Stoppage 1 of 1")
  expect tab.texts(css(".figures dd")) == ["4m 54s", "147", count]
}

// The case packer jams, and the palletizer waits for it until it stops at 07:00.
fn open_starved(jam_at: Str, starved_at: Str, others: Str) -> BrowserTab {
  lines: List<Text> = [
    "{jam_at} PACK ALARM Carton jam", "{starved_at} PAL ALARM Infeed starved", "07:00:00 PAL STOP",
    "07:09:00 PACK CLEAR", "07:09:50 PAL CLEAR", "07:10:00 PAL RUN", "14:00:00 PAL NOTE End",
  ]
  tab = open_after_run([(lines + others.lines().map(it => "{it}")).sorted().join("\n")])
  go_to(tab, "07:00")
  tab
}

const timeout = "06:59:59 PAL ALARM Idle timeout"

test "a palletizer that has been starved for over a minute is still waiting for cases" {
  tab = open_starved("06:57:30", "06:58:30", each(timeout, "06:56:30 WRAP ALARM Film low"))
  expect verdict(tab) == ["Case packer: Carton jam", "Good fit"]
  expect tab.has_text(css(".verdict"), "The palletizer ran out of cases")
}

test "a wait counts for 15 minutes, unless it's cleared or the palletizer stops meanwhile" {
  set_time_limit(120s)
  (jam_at, starved_at, others, cause, badge) = each(
    ("06:42:00", "06:45:00", "", "Case packer: Carton jam", "Good fit"),
    ("06:41:59", "06:45:00", "", "Palletizer: Idle timeout", "Only a guess"),
    ("06:42:00", "06:44:59", "", "Palletizer: Idle timeout", "Good fit"),
    (
      "06:42:00",
      "06:45:00",
      "06:59:55 PAL CLEAR Infeed starved",
      "Case packer: Carton jam",
      "Good fit",
    ),
    (
      "06:42:00",
      "06:45:00",
      "06:59:54 PAL CLEAR Infeed starved",
      "Palletizer: Idle timeout",
      "Good fit",
    ),
    (
      "06:42:00",
      "06:45:00",
      "06:50:00 PAL STOP\n06:51:00 PAL RUN",
      "Palletizer: Idle timeout",
      "Good fit",
    ),
  )
  expect verdict(open_starved(jam_at, starved_at, "{timeout}\n{others}")) == [cause, badge]
}

// A fault fits on each side of the palletizer, whose own alarm has this text.
fn open_with_faults_all_round(complaint: Str) -> BrowserTab {
  open_after_run([
    "06:58:30 WRAP ALARM Film break", "06:59:00 PACK ALARM Carton jam",
    "06:59:30 DISP ALARM Magazine jam", "06:59:58 PAL ALARM {complaint}", "07:00:00 PAL STOP",
    "07:10:00 PAL RUN",
  ])
}

test "of an alarm's phrases for several sides, pallets or sheets come first, and then room downstream" {
  supplies = ("Pallet dispenser: Magazine jam", "was waiting for supplies")
  (complaint, (cause, reason)) = each(
    ("Starved, outfeed full, no pallet", supplies),
    ("Starved, no pallet", supplies),
    ("Starved, outfeed full", ("Stretch wrapper: Film break", "had nowhere to send its load")),
  )
  tab = open_with_faults_all_round(complaint)
  expect verdict(tab) == [cause, "Good fit"] and tab.has_text(css(".verdict"), reason)
}

test "an alarm of the palletizer's with no text is a fault of its own" {
  expect verdict(open_with_faults_all_round("")) == ["Palletizer: Alarm with no text", "Good fit"]
}
