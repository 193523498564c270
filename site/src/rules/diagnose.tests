import ./helpers { shift_of }
import ./queue { Queue }

// The palletizer stops from 07:00:00 to 07:05:00. These lines come before its STOP in the log.
fn diagnosis_after(lines: [Str]) -> Diagnosis {
  shift = shift_of(["06:00:00 PAL RUN", lines.join("\n"), "07:00:00 PAL STOP", "07:05:00 PAL RUN"])
  Diagnosis.of(Stoppage { from: 3600, to: 3900 }, shift, layout.example)
}

fn suggested(lines: [Str]) -> Text? { diagnosis_after(lines).suggestion?.alarm.text }

test "the palletizer's own alarm says which side to look on" {
  (complaint, cause) = each(
    ("Infeed starved", "Carton jam"),
    ("No pallet at station", "Magazine empty"),
    ("Discharge blocked", "Film break"),
    ("Vacuum low", "Vacuum low"),
  )
  expect suggested([
    "06:58:30 WRAP ALARM Film break", "06:59:00 PACK ALARM Carton jam",
    "06:59:30 DISP ALARM Magazine empty", "06:59:59 PAL ALARM {complaint}",
  ]) == cause
}

test "a chain of starved machines is followed to its fault, or else as far as it goes" {
  chain = "06:57:30 LABEL ALARM Starved of bottles\n06:59:00 PACK ALARM Starved\n07:00:00 PAL ALARM Starved"
  expect suggested(["06:56:00 FILL ALARM Cap jam", chain]) == "Cap jam"
  expect suggested([chain]) == "Starved of bottles"
}

test "a fault too far away to have arrived loses to a later one that's near" {
  expect suggested(["06:59:30 FILL ALARM Cap jam", "06:59:45 CONV ALARM Case skewed"])
    == "Case skewed"
}

test "of two faults that fit, the earlier is suggested and the other is its rival" {
  diagnosis = diagnosis_after(["06:57:30 LABEL ALARM Web break", "06:59:00 PACK ALARM Carton jam"])
  expect diagnosis.suggestion?.alarm.tag == "LABEL" and diagnosis.rival()?.alarm.tag == "PACK"
}

test "a machine that's backed up behind the palletizer didn't stop it" {
  expect suggested(["06:59:00 PACK ALARM Outfeed backed up"]) is none
}

test "an old alarm counts only if it's cleared during the stop" {
  expect suggested(["06:10:00 WRAP ALARM Film low"]) is none
  expect suggested(["06:10:00 WRAP ALARM Film low", "07:04:00 WRAP CLEAR"]) == "Film low"
}

test "an alarm that was over long before the stop doesn't count" {
  expect suggested(["06:58:00 PACK ALARM Carton jam", "06:58:10 PACK CLEAR"]) is none
}

test "a machine that isn't in the layout is a last resort" {
  expect suggested(["06:59:50 AIR ALARM Pressure low"]) == "Pressure low"
  expect suggested(["06:59:50 AIR ALARM Pressure low", "06:59:55 PAL ALARM Vacuum low"])
    == "Vacuum low"
}

test "an alarm after the STOP isn't suggested, even in the same second" {
  shift =
    shift_of(["07:00:00 PAL STOP", "07:00:0{each(0, 1)} PAL ALARM Gate open", "07:05:00 PAL RUN"])
  diagnosis = Diagnosis.of(Queue.group(shift.seconds, 60).stoppages[0], shift, layout.example)
  expect diagnosis.suggestion is none
  expect diagnosis.clues.map(clue => clue.standing) == [:after_stop]
}

test "a stray warning on the palletizer doesn't hide the fault that starved it" {
  expect suggested([
    "06:59:00 PACK ALARM Carton jam",
    "06:59:30 PAL ALARM Grease due",
    "06:59:59 PAL ALARM Starved",
  ]) == "Carton jam"
}

test "a palletizer that waited for two sides is followed to the first of them that has a fault" {
  waits = "06:59:50 PAL ALARM No pallet at station\n06:59:59 PAL ALARM Starved"
  jam = "06:59:00 PACK ALARM Carton jam"
  expect suggested([jam, waits]) == "Carton jam"
  expect suggested([jam, "06:59:30 DISP ALARM Magazine empty", waits]) == "Magazine empty"
  expect diagnosis_after([waits]).complaint == :waiting_for(:feeder)
}

// How a jam at the case packer, which is 60 seconds away, stands if it's on between these times.
fn jam_standing(began: Str, cleared: Str) -> Standing? {
  diagnosis_after(["{began} PACK ALARM Jam", "{cleared} PACK CLEAR"]).clues.first()?.standing
}

test jam_standing {
  "06:56:59", "07:06:00" => none
  "06:56:59", "07:05:00" => :long_standing
  "06:56:59", "07:00:01" => :long_standing
  "06:56:59", "07:00:00" => none
  "06:57:00", "07:06:00" => :fits
  "06:59:45", "07:06:00" => :fits
  "06:59:46", "07:06:00" => :too_soon
  "06:58:00", "06:58:55" => :fits
  "06:58:00", "06:58:54" => :cleared
}

test "of two faults that fit in the same second, the one that's logged first is suggested" {
  (first, second) = each(("PACK", "LABEL"), ("LABEL", "PACK"))
  complaint = each("", "06:59:59 PAL ALARM Starved")
  expect suggested(["06:59:00 {first} ALARM First", "06:59:00 {second} ALARM Second", complaint])
    == "First"
}

test "a second fault on the same machine is no rival" {
  expect diagnosis_after(["06:58:30 PACK ALARM Carton jam", "06:59:00 PACK ALARM Door open"])
      .rival()
    is none
}

test "a fault on a second side that it waited for can be the guess" {
  expect suggested([
    "06:59:50 PAL ALARM No pallet at station",
    "06:59:55 PACK ALARM Carton jam",
    "06:59:59 PAL ALARM Starved",
  ]) == "Carton jam"
}

// What a panel may say that it's waiting for, and the machine that would be to blame.
table Awaited | words: Str       | culprit: Str {
  cases       | "cases"          | "PACK"
  bottles     | "bottles"        | "PACK"
  product     | "product"        | "PACK"
  load        | "load"           | "PACK"
  pallet      | "pallet"         | "DISP"
  sheets      | "sheets"         | "DISP"
  wrapper     | "wrapper"        | "WRAP"
  operator    | "operator reset" | "PAL"
  forklift    | "forklift"       | "PAL"
  air         | "air pressure"   | "PAL"
}

// The machine that's suggested after this alarm of the palletizer's, if a fault fits on every side.
fn blamed_after(complaint: Str) -> Text? {
  diagnosis_after([
    "06:58:30 WRAP ALARM Film break", "06:59:00 PACK ALARM Carton jam",
    "06:59:30 DISP ALARM Magazine jam", "06:59:59 PAL ALARM {complaint}",
  ]).suggestion?.alarm.tag
}

test "a wait points to the side that has what it's for, and otherwise to no side" (code: u16) {
  awaited = each(Awaited.all)
  text = "{each("", "E{code}: ")}Waiting for {awaited.words}{each("", " at station {code}")}"
  expect blamed_after(each(text, text.upper_ascii())) == awaited.culprit
  expect blamed_after("Waiting for {code}") == "PAL"
}

test "a fault is timed from its own side's earliest wait, however short, and a mere wait isn't" {
  (lines, cause) = each(
    ("06:56:58 PACK ALARM Jam\n06:59:58 PAL ALARM Starved", "Jam"),
    ("06:56:57 PACK ALARM Jam\n06:59:58 PAL ALARM Starved", "Starved"),
    ("06:47:00 PACK ALARM Jam\n06:50:00 PAL ALARM Starved\n06:59:58 PAL ALARM No cases", "Jam"),
    (
      "06:49:00 PACK ALARM Jam\n06:50:00 PAL ALARM No pallet\n06:59:58 PAL ALARM Starved",
      "No pallet",
    ),
    ("06:49:00 PACK ALARM Jam\n06:50:00 PAL ALARM Starved\n06:58:54 PACK CLEAR", "Starved"),
    ("06:49:00 PACK ALARM No cases\n06:50:00 PAL ALARM Starved", "Starved"),
  )
  expect suggested([lines]) == cause
}

test "downtime since a wait began, even in a break, rules it out only if it's over a minute old" {
  (began, is_waiting) = each(("09:08:59", false), ("09:09:00", true))
  shift = shift_of([
    "{began} PAL ALARM Starved",
    "09:09:10 PAL STOP",
    "09:09:11 PAL RUN",
    "09:10:00 PAL STOP",
    "09:20:00 PAL RUN",
  ])
  stop = Queue.group(shift.seconds, 10).stoppages[1]
  expect (Diagnosis.of(stop, shift, layout.example).complaint == :waiting_for(:upstream))
    == is_waiting
}
