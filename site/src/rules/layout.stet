// What the page knows about the line, apart from the log: its machines, its speed and its breaks.
import json { Json }
import time
import unicode

// These limits keep each length of time within the day that a log may cover.
pub type Travel = Int where 0 <= it <= 86_400, "Give from 0 to 86400 seconds."
pub type Hold = Int where 1 <= it <= 86_400, "Give from 1 to 86400 seconds."
pub type Minutes = Int where 1 <= it <= 1440, "Give from 1 to 1440 minutes."

// Cases come from `upstream`, pallets and sheets from a `feeder`, and loads go `downstream`.
pub type Side = upstream | feeder | downstream

// `travel` is about how many seconds it takes for a stop at this machine to reach the palletizer.
pub data Machine { tag: Text, name: Text, side: Side, travel: Travel }

pub data Break { start: time.TimeOfDay, minutes: Minutes }

pub data Line {
  palletizer: Text,
  machines: List<Machine>,
  cases_per_hour: u32,
  hold: Hold,  // A restart has failed unless it runs for this many seconds.
  breaks: List<Break>,
  // An alarm with one of these phrases says only that its machine is waiting for another.
  starved_phrases: List<Text>,
  supply_phrases: List<Text>,
  blocked_phrases: List<Text>,
}

pub Line is Json

pub const example = Line {
  palletizer: "PAL",
  machines: [
    Machine { tag: "FILL", name: "Filler", side: :upstream, travel: 240 },
    Machine { tag: "LABEL", name: "Labeler", side: :upstream, travel: 150 },
    Machine { tag: "PACK", name: "Case packer", side: :upstream, travel: 60 },
    Machine { tag: "CONV", name: "Case conveyor", side: :upstream, travel: 15 },
    Machine { tag: "DISP", name: "Pallet dispenser", side: :feeder, travel: 30 },
    Machine { tag: "WRAP", name: "Stretch wrapper", side: :downstream, travel: 90 },
    Machine { tag: "DOCK", name: "Forklift bay", side: :downstream, travel: 240 },
  ],
  cases_per_hour: 1800,
  hold: 60,
  breaks: [break_at(9, 0, 15), break_at(11, 30, 30)],
  starved_phrases: [
    "starved",
    "no cases",
    "waiting for case",
    "waiting for bottle",
    "waiting for product",
    "waiting for load",
  ],
  supply_phrases: ["no pallet", "no sheet", "waiting for pallet", "waiting for sheet"],
  blocked_phrases: ["backed up", "discharge blocked", "outfeed full", "waiting for wrapper"],
}

pub fn break_at(hour: Int, minute: Int, minutes: Minutes) -> Break {
  Break { start: time.TimeOfDay.of(hour, minute, 0) else panic("that's a time of day"), minutes }
}

// `clock` is in seconds from any midnight, so a break may run over one.
pub fn Break.covers(self, clock: Int) -> Bool {
  claim result == @has_time_of_day(clock.floor_mod(86_400))

  (clock - @start.ms_since_midnight() / 1000).floor_mod(86_400) < @minutes * 60
}

// Whether this second of the day is in today's break, or in what's left of yesterday's.
pub spec fn Break.has_time_of_day(self, second: Int) -> Bool {
  opaque

  start = @start.ms_since_midnight() / 1000
  end = start + @minutes * 60
  start <= second < end or second + 86_400 < end
}

pub fn Line.machine(self, tag: Str) -> Machine? { @machines.first_where(it => it.tag == tag) }

pub fn Line.knows(self, tag: Str) -> Bool { tag == @palletizer or @machine(tag) is not none }

pub fn Line.name_of(self, tag: Str) -> Text {
  if tag == @palletizer { "Palletizer" } else { @machine(tag)?.name else tag }
}

// The side that an alarm's machine says it's waiting for, or none if the fault is its own.
pub fn Line.waits_for(self, alarm_text: Str) -> Side? {
  claim if result is some(side) { @has_phrase_for(side, alarm_text) }
  claim (result is none) == every side: Side { not @has_phrase_for(side, alarm_text) }

  if has_any(alarm_text, @supply_phrases) { return :feeder }
  if has_any(alarm_text, @blocked_phrases) { return :downstream }
  if has_any(alarm_text, @starved_phrases) { return :upstream }
  none
}

// Whether an alarm has, in any capitals, one of the phrases that this line gives for that side.
pub spec fn Line.has_phrase_for(self, side: Side, alarm_text: Str) -> Bool {
  phrases = match side {
    :upstream => @starved_phrases
    :feeder => @supply_phrases
    :downstream => @blocked_phrases
  }

  any phrase in phrases { unicode.lower(alarm_text).contains(unicode.lower(phrase)) }
}

fn has_any(text: Str, phrases: [Text]) -> Bool {
  lowered = unicode.lower(text)
  phrases.any(phrase => lowered.contains(unicode.lower(phrase)))
}

// The tags on one side of the palletizer, with the nearest first.
pub fn Line.tags_on(self, side: Side) -> List<Text> {
  @machines.filter(it => it.side == side).sorted_by(it => it.travel).map(it => it.tag)
}

// The machines that trouble at `tag` passes through, up to and including the palletizer.
pub fn Line.trail_from(self, tag: Str) -> List<Text> {
  side = @machine(tag)?.side else return []
  if side == :feeder { return [tag, @palletizer] }
  tags = @tags_on(side)
  position = tags.find(tag) else panic("a machine is on its own side")
  tags[..position + 1].reversed() + [@palletizer]
}

expect example.trail_from("LABEL") == ["LABEL", "PACK", "CONV", "PAL"]
expect example.trail_from("WRAP") == ["WRAP", "PAL"]
expect example.trail_from("DISP") == ["DISP", "PAL"]
expect example.trail_from("PAL") == []
