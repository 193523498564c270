// A line's setup while it's being typed, when any part of it may be missing.
import time
import unicode
import ./alarm_log { is_tag }
import ./layout { Break, Hold, Line, Machine, Minutes, Side, Travel }

pub data MachineDraft {
  key id: Int,
  tag: Text = "",
  name: Text = "",
  side: Side = :upstream,
  travel: Travel? = 60,
}

pub data BreakDraft { key id: Int, start: time.TimeOfDay? = none, minutes: Minutes? = 15 }

pub data LineDraft {
  palletizer: Text,
  cases_per_hour: u32?,
  hold: Hold?,
  machines: List<MachineDraft>,
  breaks: List<BreakDraft>,
  starved: Text,
  supply: Text,
  blocked: Text,
}

pub data Mistake { message: Text }

pub fn LineDraft.of(line: Line) -> LineDraft {
  LineDraft {
    palletizer: line.palletizer,
    cases_per_hour: line.cases_per_hour,
    hold: line.hold,
    machines: List.filled_by(line.machines.size, id => {
      Machine { tag, name, side, travel } = line.machines[id]
      MachineDraft { id, tag, name, side, travel }
    }),
    breaks: List.filled_by(line.breaks.size, id => {
      Break { start, minutes } = line.breaks[id]
      BreakDraft { id, start, minutes }
    }),
    starved: line.starved_phrases.join(", "),
    supply: line.supply_phrases.join(", "),
    blocked: line.blocked_phrases.join(", "),
  }
}

pub fn LineDraft.add_machine(edit self) {
  @machines.push(MachineDraft { id: (@machines.last()?.id else 0) + 1 })
}

pub fn LineDraft.add_break(edit self) {
  @breaks.push(BreakDraft { id: (@breaks.last()?.id else 0) + 1 })
}

pub fn LineDraft.finish(self) -> Line {
  var tags = Set<Text>()
  Line {
    palletizer: new_tag(@palletizer, edit tags),
    machines: @machines.map(it => it.finish(edit tags)),
    cases_per_hour: @cases_per_hour else fail Mistake { message: "Give the cases an hour." },
    hold: @hold else fail Mistake { message: "Give the seconds that a restart has to run." },
    breaks: @breaks.map(it => it.finish()),
    starved_phrases: phrases(@starved),
    supply_phrases: phrases(@supply),
    blocked_phrases: phrases(@blocked),
  }
}

fn MachineDraft.finish(self, edit taken: Set<Text>) -> Machine {
  tag = new_tag(@tag, edit taken)
  travel = @travel else fail Mistake { message: "Give the seconds from {tag} to the palletizer." }
  name = unicode.trim(@name)
  Machine { tag, name: if name.is_empty() { tag } else { name }, side: @side, travel }
}

fn BreakDraft.finish(self) -> Break {
  start = @start else fail Mistake { message: "Give each break a start." }
  minutes = @minutes else fail Mistake { message: "Give each break its minutes." }
  Break { start, minutes }
}

fn new_tag(typed: Str, edit taken: Set<Text>) -> Text {
  tag = unicode.trim(typed).upper_ascii()
  if not is_tag(tag) {
    fail Mistake { message: "Give each machine a tag of one word, as in the log." }
  }

  if taken.has(tag) { fail Mistake { message: "Two machines have the tag {tag}." } }
  taken.add(tag)
  tag
}

// An empty phrase would match every alarm.
fn phrases(typed: Str) -> List<Text> {
  typed.split(',').list().map(it => "{unicode.trim(it)}").filter(it => not it.is_empty())
}
