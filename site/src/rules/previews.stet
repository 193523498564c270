// Says what the page makes of a log, before the operator relies on it.
import ./alarm_log { AlarmLog, Unread }
import ./layout { Line }
import ./queue { Queue }
import ./timeline { Shift }
import ./wording

pub data Preview { is_usable: Bool, summary: Text, cautions: List<Text>, unread: List<Unread> }

pub fn Preview.of(text: Str, line: Line) -> Preview {
  log = AlarmLog.read(text)
  shift = Shift.replay(log, line) catch why {
    return Preview {
      is_usable: false,
      summary: wording.refusal(why, line),
      cautions: [],
      unread: log.unread,
    }
  }

  alarms = shift.alarms.size.with_noun("alarm", "alarms")
  stoppages =
    Queue.group(shift.seconds, line.hold).stoppages.size.with_noun("stoppage", "stoppages")
  Preview {
    is_usable: true,
    summary: "{alarms} and {stoppages}, from {shift.minute(0)} to {shift.minute(shift.seconds.size)}.",
    cautions: find_cautions(log, shift, line),
    unread: log.unread,
  }
}

fn find_cautions(log: AlarmLog, shift: Shift, line: Line) -> List<Text> {
  var cautions = List<Text>()
  if log.was_jumbled {
    cautions.push("Some lines are out of order, and will be sorted by their times.")
  }

  if log.may_have_long_gap {
    cautions.push(
      "A line with no date is taken to be earlier than the one above it. If it’s over 12 hours later, give it a date, and the first line too."
    )
  }

  first = log.entries.first_where(it => it.gives_state_of(line.palletizer))
  if first is some(entry) and entry.event == :run and entry.ms - log.entries[0].ms >= 1000 {
    cautions.push(
      "A RUN comes before any STOP. If the shift began stopped, add a STOP at {shift.clock(0)}."
    )
  }

  if shift.ends_stopped {
    cautions.push(
      "The log ends with the palletizer stopped, which is counted up to {shift.clock(shift.seconds.size)}."
    )
  }

  strangers = unknown_tags(log, line)
  if not strangers.is_empty() {
    cautions.push(
      "The layout has no {strangers.join(" or ")}. For better suggestions, add to it in Line setup."
    )
  }

  cautions
}

// The machines that raise alarms in this log and aren't in the layout.
fn unknown_tags(log: AlarmLog, line: Line) -> List<Text> {
  var tags = List<Text>()
  for entry in log.entries {
    if entry.event == :alarm and not line.knows(entry.tag) and not tags.has(entry.tag) {
      tags.push(entry.tag)
    }
  }

  tags
}
