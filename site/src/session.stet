// The page's state. Only the log, the line and the stoppages are kept, and the rest follows.
import json { Json }
import storage
import ./rules/alarm_log { AlarmLog }
import ./rules/layout { Line }
import ./rules/queue as queues { Queue }
import ./rules/reviews as reviewing { review_all }
import ./rules/stoppage { Stoppage }
import ./rules/timeline { Shift }

data Work { log: Text = "", line: Line = layout.example, stoppages: List<Stoppage> = [] }
Work is Json

live saved = storage.slot("palletizer", Work {})

pub live log = @saved.value.log
pub live line = @saved.value.line
live replayed: Shift? = some(Shift.replay(AlarmLog.read(@log), @line)) catch _ { none }
pub live has_shift = @replayed is not none
pub live shift = @replayed else Shift {}

pub live queue =
  Queue.restore(@shift.seconds, @saved.value.stoppages) else Queue.group(@shift.seconds, @line.hold)

pub live reviews = review_all(@queue, @shift, @line)

pub fn start_shift(text: Str) { @saved.set(Work { log: text, line: @line }) }
