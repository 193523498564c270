// A finished shift. Its figures are stored with it, and aren't worked out from its log again, so
// neither a new setup nor a new way of reading logs can change them.
import json { Json }
import time
import ./layout { Line }
import ./reviews { Output, Review }
import ./stoppage { Stoppage }
import ./timeline { Shift }

// What one stoppage cost. `lost` is its stopped seconds that weren't in a planned break.
pub data Loss { stoppage: Stoppage, lost: Size, on_break: Size, output: Output }

pub spec fn Loss.is_explained(self) -> Bool { @stoppage.answer is :caused_by(_) }

pub data Kept {
  key id: Text,
  date: time.Date,  // The day that it began.
  start: Int,       // Its first line's time, in seconds from midnight.
  length: Size,     // The seconds from its first line to its last.
  losses: List<Loss>,
  log: Text,
  line: Line,
}

pub Kept is Json

pub fn Kept.of(
  id: Str,
  date: time.Date,
  log: Str,
  line: Line,
  shift: Shift,
  all: [Review],
) -> Kept {
  claim result.id == id and result.date == date and result.log == log and result.line == line
  claim result.start == shift.start and result.length == shift.seconds.size
  claim result.losses.size == all.size and every i, loss in result.losses {
    loss.stoppage == all[i].stoppage
      and loss.lost == all[i].lost
      and loss.on_break == all[i].on_break
      and loss.output == all[i].output
  }

  losses = all.map(it => Loss {
    stoppage: it.stoppage,
    lost: it.lost,
    on_break: it.on_break,
    output: it.output,
  })

  Kept { id, date, start: shift.start, length: shift.seconds.size, losses, log, line }
}

pub fn Kept.stoppages(self) -> List<Stoppage> { @losses.map(it => it.stoppage) }

pub fn Kept.downtime(self) -> Int { @losses.sum(it => it.lost) + @losses.sum(it => it.on_break) }

// These two count seconds from the start of 1970.
pub fn Kept.begins(self) -> Int { Int(@date.day_number()) * 86_400 + @start }

pub fn Kept.ends(self) -> Int { @begins() + @length }

// The earliest of `others` that this shift can't be kept beside.
pub fn Kept.clash(self, others: [Kept]) -> Kept? {
  claim if result is some(other) { others.has(other) and @overlaps(other) }
  claim (result is none) == every other in others { not @overlaps(other) }

  // If it may be kept, then no second of it is in History already, and nor is a copy of it.
  claim if result is none {
    every other in others {
      (other.date != @date or other.start != @start or other.length != @length)
        and every second in @begins()..@ends() { not (other.begins() <= second < other.ends()) }
    }
  }

  // One shift may begin just as another ends.
  claim if result is some(other) and @length > 0 {
    @begins() != other.ends() and other.begins() != @ends()
  }

  others.filter(it => @overlaps(it)).min_by(it => it.begins())
}

// A log may be over within its first second, and then only its times can tell a copy of it.
fn Kept.overlaps(self, other: Kept) -> Bool {
  (@begins() < other.ends() and other.begins() < @ends())
    or (@begins() == other.begins() and @length == other.length)
}
