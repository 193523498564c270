// What's stored of a finished shift. That includes its figures, so neither a new setup nor a new
// way of reading logs can change them.
import json { Json }
import time
import ./layout { Line }
import ./reviews { Cost, Output, Review }
import ./spells { Spell, StoppedSecond, are_seconds_of, pack, seconds_in, unpacked }
import ./stoppage { Join, Stoppage }
import ./timeline { Shift }

// A stoppage's Cost, as it's stored.
pub data Loss {
  stoppage: Stoppage,
  lost: Size,
  on_break: Size,
  output: Output,
  spells: List<Spell> = [],  // These only say which seconds the figures above are made of.
}

// A stoppage has at least one stopped second, so it has no spells only if they weren't yet stored.
pub fn Loss.is_from_older_version(self) -> Bool { @spells.is_empty() }

pub fn Loss.is_sum_of(self, seconds: [StoppedSecond]) -> Bool {
  seconds.all(it => @stoppage.covers(it.second))
    and @lost == seconds.count(it => not it.is_break)
    and @on_break == seconds.count(it => it.is_break)
    and @output == seconds.sum(it => it.output)
}

pub fn Loss.cost(self) -> Cost {
  // Other claims are about this result, so they would share a slip here.
  claim result.stoppage == @stoppage and result.output == @output
  claim result.lost == @lost and result.on_break == @on_break

  Cost { stoppage: @stoppage, lost: @lost, on_break: @on_break, output: @output }
}

pub data Kept {
  key id: Text,
  date: time.Date,  // The day that it began.
  start: Int,       // Its first line's time, in seconds from midnight.
  length: Size,     // The seconds from its first line to its last.
  losses: List<Loss>,
  log: Text,
  line: Line,
  joins: List<Join> = [],
  stamp: Text = "",  // This is different each time that the shift's file is written.
}

pub Kept is Json

pub fn Kept.of(
  id: Str,
  date: time.Date,
  log: Str,
  line: Line,
  shift: Shift,
  all: [Review],
  joins: [Join],
) -> Kept {
  claim result.id == id and result.date == date and result.log == log and result.line == line
  claim result.start == shift.start
    and result.length == shift.seconds.size
    and result.joins == joins
  claim result.losses.size == all.size and every i, loss in result.losses {
    loss.stoppage == all[i].stoppage
      and loss.lost == all[i].lost
      and loss.on_break == all[i].on_break
      and loss.output == all[i].output
      and loss.stoppage.to <= shift.seconds.size
      and are_seconds_of(unpacked(loss.spells), loss.stoppage.from, loss.stoppage.to, shift, line)
  }

  losses = all.map(it => Loss {
    stoppage: it.stoppage,
    lost: it.lost,
    on_break: it.on_break,
    output: it.output,
    spells: pack(seconds_in(it.stoppage, shift, line)),
  })

  Kept { id, date, start: shift.start, length: shift.seconds.size, losses, log, line, joins }
}

// One write of a shift's file.
pub data Edition { id: Text, stamp: Text }

pub fn Kept.edition(self) -> Edition { Edition { id: @id, stamp: @stamp } }

pub fn Kept.stoppages(self) -> List<Stoppage> { @losses.map(it => it.stoppage) }

pub fn Kept.downtime(self) -> Int { @losses.sum(it => it.lost) + @losses.sum(it => it.on_break) }

// These two count seconds from the start of 1970.
pub fn Kept.begins(self) -> Int { Int(@date.day_number()) * 86_400 + @start }

pub fn Kept.ends(self) -> Int { @begins() + @length }
