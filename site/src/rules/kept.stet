// A finished shift. Its figures are stored with it, and aren't worked out from its log again, so
// neither a new setup nor a new way of reading logs can change them.
import json { Json }
import time
import ./alarm_log { AlarmLog }
import ./halts { Halt, Spell, are_halts_of, halts_in, pack, unpack, unpacked }
import ./layout { Line }
import ./reviews { Output, Review }
import ./stoppage { Join, Stoppage }
import ./timeline { Shift }

// What one stoppage cost. `lost` is its stopped seconds that weren't in a planned break.
pub data Loss {
  stoppage: Stoppage,
  lost: Size,
  on_break: Size,
  output: Output,
  spells: List<Spell> = [],
}

pub fn Loss.is_sum_of(self, halts: [Halt]) -> Bool {
  halts.all(it => @stoppage.covers(it.second))
    and @lost == halts.count(it => not it.is_break)
    and @on_break == halts.count(it => it.is_break)
    and @output == halts.sum(it => it.output)
}

pub spec fn Loss.is_explained(self) -> Bool { @stoppage.answer is :caused_by(_) }

pub data Kept {
  key id: Text,
  date: time.Date,  // The day that it began.
  start: Int,       // Its first line's time, in seconds from midnight.
  length: Size,     // The seconds from its first line to its last.
  losses: List<Loss>,
  log: Text,
  line: Line,
  joins: List<Join> = [],
  stamp: Text = "",  // This is different each time that the shift's file is written.
}

pub Kept is Json

pub fn Kept.of(
  id: Str,
  date: time.Date,
  log: Str,
  line: Line,
  shift: Shift,
  all: [Review],
  joins: [Join],
) -> Kept {
  claim result.id == id and result.date == date and result.log == log and result.line == line
  claim result.start == shift.start
    and result.length == shift.seconds.size
    and result.joins == joins
  claim result.losses.size == all.size and every i, loss in result.losses {
    loss.stoppage == all[i].stoppage
      and loss.lost == all[i].lost
      and loss.on_break == all[i].on_break
      and loss.output == all[i].output
      and loss.stoppage.to <= shift.seconds.size
      and are_halts_of(unpacked(loss.spells), loss.stoppage.from, loss.stoppage.to, shift, line)
  }

  losses = all.map(it => Loss {
    stoppage: it.stoppage,
    lost: it.lost,
    on_break: it.on_break,
    output: it.output,
    spells: pack(halts_in(it.stoppage, shift, line)),
  })

  Kept { id, date, start: shift.start, length: shift.seconds.size, losses, log, line, joins }
}

pub fn Kept.stoppages(self) -> List<Stoppage> { @losses.map(it => it.stoppage) }

pub fn Kept.downtime(self) -> Int { @losses.sum(it => it.lost) + @losses.sum(it => it.on_break) }

// The stopped seconds of one of its stoppages. An older version didn't store them, and then the log
// has to say which they were.
pub fn Kept.halts(self, loss: Loss) -> List<Halt> {
  claim every halt in result { loss.stoppage.covers(halt.second) }
  claim if loss.is_sum_of(unpacked(loss.spells)) { result == unpacked(loss.spells) }

  stored = unpack(loss.spells)
  if loss.is_sum_of(stored) { return stored }
  shift = Shift.replay(AlarmLog.read(@log), @line) catch _ { return loss.spread() }
  if loss.stoppage.to > shift.seconds.size { return loss.spread() }
  logged = halts_in(loss.stoppage, shift, @line)
  if loss.is_sum_of(logged) { logged } else { loss.spread() }
}

// If the log no longer gives a stoppage's figures, its lost time is taken to come first, at an even
// rate, and then its break.
fn Loss.spread(self) -> List<Halt> {
  List
    .filled_by(@lost + @on_break, at => Halt {
      second: @stoppage.from + at,
      is_break: at >= @lost,
      output: if at < @lost { @output * (at + 1) / @lost - @output * at / @lost } else { 0 },
    })
    .filter(it => @stoppage.covers(it.second))
}

// These two count seconds from the start of 1970.
pub fn Kept.begins(self) -> Int { Int(@date.day_number()) * 86_400 + @start }

pub fn Kept.ends(self) -> Int { @begins() + @length }
