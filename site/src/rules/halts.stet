// The seconds that a kept stoppage is made of, so that History can count just some of them.
import ./layout { Line }
import ./reviews { Output, output_between }
import ./stoppage { Stoppage, time_spent }
import ./timeline { Shift, rate_in }

// One second in which the palletizer stood still, and what it cost.
pub data Halt { second: Size, is_break: Bool, output: Output }

pub fn halts_in(stop: Stoppage, shift: Shift, line: Line) -> List<Halt> {
  require stop.to <= shift.seconds.size
  claim are_halts_of(result, stop.from, stop.to, shift, line)

  var halts = List<Halt>()
  for second in stop.from..stop.to {
    invariant are_halts_of(halts, stop.from, second, shift, line)

    match shift.seconds[second] {
      :stopped => halts.push(Halt { second, is_break: false, output: shift.rate_at(second, line) })
      :on_break => halts.push(Halt { second, is_break: true, output: 0 })
      :running => {}
    }
  }

  halts
}

// Whether these are the shift's stopped seconds from `from` up to `to`, in order and each once.
pub spec fn are_halts_of(halts: [Halt], from: Int, to: Int, shift: Shift, line: Line) -> Bool {
  require 0 <= from <= to <= shift.seconds.size

  (every halt in halts {
    from <= halt.second < to
      and shift.seconds[halt.second] == if halt.is_break { :on_break } else { :stopped }
      and halt.output == if halt.is_break { 0 } else { rate_in(shift.rates, line, halt.second) }
  })
    and (every i in 1..halts.size { halts[i - 1].second < halts[i].second })
    and halts.count(it => not it.is_break) == time_spent(shift.seconds[from..to], :stopped)
    and halts.count(it => it.is_break) == time_spent(shift.seconds[from..to], :on_break)
    and halts.sum(it => it.output) == output_between(from, to, shift, line)
}

// They're stored as spells, in each of which the seconds from `from` up to `to` are alike.
pub data Spell { from: Size, to: Size, is_break: Bool, output: Output } where from < to

fn Spell.halt_at(self, second: Size) -> Halt {
  Halt { second, is_break: @is_break, output: @output }
}

pub fn pack(halts: [Halt]) -> List<Spell> {
  claim unpacked(result) == halts

  var spells = List<Spell>()
  for at, halt in halts {
    invariant unpacked(spells) == halts[..at]

    if spells.last() is some(last) and last.halt_at(last.to) == halt {
      spells[spells.size - 1].to += 1
    } else {
      spells.push(Spell {
        from: halt.second,
        to: halt.second + 1,
        is_break: halt.is_break,
        output: halt.output,
      })
    }
  }

  spells
}

pub spec fn unpacked(spells: [Spell]) -> [Halt] {
  spells.flat_map(spell => range_list(spell.from, spell.to).map(it => spell.halt_at(it)))
}

pub fn unpack(spells: [Spell]) -> List<Halt> {
  claim result == unpacked(spells)

  spells.flat_map(
    spell => List.filled_by(spell.to - spell.from, it => spell.halt_at(spell.from + it))
  )
}
