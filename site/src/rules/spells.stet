// The seconds that a kept stoppage is made of, so that History can count just some of them.
import ./layout { Line }
import ./reviews { Output, output_between }
import ./stoppage { Stoppage, time_spent }
import ./timeline { Shift, rate_in }

// One second in which the palletizer stood still, and what it cost.
pub data StoppedSecond { second: Size, is_break: Bool, output: Output }

pub fn seconds_in(stop: Stoppage, shift: Shift, line: Line) -> List<StoppedSecond> {
  require stop.to <= shift.seconds.size
  claim are_seconds_of(result, stop.from, stop.to, shift, line)

  var seconds = List<StoppedSecond>()
  for second in stop.from..stop.to {
    invariant are_seconds_of(seconds, stop.from, second, shift, line)

    match shift.seconds[second] {
      :stopped =>
        seconds.push(StoppedSecond { second, is_break: false, output: shift.rate_at(second, line) })
      :on_break => seconds.push(StoppedSecond { second, is_break: true, output: 0 })
      :running => {}
    }
  }

  seconds
}

// Whether these are the shift's stopped seconds from `from` up to `to`, in order and each once.
pub spec fn are_seconds_of(
  seconds: [StoppedSecond],
  from: Int,
  to: Int,
  shift: Shift,
  line: Line,
) -> Bool {
  require 0 <= from <= to <= shift.seconds.size

  (every stopped in seconds {
    from <= stopped.second < to
      and shift.seconds[stopped.second] == if stopped.is_break { :on_break } else { :stopped }
      and stopped.output
        == if stopped.is_break { 0 } else { rate_in(shift.rates, line, stopped.second) }
  })
    and (every i in 1..seconds.size { seconds[i - 1].second < seconds[i].second })
    and seconds.count(it => not it.is_break) == time_spent(shift.seconds[from..to], :stopped)
    and seconds.count(it => it.is_break) == time_spent(shift.seconds[from..to], :on_break)
    and seconds.sum(it => it.output) == output_between(from, to, shift, line)
}

// They're stored as spells, in each of which the seconds from `from` up to `to` are alike.
pub data Spell { from: Size, to: Size, is_break: Bool, output: Output } where from < to

fn Spell.second_at(self, second: Size) -> StoppedSecond {
  StoppedSecond { second, is_break: @is_break, output: @output }
}

pub fn pack(seconds: [StoppedSecond]) -> List<Spell> {
  claim unpacked(result) == seconds

  var spells = List<Spell>()
  for at, stopped in seconds {
    invariant unpacked(spells) == seconds[..at]

    if spells.last() is some(last) and last.second_at(last.to) == stopped {
      spells[spells.size - 1].to += 1
    } else {
      spells.push(Spell {
        from: stopped.second,
        to: stopped.second + 1,
        is_break: stopped.is_break,
        output: stopped.output,
      })
    }
  }

  spells
}

pub spec fn unpacked(spells: [Spell]) -> [StoppedSecond] {
  spells.flat_map(spell => range_list(spell.from, spell.to).map(it => spell.second_at(it)))
}

pub fn unpack(spells: [Spell]) -> List<StoppedSecond> {
  claim result == unpacked(spells)

  spells.flat_map(
    spell => List.filled_by(spell.to - spell.from, it => spell.second_at(spell.from + it))
  )
}
