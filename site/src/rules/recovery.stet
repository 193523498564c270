// Finds which seconds a kept stoppage is made of, where they weren't stored with it. This may read
// the shift's log again, but only to place the stoppage's figures, and never to change them.
import ./alarm_log { AlarmLog }
import ./kept { Kept, Loss }
import ./spells { StoppedSecond, seconds_in, unpack, unpacked }
import ./timeline { Shift }

pub fn seconds_of(shift: Kept, loss: Loss) -> List<StoppedSecond> {
  claim every stopped in result { loss.stoppage.covers(stopped.second) }
  claim if loss.is_sum_of(unpacked(loss.spells)) { result == unpacked(loss.spells) }

  if loss.is_from_older_version() { return recover(shift, loss) }

  // Spells that don't come to their stoppage's figures have been damaged.
  stored = unpack(loss.spells)
  if loss.is_sum_of(stored) { stored } else { recover(shift, loss) }
}

fn recover(shift: Kept, loss: Loss) -> List<StoppedSecond> {
  replayed = Shift.replay(AlarmLog.read(shift.log), shift.line) catch _ { return spread(loss) }
  if loss.stoppage.to > replayed.seconds.size { return spread(loss) }
  logged = seconds_in(loss.stoppage, replayed, shift.line)
  if loss.is_sum_of(logged) { logged } else { spread(loss) }
}

// If the log no longer gives a stoppage's figures, its lost time is taken to come first, at an even
// rate, and then its break.
fn spread(loss: Loss) -> List<StoppedSecond> {
  (lost, output) = (loss.lost, loss.output)
  List
    .filled_by(lost + loss.on_break, at => StoppedSecond {
      second: loss.stoppage.from + at,
      is_break: at >= lost,
      output: if at < lost { output * (at + 1) / lost - output * at / lost } else { 0 },
    })
    .filter(it => loss.stoppage.covers(it.second))
}
