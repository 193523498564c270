import ./alarm_log { AlarmLog }
import ./layout
import ./timeline { Shift }
import ./stoppage { State }

// Draws a shift as text, in which "x" is a stopped second, "b" is a break and "." is running.
pub fn drawn(picture: Str) -> List<State> {
  picture.bytes.map(mark => match mark {
    'x' => State.stopped
    'b' => State.on_break
    else => State.running
  })
}

// The shift that these lines of a log give on the example line.
pub fn shift_of(lines: [Str]) -> Shift {
  Shift.replay(AlarmLog.read(lines.join("\n")), layout.example)
}
