import ./stoppage { State }

// Draws a shift as text, in which "x" is a stopped second, "b" is a break and "." is running.
pub fn drawn(picture: Str) -> List<State> {
  picture.bytes.map(mark => match mark {
    'x' => State.stopped
    'b' => State.on_break
    else => State.running
  })
}
