// The shapes that the page's timelines are drawn from.
import ./diagnose { Clue, Standing }
import ./reviews { Review }
import ./stoppage { Cause, State, Stoppage }
import ./timeline { Alarm, Shift }

// The seconds that run across a chart.
pub data Scale { from: Int, to: Int } where from < to

// How far across a second is, as a percentage. One that's off the chart goes at its edge.
pub fn Scale.at(self, second: Int) -> F64 {
  100.0 * F64(second.clamp(@from, @to) - @from) / F64(@to - @from)
}

pub fn Scale.width(self, from: Int, to: Int) -> F64 { @at(to) - @at(from) }

// A stoppage, and the alarms that led up to it. One that has been on for hours is cut short.
pub fn Scale.around(review: Review) -> Scale {
  first = review.diagnosis.clues.first_where(clue => clue.standing != :long_standing)
  from = min(first?.alarm.began else review.stoppage.from, review.stoppage.from)
  Scale { from: from - (review.stoppage.to - from) / 12, to: review.stoppage.to }
}

pub data Stretch { from: Int, to: Int, state: State }

// The parts of a stoppage in which the palletizer stood still.
pub fn standstills(stop: Stoppage, seconds: [State]) -> List<Stretch> {
  var found = List<Stretch>(), from: Int = stop.from
  for to in stop.from + 1..=stop.to {
    if to < stop.to and seconds[to] == seconds[from] { continue }
    if seconds[from] != :running { found.push(Stretch { from, to, state: seconds[from] }) }
    from = to
  }

  found
}

// One row of a chart. An alarm that chatters gets one row, with a bar for each time it came on.
pub data Lane { first: Clue, alarms: List<Alarm> }

pub fn lanes(clues: [Clue]) -> List<Lane> {
  var found = Map<(Cause, Standing), Lane>()
  for clue in clues {
    edit lane = found.get_or_insert((clue.cause(), clue.standing), Lane { first: clue, alarms: [] })
    lane.alarms.push(clue.alarm)
  }

  found.values()
}

// The seconds at which to label a shift's axis: no more than nine, at round times on the clock.
pub fn round_times(shift: Shift) -> List<Int> {
  length = shift.seconds.size
  step = 60 * ([1, 5, 15, 30, 60, 120].first_where(minutes => length <= 8 * 60 * minutes) else 180)
  List
    .filled_by(9, i => (-shift.start).floor_mod(step) + i * step)
    .filter(second => second <= length)
}
