// The words that the other rules share. Time is counted in seconds from the log's first line.
import json { Json }
import unicode

// What the palletizer was doing in one second. It's `on_break` only if it was also standing still.
pub type State = running | stopped | on_break

pub fn time_spent(seconds: [State], state: State) -> Size { seconds.count(other => other == state) }

// `machine` is a tag from the log, and is empty for a cause such as a changeover.
pub data Cause { machine: Text, what: Text }

// Causes that have the same key are ranked as one.
pub fn Cause.key(self) -> Cause { Cause { machine: @machine, what: unicode.name_key(@what) } }

// A stoppage is `waiting` until the operator answers, and `unknown` if she couldn't tell.
pub type Answer = waiting | unknown | caused_by(Cause)

// The seconds from `from` up to `to`, which include the short runs of any failed restarts.
pub data Stoppage { from: Size, to: Size, answer: Answer = :waiting } where from < to
pub Stoppage is Json

pub fn Stoppage.covers(self, second: Int) -> Bool { @from <= second < @to }

pub fn Stoppage.can_split_at(self, second: Int) -> Bool { @from < second < @to }

// Two stopped seconds that she has put in one stoppage. That stoppage's seconds up to `before` are
// one side of the join, and those from `after` on are the other.
pub data Join { before: Size, after: Size } where before < after

pub fn Stoppage.holds(self, join: Join) -> Bool { @from <= join.before and join.after < @to }

pub spec fn Join.is_cut_at(self, second: Int) -> Bool { @before < second <= @after }

pub fn Stoppage.cause(self) -> Cause? {
  if @answer is :caused_by(cause) { cause } else { none }
}

// How many of this stoppage's seconds were spent in `state`.
pub fn Stoppage.time_in(self, seconds: [State], state: State) -> Size {
  require @to <= seconds.size

  time_spent(seconds[@from..@to], state)
}
