// Tells the operator why a cause is suggested, and how far to trust it.
import ./diagnose { Clue, Complaint }
import ./layout { Line }
import ./reviews { Review, long_break }
import ./wording { cause_name, duration }

pub table Strength | label: Str {
  good             | "Good fit"
  close_call       | "Close call"
  guess            | "Only a guess"
}

pub fn strength(review: Review) -> Strength {
  if review.diagnosis.suggestion?.standing != :fits { return :guess }
  if review.diagnosis.rival() is none { :good } else { :close_call }
}

pub fn explain(review: Review, line: Line) -> Text {
  if review.proposal() == long_break {
    return "The palletizer stood for {duration(review.lost)} outside the planned break, and no fault fits."
  }

  clue = review.diagnosis.suggestion
    else return "No alarm before this stop explains it, and one that came afterward can’t have started it."
  reason = "{opening(review.diagnosis.complaint)} {timing(clue, review.stoppage.from, line)}{doubt(clue.standing)}"
  rival = review.diagnosis.rival() else return reason
  drawback = match rival.standing {
    :other_side => "on another side that it waited for"
    else => "but came later"
  }

  "{reason} “{cause_name(rival.cause(), line)}” fits too, {drawback}."
}

table opening(complaint: Complaint) -> Str {
  :silent                   => "The palletizer gave no reason as it stopped."
  :own_fault                => "The palletizer wasn’t waiting for another machine."
  :waiting_for(:upstream)   => "The palletizer ran out of cases, which points upstream."
  :waiting_for(:feeder)     => "The palletizer was waiting for supplies."
  :waiting_for(:downstream) => "The palletizer had nowhere to send its load, which points downstream."
}

fn timing(clue: Clue, stopped_at: Int, line: Line) -> Text {
  lead = stopped_at - clue.alarm.began
  when = if lead == 0 { "just" } else { duration(lead) }
  machine = line.machine(clue.alarm.tag) else return "This alarm began {when} before the stop."
  "This alarm began {when} before the stop, and trouble there takes about {duration(machine.travel)} to arrive."
}

table doubt(standing: diagnose.Standing) -> Str {
  :stray         => " It’s the palletizer’s own, and no fault fits on the side that it was waiting for."
  :long_standing => " That’s early, but it was only cleared during this stoppage."
  :too_soon      => " So it has hardly had time to."
  :off_layout    => " Its machine isn’t in the layout, so that’s all there is to go on."
  :knock_on      => " It only says that its machine was waiting, and no alarm says why."
  else           => ""
}
