// What's saved of the open shift, and how that shift stands to the kept ones.
import json { Json }
import time
import ./kept { Edition }
import ./layout { Line }
import ./stoppage { Join, Stoppage }

// What saved work means if it has no line. A saved type's default can't change, so this keeps the
// phrases that the example line first had.
const first_example = Line {
  ..layout.example,
  starved_phrases: ["starved", "waiting for", "no cases"],
  supply_phrases: ["no pallet", "no sheet", "waiting for pallet"],
  blocked_phrases: ["backed up", "discharge blocked", "outfeed full"],
}

pub data Work {
  log: Text = "",
  line: Line = first_example,
  stoppages: List<Stoppage> = [],
  joins: List<Join> = [],
  // Work.origin says what `id`, `stamp` and `plant_line` come to.
  id: Text? = none,
  stamp: Text = "",
  date: time.Date? = none,   // This stands in if the log has no dates.
  plant_line: Line? = none,  // This waits here while a reopened shift has its own setup.
}

pub Work is Json

// What's left once the open shift is kept or cleared, which is just the plant's setup.
pub fn Work.cleared(self) -> Work { Work { line: @plant_line else @line } }

// Where the open shift came from, with the edition of its file that it knows of.
pub type Origin =
  | pasted                // She hasn't kept it, so it has no file.
  | almost_kept(Edition)  // Its keep is under way, has failed or has been undone.
  | reopened(Edition)     // She took it out of History, and it has its own setup.

pub fn Work.origin(self) -> Origin {
  file = Edition { id: @id else return :pasted, stamp: @stamp }
  if @plant_line is none { :almost_kept(file) } else { :reopened(file) }
}

// The open shift and a kept shift's file can't be saved together. So a shift's file stays while the
// shift is open, and History leaves out a file that the open shift `stands_in` for. A killed
// browser can bring back work from before its file was last written, and that's an `old_copy`.
pub type Tie = unrelated | stands_in | old_copy

pub fn Origin.tie_to(self, file: Edition) -> Tie {
  match self {
    :almost_kept(own) | :reopened(own) if own.id == file.id => if own.stamp == file.stamp {
      :stands_in
    } else {
      :old_copy
    }
    else => :unrelated
  }
}
