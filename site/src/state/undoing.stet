// The steps that Undo and Redo can go to.
import extra/undo
import ./steps { Step, this_step }

var undo_steps = undo.History<Step>.new(max_steps: 200)

pub live can_undo = @undo_steps.can_undo()
pub live can_redo = @undo_steps.can_redo()

internal type Direction = back | forward

internal fn record(way_back: Step) { @undo_steps.record(way_back) }

internal fn forget() { @undo_steps.clear() }

// The step that Undo or Redo would go to. This leaves both as they were, since they only move on
// once the step has been stored.
internal fn next_step(direction: Direction) -> Step? {
  var step = this_step()
  if not turn(edit step, direction) { return none }
  wanted = copy step
  turn(edit step, if direction == :back { :forward } else { :back })
  wanted
}

internal fn move_on(direction: Direction, take way_back: Step) { turn(edit way_back, direction) }

fn turn(edit step: Step, direction: Direction) -> ignorable Bool {
  match direction {
    :back => @undo_steps.undo(edit step)
    :forward => @undo_steps.redo(edit step)
  }
}
