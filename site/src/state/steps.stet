// Takes the open shift and the shelf together from one state to another, though the browser can't
// save the two at once.
import ../rules/kept { Edition, Kept }
import ../rules/links { Links }
import ../rules/work { Work }
import ./session { Screen }
import ./shelf

// What History has under one id.
internal data Entry { id: Text, shift: Kept? }

// Undo goes back to the stoppage that was open, so that she sees what it took back. A step has
// an entry if going to it puts a shift in History or takes one out.
internal data Step { work: Work, links: Links, cursor: Int?, screen: Screen, entry: Entry? = none }

internal data Refusal { why: Text }

internal const not_stored = Refusal {
  why: "This browser couldn’t store that, so nothing has changed. It may be out of room.",
}

internal fn this_step() -> Step {
  Step {
    work: session.work,
    links: session.links,
    cursor: session.current?.stoppage.from,
    screen: session.screen,
  }
}

// Returns the step that leads back, or none if another change overtook this one. A shift's file is
// written before the shift stops being open, so no failure, reload or kill can lose it.
internal fn go_to(step: Step) -> Step? {
  way_back = way_back_from(step)
  work = restamped(step)
  written = await file_entry(step) catch _ { fail not_stored }
  await drop_file_left_behind(way_back.work, step) catch _ { fail not_stored }

  outcome = replace_work(way_back, work, has_to_be_stored: step.entry is not none)
  if outcome != :replaced {
    // The open shift stays, and a new edition of its own file mustn't make it an old copy.
    if written is some(file) and file.id == session.work.id {
      session.set_work(Work { ..session.work, stamp: file.stamp })
    }

    if outcome == :refused { fail not_stored }
    return none
  }

  if step.links != session.links { session.set_links(step.links) }
  session.set_cursor(step.cursor)
  session.show(step.screen)
  way_back
}

fn way_back_from(step: Step) -> Step {
  Step {
    ..this_step(),
    entry: step.entry.map(it => Entry { id: it.id, shift: session.kept_as(it.id) }),
  }
}

// A step's work, with the stamp that it should have now. Its file may have been written again since
// the step was recorded.
fn restamped(step: Step) -> Work {
  if is_opening(step) and step.work.id is some(id) and session.kept_as(id) is some(opened) {
    return Work { ..step.work, stamp: opened.stamp }
  }

  if step.work.id != session.work.id { return step.work }
  Work { ..step.work, stamp: session.work.stamp }
}

// Whether a step takes a shift out of History by opening it. One that removes a shift leaves the
// open work as it is, even if that's an old copy of the same shift.
fn is_opening(step: Step) -> Bool {
  step.entry is some(wanted)
    and wanted.shift is none
    and wanted.id == step.work.id
    and Work { ..step.work, stamp: session.work.stamp } != session.work
}

// Makes the shelf agree with a step's entry, and returns the edition if that wrote one. The file of
// a shift that's being opened stays, for the open shift to stand in for.
fn file_entry(step: Step) -> Edition? {
  wanted = try step.entry
  if wanted.shift is some(shift) { return await shelf.store(shift) }

  if not is_opening(step) { await shelf.drop(wanted.id) }

  none
}

// If the open shift goes without being kept, the file that it stands in for has to go too.
fn drop_file_left_behind(leaving: Work, step: Step) {
  id = leaving.id else return
  if step.work.id == id or step.entry?.id == id { return }
  file = await shelf.edition_of(id) else return
  if leaving.origin().tie_to(file) == :stands_in { await shelf.drop(id) }
}

type Outcome = replaced | overtaken | refused

// `expected` is how things stood before the wait for the shelf. Work that the browser won't store
// is still opened, unless it `has_to_be_stored`.
fn replace_work(expected: Step, work: Work, has_to_be_stored: Bool = false) -> Outcome {
  if session.work != expected.work or session.links != expected.links { return :overtaken }
  if work == session.work { return :replaced }
  if session.set_work(work) or not has_to_be_stored { return :replaced }
  session.set_work(expected.work)
  :refused
}
