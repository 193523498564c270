// Starts, clears, keeps, reopens and removes shifts. These may have to wait for the shelf, as may
// Undo and Redo, so they all take their turns in one queue.
import time
import widgets/toasts
import ../rules/kept { Kept }
import ../rules/layout { Line }
import ../rules/overlaps { find_clash }
import ../rules/wording
import ../rules/work { Work }
import ./session
import ./shelf
import ./steps { Entry, Refusal, Step, go_to, not_stored, this_step }
import ./undoing { Direction }

pub type Move = start(Work) | keep(time.Date?) | reopen(id: Text) | remove(id: Text) | undo | redo

pub fn start_shift(new_log: Str, new_line: Line) {
  make(:start(Work { log: new_log, line: new_line }))
}

pub fn clear_shift() { make(:start(session.work.cleared())) }

pub fn go_back() { make(:undo) }

pub fn go_forward() { make(:redo) }

pub action make(move: Move) {
  queue if running

  await carry_out(move) catch refused {
    if session.dialog == :finish {
      session.show_refusal(refused.why)
    } else {
      toasts.show(refused.why, kind: :error)
    }
  }
}

fn carry_out(move: Move) {
  match move {
    :start(work) => await advance(on_queue(work))
    :keep(given) => await keep(given)
    :reopen(id) => await reopen(id)
    :remove(id) => await remove(id)
    :undo => await retrace(:back)
    :redo => await retrace(:forward)
  }
}

fn keep(given: time.Date?) {
  session.show_refusal("")
  began_on = session.shift.date
    else given
    else fail Refusal { why: "This log has no dates, so give the day that the shift began." }
  await shelf.read()

  // She may have canceled meanwhile, or another tab may have changed the shift.
  if session.dialog != :finish or not session.has_shift { return }
  if shelf.status != :ready { fail not_stored }
  if session.kept.first_where(it => session.origin.tie_to(it.edition()) == :old_copy)
      is some(newer) {
    fail Refusal { why: wording.old_copy(newer) }
  }

  id = session.work.id else shelf.new_id(began_on, session.shift.start)
  finished = Kept.of(
    id, began_on, session.log, session.line, session.shift, session.reviews, session.queue.joins,
  )
  if find_clash(finished, session.kept) is some(it) {
    fail Refusal { why: wording.clash(finished, it) }
  }

  if not session.set_work(Work { ..session.work, id, date: began_on }) { fail not_stored }
  await advance(on_queue(session.work.cleared(), entry: Entry { id, shift: finished }))
}

// Whether the open shift has been kept since this copy of it was saved.
pub fn is_old_copy() -> Bool {
  id = session.work.id else return false
  found = await shelf.edition_of(id) catch _ { return false }
  found is some(file) and session.origin.tie_to(file) == :old_copy
}

// The shift's file stays as it was until the shift is kept again or cleared.
fn reopen(id: Str) {
  found = session.kept_as(id) else return
  if session.has_shift { return }
  if session.replay(found.log, found.line) is none {
    fail Refusal { why: "This shift’s log can no longer be read, so it stays in History." }
  }

  work = Work {
    log: found.log,
    line: found.line,
    stoppages: found.stoppages(),
    joins: found.joins,
    id,
    date: found.date,
    plant_line: session.plant_line,
  }

  await advance(on_queue(work, entry: Entry { id, shift: none }))
}

// Another tab may have reopened the shift while she was being asked.
fn remove(id: Str) {
  session.read_again()
  if session.kept_as(id) is not none {
    await advance(Step { ..this_step(), entry: Entry { id, shift: none } })
  }
}

fn on_queue(work: Work, entry: Entry? = none) -> Step {
  Step { work, links: session.links, cursor: none, screen: :queue, entry }
}

fn advance(step: Step) {
  way_back = await go_to(step) else return
  session.close_dialog()
  if way_back.work != step.work or way_back.entry is not none { undoing.record(way_back) }
}

fn retrace(direction: Direction) {
  step = undoing.next_step(direction) else return
  way_back = await go_to(step) else return
  undoing.move_on(direction, way_back)
}
