// Her changes to the open shift, and to what History counts as what. Each is one step for Undo, and
// none touches the shelf.
import widgets/toasts
import ../rules/carrying { requeue }
import ../rules/causes
import ../rules/layout { Line }
import ../rules/links { Links, Named }
import ../rules/queue { Queue }
import ../rules/reviews { next_waiting }
import ../rules/stoppage { Answer, Cause }
import ../rules/work { Work }
import ./questions { may_replace }
import ./session
import ./steps { this_step }
import ./undoing

// Answers for the open stoppage, and opens the next that's waiting, or else the ranking.
pub fn answer(given: Answer) {
  index = session.current?.index else return
  change_queue(it => it.answer(index, given))
  session.open(next_waiting(session.reviews, index)?.index else index)
  if session.waiting_count == 0 { session.show(:ranking) }
}

pub fn blame(cause: Cause) {
  answer(:caused_by(causes.respell(cause, session.queue.stoppages)))
}

// Splits the open stoppage, and opens the first of its parts that needs an answer.
pub fn split(second: Size) {
  whole = session.current else return
  if not whole.stoppage.can_split_at(second) { return }
  change_queue(it => it.split(whole.index, second))
  session.open(
    if session.reviews[whole.index].status() == :waiting { whole.index } else { whole.index + 1 }
  )
}

pub fn join() {
  later = session.current else return
  if not later.can_join() { return }
  change_queue(it => it.join(later.index))
  session.open(later.index - 1)
}

pub fn count_as(moved: Named, head: Named) { change_links(it => it.count_as(moved, head)) }

pub fn separate(member: Named) { change_links(it => it.separate(member.cause)) }

// `opened` is what her form began with.
pub action revise_log(opened: Text, edited: Text) {
  skip if running

  if opened == session.log or await may_replace("log") { revise(edited, session.line) }
}

// `opened_for` is the reopened shift whose own setup that was, or none if it was the plant's.
pub action revise_line(opened: Line, opened_for: Text?, edited: Line) {
  skip if running

  is_unchanged = opened == session.line and opened_for == session.reopened_id
  if is_unchanged or await may_replace("line’s setup") { revise(session.log, edited) }
}

// Changes the log or the line, and keeps whichever of her answers, splits and joins still apply.
fn revise(new_log: Str, new_line: Line) {
  var work = Work { ..session.work, log: new_log, line: new_line }
  if session.has_shift and session.replay(new_log, new_line) is some(revised) {
    carried = requeue(session.queue, session.shift, session.line.hold, revised, new_line.hold)
    work.stoppages = carried.stoppages
    work.joins = carried.joins
  } else if session.reopened_id is not none {
    // Closed, it would be neither in the queue nor in History.
    toasts.show(
      "This shift’s log has no {new_line.palletizer} STOP or {new_line.palletizer} RUN, so that can’t be its palletizer’s tag.",
      kind: :error,
    )
    return
  }

  save(work)
  session.set_cursor(none)
}

fn change_queue(change: fn(edit Queue)) {
  var changed = copy session.queue
  change(edit changed)
  save(Work { ..session.work, stoppages: changed.stoppages, joins: changed.joins })
}

fn change_links(change: fn(edit Links)) {
  var changed = copy session.links
  change(edit changed)
  if changed == session.links { return }
  undoing.record(this_step())
  session.set_links(changed)
}

fn save(work: Work) {
  session.close_dialog()
  if work == session.work { return }
  undoing.record(this_step())
  session.set_work(work)
}
