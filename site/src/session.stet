// The page's state. Of a shift, only the log, the line and the stoppages are kept, and the rest
// follows.
import json { Json }
import storage
import extra/undo
import widgets/dialog as dialogs
import ./rules/alarm_log { AlarmLog }
import ./rules/carrying { reopen, requeue }
import ./rules/causes
import ./rules/layout { Line }
import ./rules/queue as queues { Queue }
import ./rules/reviews as reviewing { Review, next_waiting, review_all }
import ./rules/stoppage { Answer, Cause, Stoppage }
import ./rules/timeline { Shift }

// What saved work means if it has no line. A saved type's default can't change, so this keeps the
// phrases that the example line first had.
const first_example = Line {
  ..layout.example,
  starved_phrases: ["starved", "waiting for", "no cases"],
  supply_phrases: ["no pallet", "no sheet", "waiting for pallet"],
  blocked_phrases: ["backed up", "discharge blocked", "outfeed full"],
}

data Work { log: Text = "", line: Line = first_example, stoppages: List<Stoppage> = [] }
Work is Json

// Undo goes back to the stoppage that was open, so that she sees what it took back.
data Step { work: Work, cursor: Int?, screen: Screen }

pub table Screen | label: Str {
  queue          | "Queue"
  ranking        | "Ranking"
}

pub type Dialog = cause | split | log | line | keys

pub var screen = Screen.queue
pub var dialog: Dialog? = none
var history = undo.History<Step>.new(max_steps: 200)
var cursor: Int? = none  // A second of the stoppage that she opened.

live saved =
  storage.slot("palletizer", Work { line: layout.example }, on.outside_change: hear_other_tab())

// What she has pasted on the first screen and hasn't yet used. Each tab has its own.
live unused = storage.slot("palletizer-pasted", "", area: :session)
pub live pasted = @unused.value

pub live log = @saved.value.log
pub live line = @saved.value.line
live replayed: Shift? = replay(@log, @line)
pub live has_shift = @replayed is not none
pub live shift = @replayed else Shift.empty()

pub live queue = reopen(@shift.seconds, @saved.value.stoppages, @line.hold)

pub live reviews = review_all(@queue, @shift, @line)

// This can be true with no shift open, if the line's tag for the palletizer isn't in the log.
pub live has_answers = @saved.value.stoppages.any(it => it.answer != :waiting)

pub live waiting_count = @reviews.count(it => it.status() == :waiting)

// The stoppage that's open.
pub live current: Review? = @reviews.first_where(it => it.stoppage.covers(@cursor else -1))
  else next_waiting(@reviews, 0)
  else @reviews.first()

pub live can_undo = @history.can_undo()
pub live can_redo = @history.can_redo()

pub fn keep_pasted(text: Str) { @unused.set(text) }

pub fn start_shift(new_log: Str, new_line: Line) {
  save(Work { log: new_log, line: new_line })
  @cursor = none
  @screen = :queue
}

// `opened` is what her form began with.
pub action revise_log(opened: Text, edited: Text) {
  skip if running

  if opened == @log or await may_replace("log") { revise(edited, @line) }
}

pub action revise_line(opened: Line, edited: Line) {
  skip if running

  if opened == @line or await may_replace("line’s setup") { revise(@log, edited) }
}

fn may_replace(what: Str) -> Bool {
  title = "Replace the newer {what}?"
  detail = "The {what} has been changed in another tab since you opened it here."
  await dialogs.confirm(title, detail, accept: "Replace it", is_destructive: true)
}

// Changes the log or the line, and keeps whichever of her answers, splits and joins still apply.
fn revise(new_log: Str, new_line: Line) {
  var work = Work { ..@saved.value, log: new_log, line: new_line }
  if @has_shift and replay(new_log, new_line) is some(revised) {
    work.stoppages = requeue(@queue, @shift, @line.hold, revised, new_line.hold).stoppages
  }

  save(work)
  @cursor = none
}

pub fn show(wanted: Screen) { @screen = wanted }

pub fn open(index: Int) {
  if @reviews.get(index) is some(review) { @cursor = review.stoppage.from }
}

// Answers for the open stoppage, and opens the next that's waiting, or else the ranking.
pub fn answer(given: Answer) {
  index = @current?.index else return
  change_queue(it => it.answer(index, given))
  open(next_waiting(@reviews, index)?.index else index)
  if @waiting_count == 0 { @screen = :ranking }
}

pub fn blame(cause: Cause) { answer(:caused_by(causes.respell(cause, @queue.stoppages))) }

// Splits the open stoppage, and opens the first of its parts that needs an answer.
pub fn split(second: Size) {
  whole = @current else return
  if not whole.stoppage.can_split_at(second) { return }
  change_queue(it => it.split(whole.index, second))
  open(if @reviews[whole.index].status() == :waiting { whole.index } else { whole.index + 1 })
}

pub fn join() {
  later = @current else return
  if not later.can_join() { return }
  change_queue(it => it.join(later.index))
  open(later.index - 1)
}

pub fn show_dialog(wanted: Dialog) { @dialog = wanted }

pub fn close_dialog() { @dialog = none }

pub fn go_back() {
  var step = this_step()
  if @history.undo(edit step) { return_to(step) }
}

pub fn go_forward() {
  var step = this_step()
  if @history.redo(edit step) { return_to(step) }
}

// If a log can't be used, the first screen shows it and says why.
fn replay(text: Str, on_line: Line) -> Shift? {
  some(Shift.replay(AlarmLog.read(text), on_line)) catch _ { none }
}

fn change_queue(change: fn(edit Queue)) {
  var changed = copy @queue
  change(edit changed)
  save(Work { ..@saved.value, stoppages: changed.stoppages })
}

fn save(work: Work) {
  close_dialog()
  if work == @saved.value { return }
  @history.record(this_step())
  @saved.set(work)
}

// Undo would erase the other tab's work, and a dialog's stoppage may no longer be the open one.
fn hear_other_tab() {
  @history.clear()
  if @dialog == :cause or @dialog == :split { close_dialog() }
}

fn this_step() -> Step {
  Step { work: @saved.value, cursor: @current?.stoppage.from, screen: @screen }
}

fn return_to(step: Step) {
  @saved.set(step.work)
  @cursor = step.cursor
  @screen = step.screen
}
