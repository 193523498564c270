// The page's state. Of the open shift, only the log, the line, the stoppages and her joins are
// saved, and the rest follows.
import storage
import time
import extra/undo
import widgets/dialog as dialogs
import widgets/toasts
import ./rules/alarm_log { AlarmLog }
import ./rules/carrying { load_queue, requeue }
import ./rules/causes
import ./rules/kept as keeping { Edition, Kept }
import ./rules/layout { Line }
import ./rules/links as linking { Links, Named }
import ./rules/overlaps { find_clash }
import ./rules/queue as queues { Queue }
import ./rules/reviews as reviewing { Review, next_waiting, review_all }
import ./rules/stoppage { Answer, Cause }
import ./rules/timeline { Shift }
import ./rules/wording
import ./rules/work as working { Work }
import ./shelf

// What History has under one id.
data Entry { id: Text, shift: Kept? }

// Undo goes back to the stoppage that was open, so that she sees what it took back. A step has
// an entry if going to it puts a shift in History or takes one out.
data Step { work: Work, links: Links, cursor: Int?, screen: Screen, entry: Entry? = none }

// The changes that may have to wait for the shelf.
pub type Move =
  | start(Work)
  | keep(time.Date?)
  | reopen(id: Text)
  | remove(id: Text)
  | back
  | forward

data Refusal { why: Text }

const not_stored = Refusal {
  why: "This browser couldn’t store that, so nothing has changed. It may be out of room.",
}

pub table Screen | label: Str {
  queue          | "Queue"
  ranking        | "Ranking"
  history        | "History"
}

pub type Dialog = cause | split | log | line | keys | finish

pub var screen = Screen.queue
pub var dialog: Dialog? = none
var undo_steps = undo.History<Step>.new(max_steps: 200)
var cursor: Int? = none  // A second of the stoppage that she opened.
pub var refusal = ""     // Why the open shift wasn't kept.

live saved =
  storage.slot("palletizer", Work { line: layout.example }, on.outside_change: hear_other_tab())

live linked = storage.slot("palletizer-counted-as", Links(), on.outside_change: @undo_steps.clear())
pub live links = @linked.value

live shelf_watch = storage.watch(shelf.prefix, on.outside_change: hear_shelf())

// What she has pasted on the first screen and hasn't yet used. Each tab has its own.
live unused = storage.slot("palletizer-pasted", "", area: :session)
pub live pasted = @unused.value

pub live log = @saved.value.log
pub live line = @saved.value.line
live plant_line = @saved.value.plant_line else @line
live replayed: Shift? = replay(@log, @line)
pub live has_shift = @replayed is not none
pub live shift = @replayed else Shift.empty()
pub live date = @shift.date else @saved.value.date

live origin = @saved.value.origin()
pub live reopened_id: Text? = if @origin is :reopened(file) { file.id } else { none }

// The shifts in History, in no particular order.
pub live kept = shelf.shifts.filter(it => @origin.tie_to(it.edition()) != :stands_in)

pub live queue = load_queue(@shift.seconds, @saved.value.stoppages, @saved.value.joins, @line.hold)

pub live reviews = review_all(@queue, @shift, @line)

// This can be true with no shift open, if the line's tag for the palletizer isn't in the log.
live has_answers = @saved.value.stoppages.any(it => it.answer != :waiting)

pub live waiting_count = @reviews.count(it => it.status() == :waiting)

// The stoppage that's open.
pub live current: Review? = @reviews.first_where(it => it.stoppage.covers(@cursor else -1))
  else next_waiting(@reviews, 0)
  else @reviews.first()

pub live can_undo = @undo_steps.can_undo()
pub live can_redo = @undo_steps.can_redo()

pub fn keep_pasted(text: Str) { @unused.set(text) }

pub fn start_shift(new_log: Str, new_line: Line) {
  make(:start(Work { log: new_log, line: new_line }))
}

pub fn clear_shift() { make(:start(@saved.value.cleared())) }

pub action make(move: Move) {
  queue if running

  await carry_out(move) catch refused {
    if @dialog == :finish { @refusal = refused.why } else { toasts.show(refused.why, kind: :error) }
  }
}

fn carry_out(move: Move) {
  match move {
    :start(work) => await advance(on_queue(work))
    :keep(given) => await keep(given)
    :reopen(id) => await take_back(id)
    :remove(id) => await remove(id)
    :back | :forward => await retrace(move == :back)
  }
}

fn keep(given: time.Date?) {
  @refusal = ""
  began_on = @shift.date
    else given
    else fail Refusal { why: "This log has no dates, so give the day that the shift began." }
  await shelf.read()

  // She may have canceled meanwhile, or another tab may have changed the shift.
  if @dialog != :finish or not @has_shift { return }
  if shelf.status != :ready { fail not_stored }
  if @kept.first_where(it => @origin.tie_to(it.edition()) == :old_copy) is some(newer) {
    fail Refusal { why: wording.old_copy(newer) }
  }

  id = @saved.value.id else shelf.new_id(began_on, @shift.start)
  finished = Kept.of(id, began_on, @log, @line, @shift, @reviews, @queue.joins)
  if find_clash(finished, @kept) is some(it) { fail Refusal { why: wording.clash(finished, it) } }

  @saved.set(Work { ..@saved.value, id, date: began_on })
  if @saved.has_failed { fail not_stored }
  await advance(on_queue(@saved.value.cleared(), entry: Entry { id, shift: finished }))
}

// Whether the open shift has been kept since this copy of it was saved.
pub fn is_old_copy() -> Bool {
  id = @saved.value.id else return false
  found = await shelf.edition_of(id) catch _ { return false }
  found is some(file) and @origin.tie_to(file) == :old_copy
}

// The shift's file stays as it was until the shift is kept again or cleared.
fn take_back(id: Str) {
  found = kept_as(id) else return
  if @has_shift { return }
  if replay(found.log, found.line) is none {
    fail Refusal { why: "This shift’s log can no longer be read, so it stays in History." }
  }

  work = Work {
    log: found.log,
    line: found.line,
    stoppages: found.stoppages(),
    joins: found.joins,
    id,
    date: found.date,
    plant_line: @plant_line,
  }

  await advance(on_queue(work, entry: Entry { id, shift: none }))
}

// Another tab may have reopened the shift while she was being asked.
fn remove(id: Str) {
  @saved.read_again()
  if kept_as(id) is not none {
    await advance(Step { ..this_step(), entry: Entry { id, shift: none } })
  }
}

fn kept_as(id: Str) -> Kept? { @kept.first_where(it => it.id == id) }

fn on_queue(work: Work, entry: Entry? = none) -> Step {
  Step { work, links: @links, cursor: none, screen: :queue, entry }
}

// `opened` is what her form began with.
pub action revise_log(opened: Text, edited: Text) {
  skip if running

  if opened == @log or await may_replace("log") { revise(edited, @line) }
}

// `opened_for` is the reopened shift whose own setup that was, or none if it was the plant's.
pub action revise_line(opened: Line, opened_for: Text?, edited: Line) {
  skip if running

  is_unchanged = opened == @line and opened_for == @reopened_id
  if is_unchanged or await may_replace("line’s setup") { revise(@log, edited) }
}

// If no shift was open when she was asked, her yes doesn't go for one that's been opened since.
pub fn ask(title: Str, detail: Str, accept: Str, is_destructive: Bool = false) -> Bool {
  (had_shift, log_then, stoppages_then) = (@has_shift, @log, @saved.value.stoppages)
  if not await dialogs.confirm(title, detail, accept: accept, is_destructive: is_destructive) {
    return false
  }

  if had_shift { return true }
  @saved.read_again()
  if not @has_shift and @log == log_then and @saved.value.stoppages == stoppages_then {
    return true
  }

  toasts.show("Another tab has changed the shift since you were asked, so it stays as it is.")
  false
}

pub fn may_clear_answers() -> Bool {
  if not @has_answers { return true }
  detail = "The last shift’s answers are still saved. To see them, put the palletizer’s tag back in Line setup."
  await ask("Clear your answers?", detail, "Clear them", is_destructive: true)
}

fn may_replace(what: Str) -> Bool {
  title = "Replace the newer {what}?"
  detail = "The {what} has been changed in another tab since you opened it here."
  await ask(title, detail, "Replace it", is_destructive: true)
}

// Changes the log or the line, and keeps whichever of her answers, splits and joins still apply.
fn revise(new_log: Str, new_line: Line) {
  var work = Work { ..@saved.value, log: new_log, line: new_line }
  if @has_shift and replay(new_log, new_line) is some(revised) {
    carried = requeue(@queue, @shift, @line.hold, revised, new_line.hold)
    work.stoppages = carried.stoppages
    work.joins = carried.joins
  } else if @reopened_id is not none {
    // Closed, it would be neither in the queue nor in History.
    toasts.show(
      "This shift’s log has no {new_line.palletizer} STOP or {new_line.palletizer} RUN, so that can’t be its palletizer’s tag.",
      kind: :error,
    )
    return
  }

  save(work)
  @cursor = none
}

pub fn show(wanted: Screen) { @screen = wanted }

pub fn open(index: Int) {
  if @reviews.get(index) is some(review) { @cursor = review.stoppage.from }
}

// Answers for the open stoppage, and opens the next that's waiting, or else the ranking.
pub fn answer(given: Answer) {
  index = @current?.index else return
  change_queue(it => it.answer(index, given))
  open(next_waiting(@reviews, index)?.index else index)
  if @waiting_count == 0 { @screen = :ranking }
}

pub fn blame(cause: Cause) { answer(:caused_by(causes.respell(cause, @queue.stoppages))) }

// Splits the open stoppage, and opens the first of its parts that needs an answer.
pub fn split(second: Size) {
  whole = @current else return
  if not whole.stoppage.can_split_at(second) { return }
  change_queue(it => it.split(whole.index, second))
  open(if @reviews[whole.index].status() == :waiting { whole.index } else { whole.index + 1 })
}

pub fn join() {
  later = @current else return
  if not later.can_join() { return }
  change_queue(it => it.join(later.index))
  open(later.index - 1)
}

pub fn count_as(moved: Named, head: Named) { change_links(it => it.count_as(moved, head)) }

pub fn separate(member: Named) { change_links(it => it.separate(member.cause)) }

pub fn show_dialog(wanted: Dialog) {
  @dialog = wanted
  @refusal = ""
}

pub fn close_dialog() { @dialog = none }

pub fn go_back() { make(:back) }

pub fn go_forward() { make(:forward) }

// If a log can't be used, the first screen shows it and says why.
fn replay(text: Str, on_line: Line) -> Shift? {
  some(Shift.replay(AlarmLog.read(text), on_line)) catch _ { none }
}

fn change_queue(change: fn(edit Queue)) {
  var changed = copy @queue
  change(edit changed)
  save(Work { ..@saved.value, stoppages: changed.stoppages, joins: changed.joins })
}

fn change_links(change: fn(edit Links)) {
  var changed = copy @links
  change(edit changed)
  if changed == @links { return }
  @undo_steps.record(this_step())
  @linked.set(changed)
}

fn save(work: Work) {
  close_dialog()
  if work == @saved.value { return }
  @undo_steps.record(this_step())
  @saved.set(work)
}

// Undo would erase the other tab's work, and a dialog's stoppage may no longer be the open one.
fn hear_other_tab() {
  @undo_steps.clear()
  if @dialog is some(:cause | :split | :finish) { close_dialog() }
}

fn hear_shelf() {
  @undo_steps.clear()
  shelf.hear_change()
}

fn this_step() -> Step {
  Step { work: @saved.value, links: @links, cursor: @current?.stoppage.from, screen: @screen }
}

fn advance(step: Step) {
  way_back = await go_to(step) else return
  close_dialog()
  if way_back.work != step.work or way_back.entry is not none { @undo_steps.record(way_back) }
}

// Undo only moves on once the step has been stored.
fn retrace(is_back: Bool) {
  var step = this_step()
  if not turn(edit step, is_back) { return }
  wanted = copy step
  turn(edit step, not is_back)
  var way_back = await go_to(wanted) else return
  turn(edit way_back, is_back)
}

fn turn(edit step: Step, is_back: Bool) -> ignorable Bool {
  if is_back { @undo_steps.undo(edit step) } else { @undo_steps.redo(edit step) }
}

// Returns the step that leads back, or none if another change overtook this one. A shift's file is
// written before the shift stops being open, so no failure, reload or kill can lose it.
fn go_to(step: Step) -> Step? {
  way_back = way_back_from(step)
  work = restamped(step)
  written = await file_entry(step) catch _ { fail not_stored }
  await drop_file_left_behind(way_back.work, step) catch _ { fail not_stored }

  outcome = replace_work(way_back, work, has_to_be_stored: step.entry is not none)
  if outcome != :replaced {
    // The open shift stays, and a new edition of its own file mustn't make it an old copy.
    if written is some(file) and file.id == @saved.value.id {
      @saved.set(Work { ..@saved.value, stamp: file.stamp })
    }

    if outcome == :refused { fail not_stored }
    return none
  }

  if step.links != @links { @linked.set(step.links) }
  @cursor = step.cursor
  @screen = step.screen
  way_back
}

fn way_back_from(step: Step) -> Step {
  Step { ..this_step(), entry: step.entry.map(it => Entry { id: it.id, shift: kept_as(it.id) }) }
}

// A step's work, with the stamp that it should have now. Its file may have been written again since
// the step was recorded.
fn restamped(step: Step) -> Work {
  if is_opening(step) and step.work.id is some(id) and kept_as(id) is some(opened) {
    return Work { ..step.work, stamp: opened.stamp }
  }

  if step.work.id != @saved.value.id { return step.work }
  Work { ..step.work, stamp: @saved.value.stamp }
}

// Whether a step takes a shift out of History by opening it. One that removes a shift leaves the
// open work as it is, even if that's an old copy of the same shift.
fn is_opening(step: Step) -> Bool {
  step.entry is some(wanted)
    and wanted.shift is none
    and wanted.id == step.work.id
    and Work { ..step.work, stamp: @saved.value.stamp } != @saved.value
}

// Makes the shelf agree with a step's entry, and returns the edition if that wrote one. The file of
// a shift that's being opened stays, for the open shift to stand in for.
fn file_entry(step: Step) -> Edition? {
  wanted = try step.entry
  if wanted.shift is some(shift) { return await shelf.store(shift) }

  if not is_opening(step) { await shelf.drop(wanted.id) }

  none
}

// If the open shift goes without being kept, the file that it stands in for has to go too.
fn drop_file_left_behind(leaving: Work, step: Step) {
  id = leaving.id else return
  if step.work.id == id or step.entry?.id == id { return }
  file = await shelf.edition_of(id) else return
  if leaving.origin().tie_to(file) == :stands_in { await shelf.drop(id) }
}

type Outcome = replaced | overtaken | refused

// `expected` is how things stood before the wait for the shelf. Work that the browser won't store
// is still opened, unless it `has_to_be_stored`.
fn replace_work(expected: Step, work: Work, has_to_be_stored: Bool = false) -> Outcome {
  if @saved.value != expected.work or @links != expected.links { return :overtaken }
  if work == @saved.value { return :replaced }
  @saved.set(work)
  if not (@saved.has_failed and has_to_be_stored) { return :replaced }
  @saved.set(expected.work)
  :refused
}
