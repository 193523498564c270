// The open shift, and where she is on the page. Only the shift's Work is saved, and the rest
// follows from it. The other files in this folder make the changes.
import storage
import ../rules/alarm_log { AlarmLog }
import ../rules/carrying { load_queue }
import ../rules/kept as keeping { Kept }
import ../rules/layout { Line }
import ../rules/links as linking { Links }
import ../rules/reviews as reviewing { Review, next_waiting, review_all }
import ../rules/timeline { Shift }
import ../rules/work as working { Work }
import ./shelf
import ./undoing

pub table Screen | label: Str {
  queue          | "Queue"
  ranking        | "Ranking"
  history        | "History"
}

pub type Dialog = cause | split | log | line | keys | finish

pub var screen = Screen.queue
pub var dialog: Dialog? = none
var cursor: Int? = none  // A second of the stoppage that she opened.
pub var refusal = ""     // Why the open shift wasn't kept.

live saved =
  storage.slot("palletizer", Work { line: layout.example }, on.outside_change: hear_other_tab())

live linked = storage.slot("palletizer-counted-as", Links(), on.outside_change: undoing.forget())
pub live links = @linked.value

live shelf_watch = storage.watch(shelf.prefix, on.outside_change: hear_shelf())

// What she has pasted on the first screen and hasn't yet used. Each tab has its own.
live unused = storage.slot("palletizer-pasted", "", area: :session)
pub live pasted = @unused.value

internal live work = @saved.value
pub live log = @saved.value.log
pub live line = @saved.value.line
internal live plant_line = @saved.value.plant_line else @line
live replayed: Shift? = replay(@log, @line)
pub live has_shift = @replayed is not none
pub live shift = @replayed else Shift.empty()
pub live date = @shift.date else @saved.value.date

internal live origin = @saved.value.origin()
pub live reopened_id: Text? = if @origin is :reopened(file) { file.id } else { none }

// The shifts in History, in no particular order.
pub live kept = shelf.shifts.filter(it => @origin.tie_to(it.edition()) != :stands_in)

pub live queue = load_queue(@shift.seconds, @saved.value.stoppages, @saved.value.joins, @line.hold)

pub live reviews = review_all(@queue, @shift, @line)

pub live waiting_count = @reviews.count(it => it.status() == :waiting)

// The stoppage that's open.
pub live current: Review? = @reviews.first_where(it => it.stoppage.covers(@cursor else -1))
  else next_waiting(@reviews, 0)
  else @reviews.first()

pub fn keep_pasted(text: Str) { @unused.set(text) }

pub fn show(wanted: Screen) { @screen = wanted }

pub fn open(index: Int) {
  if @reviews.get(index) is some(review) { @cursor = review.stoppage.from }
}

pub fn show_dialog(wanted: Dialog) {
  @dialog = wanted
  @refusal = ""
}

pub fn close_dialog() { @dialog = none }

internal fn show_refusal(why: Str) { @refusal = why }

internal fn set_cursor(second: Int?) { @cursor = second }

// Returns false if the browser wouldn't store it. This tab has the work even so.
internal fn set_work(changed: Work) -> ignorable Bool {
  @saved.set(changed)
  not @saved.has_failed
}

internal fn set_links(changed: Links) { @linked.set(changed) }

// A tab in the background may not have heard of another's change yet.
internal fn read_again() { @saved.read_again() }

internal fn kept_as(id: Str) -> Kept? { @kept.first_where(it => it.id == id) }

// If a log can't be used, the first screen shows it and says why.
internal fn replay(text: Str, on_line: Line) -> Shift? {
  some(Shift.replay(AlarmLog.read(text), on_line)) catch _ { none }
}

// Undo would erase the other tab's work, and a dialog's stoppage may no longer be the open one.
fn hear_other_tab() {
  undoing.forget()
  if @dialog is some(:cause | :split | :finish) { close_dialog() }
}

fn hear_shelf() {
  undoing.forget()
  shelf.hear_change()
}
