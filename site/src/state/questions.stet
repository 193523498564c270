// Asks her before a change would take the place of some work.
import widgets/dialog as dialogs
import widgets/toasts
import ./session

// If no shift was open when she was asked, her yes doesn't go for one that's been opened since.
pub fn ask(title: Str, detail: Str, accept: Str, is_destructive: Bool = false) -> Bool {
  (had_shift, log_then, stoppages_then) = (session.has_shift, session.log, session.work.stoppages)
  if not await dialogs.confirm(title, detail, accept: accept, is_destructive: is_destructive) {
    return false
  }

  if had_shift { return true }
  session.read_again()
  if not session.has_shift
      and session.log == log_then
      and session.work.stoppages == stoppages_then {
    return true
  }

  toasts.show("Another tab has changed the shift since you were asked, so it stays as it is.")
  false
}

pub fn may_clear_answers() -> Bool {
  // There can be answers with no shift open, if the line's tag for the palletizer isn't in the log.
  if session.work.stoppages.all(it => it.answer == :waiting) { return true }
  detail = "The last shift’s answers are still saved. To see them, put the palletizer’s tag back in Line setup."
  await ask("Clear your answers?", detail, "Clear them", is_destructive: true)
}

internal fn may_replace(what: Str) -> Bool {
  title = "Replace the newer {what}?"
  detail = "The {what} has been changed in another tab since you opened it here."
  await ask(title, detail, "Replace it", is_destructive: true)
}
