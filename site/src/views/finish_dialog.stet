// Ends the open shift, by keeping it for History or by clearing it.
import widgets/dialog { AlertDialog }
import ../state/moves
import ../state/session

pub view FinishDialog() {
  var date = session.date
  var is_old_copy = false

  task look_on_shelf { @is_old_copy = await moves.is_old_copy() }

  <AlertDialog aria-label="Start a new shift?" on.close={session.close_dialog()}>
    <form on.submit={moves.make(:keep(@date))}>
      <h2>"Start a new shift?"</h2>
      <p>
        if @is_old_copy {
          "History has this shift as you last kept it, and the open one is an old copy. "
          "Clearing this one leaves History as it is."
        } else if session.reopened_id is none {
          "Keeping this shift adds it to History. Clearing it drops the log and your answers. "
          "Either way, the line’s setup stays."
        } else {
          "Keeping this shift puts it back in History, with your changes. Clearing it drops it from "
          "History too. Either way, the plant’s setup returns."
        }
      </p>
      if session.waiting_count > 0 {
        <p class="alert warning">
          "{session.waiting_count.with_noun("stoppage is", "stoppages are")} still to confirm. If you keep the shift now, that time counts as unexplained."
        </p>
      }
      if session.shift.date is none {
        <label>"The day that it began" <input type="date" value={edit @date}/></label>
      }
      if not session.refusal.is_empty() {
        <p class="alert danger" role="alert">{session.refusal}</p>
      }
      <footer>
        <button type="button" on.click={session.close_dialog()}>"Cancel"</button>
        <button type="button" class="danger" on.click={moves.clear_shift()}>
          "Clear this shift"
        </button>
        <button class="primary" aria-busy={moves.make.running}>"Keep this shift"</button>
      </footer>
    </form>
  </AlertDialog>
}
