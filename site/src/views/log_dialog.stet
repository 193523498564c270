// Lets the operator correct the open shift's log, or add the rest of it.
import widgets/dialog { AlertDialog }
import ../state/edits
import ../state/session
import ./log_form { LogForm }

pub view LogDialog() {
  var opened = session.log

  <AlertDialog class="roomy" aria-label="Edit the log" on.close={session.close_dialog()}>
    <LogForm
      first_text={@opened}
      action="Update the queue"
      on.accept={edits.revise_log(@opened, value)}
    >
      <button type="button" class="ghost" on.click={session.close_dialog()}>"Cancel"</button>
      <small class="muted end">"Stoppages that haven’t changed keep their answers."</small>
    </LogForm>
  </AlertDialog>
}
