// Lets the operator choose a cause other than the one that was suggested.
import unicode
import widgets/dialog { Dialog }
import ../rules/causes { Options }
import ../rules/reviews { Review }
import ../rules/stoppage { Cause }
import ../rules/wording { cause_name }
import ../state/edits
import ../state/session
import ./choice { Choice }

pub view CauseDialog(review: Review) {
  live options = Options.of(review, session.queue.stoppages)

  <Dialog class="roomy" aria-label="Choose a cause" on.close={session.close_dialog()}>
    <div class="stack">
      <h2>"What stopped it at {session.shift.minute(review.stoppage.from)}?"</h2>
      if not @options.before.is_empty() {
        <div class="before">
          <h3>"An alarm before the stop"</h3><CauseButtons options={@options.before}/>
        </div>
      }
      <div class="others"><h3>"Something else"</h3><CauseButtons options={@options.others}/></div>
      if not @options.after.is_empty() {
        <details>
          <summary>"Alarms that came after the stop"</summary>
          <p class="muted">
            "By the log’s order, these didn’t start it. If one kept it stopped, split the stoppage there."
          </p>
          <CauseButtons options={@options.after}/>
        </details>
      }
      <OwnWords/>
    </div>
  </Dialog>
}

view CauseButtons(options: [Cause]) {
  <div class="options">
    for i, cause in options key i {
      <Choice class="option" on.choose={edits.blame(cause)}>
        {cause_name(cause, session.line)}
      </Choice>
    }
  </div>
}

view OwnWords() {
  var machine = ""
  var typed = ""
  live what: Text = unicode.trim(@typed)

  <form
    on.submit={if not @what.is_empty() { edits.blame(Cause { machine: @machine, what: @what }) }}
  >
    <div class="fields">
      <label>"In your own words" <input value={edit @typed}/></label>
      <label>
        "Machine"
        <select value={edit @machine}>
          <option value="">"No machine"</option>
          for tag in [session.line.palletizer] + session.line.machines.map(it => it.tag) {
            <option value={tag}>{session.line.name_of(tag)}</option>
          }
        </select>
      </label>
    </div>
    <footer>
      <button type="button" on.click={session.close_dialog()}>"Cancel"</button>
      <button class="primary" disabled={@what.is_empty()}>"Use my words"</button>
    </footer>
  </form>
}
