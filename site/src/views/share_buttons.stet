// The ways to take the ranking off the page.
import icons { Icon }
import widgets/toasts
import ../rules/handover
import ../rules/ranking { Report }

pub view ShareButtons(report: Report, covered: Str, on.download) {
  action copy_note() {
    skip if running

    if await Clipboard.write(handover.note(report, covered)) {
      toasts.show("The handover note is ready to paste.", kind: :success)
    } else {
      toasts.show("This browser wouldn’t copy it. Download the CSV instead.", kind: :error)
    }
  }

  <div class="row screen-only">
    <button class="primary" on.click={copy_note()}>
      <Icon name={icons.clipboard}/>"Copy handover note"
    </button>
    <button class="ghost" on.click={on.download()}>
      <Icon name={icons.download}/>"Download CSV"
    </button>
    <button class="ghost" on.click={Window.print()}><Icon name={icons.printer}/>"Print"</button>
  </div>
}
