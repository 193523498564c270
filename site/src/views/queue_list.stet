// The shift's stoppages, in order.
import icons { Icon }
import ../rules/reviews { Review, Status }
import ../rules/wording
import ../state/session

pub view QueueList() {
  live open_from = session.current?.stoppage.from

  task keep_open_row_in_view {
    restart on @open_from

    if @open_from is some(second) { Window.scroll_into_view("stoppage-{second}") }
  }

  <ol class="queue panel" aria-label="Stoppages">
    for review in session.reviews key review.stoppage.from {
      <li id="stoppage-{review.stoppage.from}"><QueueRow review={review}/></li>
    }
  </ol>
}

view QueueRow(review: Review) {
  <button
    class="plain queue-row is-{review.status().name}"
    aria-current={session.current?.index == review.index}
    on.click={session.open(review.index)}
  >
    <Icon name={status_icon(review.status())}/>
    <span class="headline">{wording.headline(review, session.line)}</span>
    <small class="when">
      "{session.shift.minute(review.stoppage.from)} · {wording.duration(review.lost + review.on_break)}"
    </small>
  </button>
}

table status_icon(status: Status) -> icons.Drawing {
  :waiting   => icons.circle_dashed
  :explained => icons.circle_check
  :unknown   => icons.circle_question_mark
  :planned   => icons.coffee
}
