// The shift's stoppages, in order.
import icons { Icon }
import ../rules/reviews { Review, Status }
import ../rules/wording
import ../session

pub view QueueList() {
  <ol class="queue panel" aria-label="Stoppages">
    for review in session.reviews key review.stoppage.from {
      <li><QueueRow review={review}/></li>
    }
  </ol>
}

view QueueRow(review: Review) {
  <button
    class="plain queue-row is-{review.status().name}"
    aria-current={session.current?.index == review.index}
    on.click={session.open(review.index)}
  >
    <Icon name={status_icon(review.status())}/>
    <span class="headline">{wording.headline(review, session.line)}</span>
    <small class="when">
      "{session.shift.minute(review.stoppage.from)} · {wording.duration(review.lost + review.on_break)}"
    </small>
  </button>
}

table status_icon(status: Status) -> icons.Drawing {
  :waiting   => icons.circle_dashed
  :explained => icons.circle_check
  :unknown   => icons.circle_question_mark
  :planned   => icons.coffee
}
