// The queue, beside the stoppage that's open.
import ../session
import ./queue_list { QueueList }
import ./stoppage_card { StoppageCard }

pub view ReviewScreen() {
  <main>
    if session.current is some(review) {
      <div class="review">
        <StoppageCard review={review}/>
        <QueueList/>
      </div>
    } else {
      <p class="panel empty">"The palletizer never stopped, so there’s nothing to explain."</p>
    }
  </main>
}
