// The queue, beside the stoppage that's open.
import ../state/session
import ./queue_list { QueueList }
import ./shift_strip { Legend, ShiftStrip }
import ./stoppage_card { StoppageCard }

pub view ReviewScreen() {
  <main>
    <section class="panel overview">
      <header>
        <h1>
          {session.shift.alarms.size.with_noun("alarm", "alarms")}
          ", {session.reviews.size.with_noun("stoppage", "stoppages")}, "
          <span class="muted">"{session.waiting_count} to confirm"</span>
        </h1>
        <Legend/>
      </header>
      <ShiftStrip/>
    </section>
    if session.current is some(review) {
      <div class="review">
        <QueueList/>
        <StoppageCard review={review}/>
      </div>
    } else {
      <p class="panel empty">"The palletizer never stopped, so there’s nothing to explain."</p>
    }
  </main>
}
