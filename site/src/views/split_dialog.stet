// Asks where to split a stoppage, and shows the two parts that would leave.
import widgets/dialog { Dialog }
import ../rules/charts { Scale }
import ../rules/reviews { Review }
import ../rules/splits
import ../rules/wording { duration, headline }
import ../state/edits
import ../state/session
import ./alarm_chart { Standstills }

pub view SplitDialog(review: Review) {
  live stop = review.stoppage
  live scale = Scale { from: @stop.from, to: @stop.to }
  var second: Size = review.failed_restarts.last_where(it => review.stoppage.can_split_at(it))
    else (review.stoppage.from + review.stoppage.to) / 2
  live parts = splits.parts(session.queue, review.index, @second, session.shift, session.line)

  <Dialog class="roomy" aria-label="Split this stoppage" on.close={session.close_dialog()}>
    <form on.submit={edits.split(@second)}>
      <h2>"When did one trouble give way to another?"</h2>
      <div>
        <div class="whole">
          <Standstills review={review} scale={@scale}/>
          <i class="cut" style.left="{@scale.at(@second)}%"></i>
        </div>
        <input
          type="range"
          aria-label="Split at"
          aria-valuetext={session.shift.clock(@second)}
          min={@stop.from + 1}
          max={@stop.to - 1}
          value={edit @second}
        />
      </div>
      <div class="turns">
        for turn in splits.turns(review, session.line) key turn.second {
          <button
            type="button"
            class="small"
            aria-pressed={turn.second == @second}
            on.click={@second = turn.second}
          >
            "{session.shift.clock(turn.second)} {turn.label}"
          </button>
        }
      </div>
      <div class="fields">
        for part in @parts key part.index {
          <div class="panel part">
            <small class="muted">"From {session.shift.clock(part.stoppage.from)}"</small>
            <strong>{duration(part.lost + part.on_break)}</strong>
            <span>{headline(part, session.line)}</span>
          </div>
        }
      </div>
      <footer>
        <button type="button" on.click={session.close_dialog()}>"Cancel"</button>
        <button class="primary">"Split at {session.shift.clock(@second)}"</button>
      </footer>
    </form>
  </Dialog>
}
