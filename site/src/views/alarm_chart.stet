// A stoppage's alarms on a timeline, with what counts for or against each.
import icons { Icon }
import ../rules/charts { Lane, Scale }
import ../rules/reviews { Review }
import ../rules/wording { cause_name }
import ../state/session

pub view AlarmChart(review: Review) {
  live scale = Scale.around(review)
  live lanes = charts.lanes(review.diagnosis.clues)
  live before = @lanes.filter(lane => lane.first.standing != :after_stop)
  live after = @lanes.filter(lane => lane.first.standing == :after_stop)

  <figure class="alarm-chart" aria-label="Alarms">
    <div class="overlay">
      <i class="stop-line" style.left="{@scale.at(review.stoppage.from)}%"></i>
    </div>
    <h4>
      if @before.is_empty() { "No alarms before the stop" } else { "Before the stop" }
    </h4>
    for i, lane in @before key i {
      <AlarmLane lane={lane} review={review} scale={@scale}/>
    }
    <div class="lane halt">
      <time>{session.shift.clock(review.stoppage.from)}</time>
      <strong>"The palletizer stops"</strong>
      <div class="track">
        <Standstills review={review} scale={@scale}/><Restarts review={review} scale={@scale}/>
      </div>
    </div>
    if not @after.is_empty() { <h4>"After the stop, so not its cause"</h4> }
    for i, lane in @after key i {
      <AlarmLane lane={lane} review={review} scale={@scale}/>
    }
  </figure>
}

view AlarmLane(lane: Lane, review: Review, scale: Scale) {
  live is_after = lane.first.standing == :after_stop

  <div class="lane" class.after={@is_after} class.suspect={review.suspect() == lane.first}>
    <time>{session.shift.clock(lane.first.alarm.began)}</time>
    <div>
      <span class="alarm-name">{cause_name(lane.first.cause(), session.line)}</span>
      if lane.alarms.size > 1 { <span class="repeats">" ×{lane.alarms.size}"</span> }
      if not @is_after { <small>{lane.first.standing.label}</small> }
    </div>
    <div class="track">
      for i, alarm in lane.alarms key i {
        <i
          class="alarm-bar"
          style.left="{scale.at(alarm.began)}%"
          style.width="{scale.width(alarm.began, alarm.cleared else scale.to)}%"
        ></i>
      }
    </div>
  </div>
}

// Bars for the time that the palletizer stood still, which fill the height of their parent.
pub view Standstills(review: Review, scale: Scale) {
  for part in charts.standstills(review.stoppage, session.shift.seconds) key part.from {
    status = if part.state == :on_break { reviews.Status.planned } else { review.status() }
    <i
      class="standstill swatch is-{status.name}"
      style.left="{scale.at(part.from)}%"
      style.width="{scale.width(part.from, part.to)}%"
    ></i>
  }
}

view Restarts(review: Review, scale: Scale) {
  for i, second in review.failed_restarts key i {
    label = "Failed restart at {session.shift.clock(second)}"
    <span
      class="restart"
      role="img"
      aria-label={label}
      data-tip={label}
      style.left="{scale.at(second)}%"
    >
      <Icon name={icons.rotate_cw}/>
    </span>
  }
}
