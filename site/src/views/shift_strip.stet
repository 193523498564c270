// The whole shift at a glance: a tick for each alarm, over a bar for each stoppage.
import ../rules/charts { Scale }
import ../rules/wording
import ../state/session
import ./alarm_chart { Standstills }

pub view ShiftStrip() {
  live scale = Scale { from: 0, to: max(1, session.shift.seconds.size) }

  <figure class="strip" aria-label="The shift">
    <svg viewBox="0 0 100 10" preserveAspectRatio="none" aria-hidden="true">
      for i, alarm in session.shift.alarms key i {
        <line x1={@scale.at(alarm.began)} x2={@scale.at(alarm.began)} y1="0" y2="10"/>
      }
    </svg>
    <div class="band">
      for review in session.reviews key review.stoppage.from {
        label =
          "{session.shift.minute(review.stoppage.from)} {wording.headline(review, session.line)}"
        <Standstills review={review} scale={@scale}/>
        <button
          class="plain"
          tabindex="-1"
          aria-label={label}
          aria-current={session.current?.index == review.index}
          data-tip={label}
          style.left="{@scale.at(review.stoppage.from)}%"
          style.width="{@scale.width(review.stoppage.from, review.stoppage.to)}%"
          on.click={session.open(review.index)}
        ></button>
      }
    </div>
    <div class="hours">
      for second in charts.round_times(session.shift) {
        <time style.left="{@scale.at(second)}%">{session.shift.minute(second)}</time>
      }
    </div>
  </figure>
}

pub view Legend() {
  <ul class="legend">
    <li><i class="tick"></i>"Alarm"</li>
    <li><i class="swatch is-waiting"></i>"To confirm"</li>
    <li><i class="swatch is-explained"></i>"Explained"</li>
    <li><i class="swatch is-unknown"></i>"Couldn’t tell"</li>
    <li><i class="swatch is-planned"></i>"Break"</li>
  </ul>
}
