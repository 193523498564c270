// One stoppage, with its suggested cause and the evidence for it.
import icons { Icon }
import ../rules/reasoning
import ../rules/reviews { Review, whole_cases }
import ../rules/stoppage { Answer }
import ../rules/wording { cause_name, duration }
import ../session
import ./alarm_chart { AlarmChart }
import ./line_map { LineMap }

pub view StoppageCard(review: Review) {
  <article class="panel stoppage" tabindex="-1">
    <header>
      <div>
        <small>"Stoppage {review.index + 1} of {session.reviews.size}"</small>
        <h2>
          "{session.shift.clock(review.stoppage.from)} to {session.shift.clock(review.stoppage.to)}"
        </h2>
      </div>
      <Figures review={review}/>
    </header>
    <div class="verdict is-{review.status().name}">
      <div aria-live="polite">
        if review.status() == :waiting {
          <Suggestion review={review}/>
        } else {
          <Outcome review={review}/>
        }
      </div>
      <Choices review={review}/>
    </div>
    for i, note in session.shift.notes.filter(it => review.stoppage.covers(it.at)) key i {
      <p class="note">
        <Icon name={icons.sticky_note}/>"Noted at {session.shift.clock(note.at)}: {note.text}"
      </p>
    }
    <LineMap
      line={session.line}
      captions={wording.leads(review)}
      suspect={review.suspect()?.alarm.tag else ""}
    />
    <AlarmChart review={review}/>
  </article>
}

view Figures(review: Review) {
  <dl class="figures">
    <div><dt>"Time lost"</dt><dd>{duration(review.lost)}</dd></div>
    if review.on_break > 0 {
      <div><dt>"Planned break"</dt><dd>{duration(review.on_break)}</dd></div>
    }
    <div><dt>"Cases lost"</dt><dd>{whole_cases(review.output).with_commas()}</dd></div>
    <div><dt>"Failed restarts"</dt><dd>"{review.failed_restarts.size}"</dd></div>
  </dl>
}

view Suggestion(review: Review) {
  if review.proposal() is some(cause) {
    strength = reasoning.strength(review)
    <small>"Suggested cause"</small>
    <div class="row">
      <h3>{cause_name(cause, session.line)}</h3>
      <span class="badge" class.success={strength == :good} class.warning={strength != :good}>
        {strength.label}
      </span>
    </div>
  } else {
    <small>"No suggestion"</small>
    <h3>"Do you remember what happened?"</h3>
  }
  <p>{reasoning.explain(review, session.line)}</p>
}

view Outcome(review: Review) {
  <small>
    if review.status() == :planned { "No answer needed" } else { "Your answer" }
  </small>
  <h3>{wording.headline(review, session.line)}</h3>
  <p>
    match review.status() {
      :planned => "All of this stoppage is inside a planned break."
      :unknown => "Its {duration(review.lost)} is in the unexplained total."
      else => "Its {duration(review.lost)} is charged to this cause in the ranking."
    }
  </p>
}

view Choices(review: Review) {
  // The first click opens the next stoppage, which a double click would then answer unseen.
  fn answer(given: Answer, click: PointerEvent) {
    if click.click_count <= 1 { session.answer(given) }
  }

  <div class="row">
    if review.status() == :waiting {
      if review.proposal() is some(cause) {
        <button class="primary" on.click={answer(:caused_by(cause), event)}>
          <Icon name={icons.check}/>"Confirm"
        </button>
      }
      <button on.click={answer(:unknown, event)}>"Can’t tell"</button>
    } else if review.status() != :planned {
      <button on.click={answer(:waiting, event)}>"Change my answer"</button>
    }
  </div>
}
