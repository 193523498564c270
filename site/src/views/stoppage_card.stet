// One stoppage, with its suggested cause and the evidence for it.
import icons { Icon }
import ../rules/hints
import ../rules/reasoning
import ../rules/reviews { Review, whole_cases }
import ../rules/wording { cause_name, duration }
import ../state/edits
import ../state/session
import ./alarm_chart { AlarmChart }
import ./cause_dialog { CauseDialog }
import ./choice { Choice }
import ./line_map { LineMap }
import ./split_dialog { SplitDialog }

pub view StoppageCard(review: Review) {
  <article class="panel stoppage" tabindex="-1">
    <header>
      <div>
        <small>"Stoppage {review.index + 1} of {session.reviews.size}"</small>
        <h2>
          "{session.shift.clock(review.stoppage.from)} to {session.shift.clock(review.stoppage.to)}"
        </h2>
      </div>
      <Figures review={review}/>
    </header>
    <div class="verdict is-{review.status().name}">
      <div aria-live="polite">
        if review.status() == :waiting {
          <Suggestion review={review}/>
        } else {
          <Outcome review={review}/>
        }
      </div>
      <Choices review={review}/>
    </div>
    <Hints review={review}/>
    for i, note in session.shift.notes.filter(it => review.stoppage.covers(it.at)) key i {
      <p class="note">
        <Icon name={icons.sticky_note}/>"Noted at {session.shift.clock(note.at)}: {note.text}"
      </p>
    }
    <LineMap
      line={session.line}
      captions={wording.leads(review)}
      suspect={review.suspect()?.alarm.tag else ""}
    />
    <AlarmChart review={review}/>
    if session.dialog == :cause { <CauseDialog review={review}/> }
    if session.dialog == :split { <SplitDialog review={review}/> }
  </article>
}

view Figures(review: Review) {
  <dl class="figures">
    <div><dt>"Time lost"</dt><dd>{duration(review.lost)}</dd></div>
    if review.on_break > 0 {
      <div><dt>"Planned break"</dt><dd>{duration(review.on_break)}</dd></div>
    }
    <div><dt>"Cases lost"</dt><dd>{whole_cases(review.output).with_commas()}</dd></div>
    <div><dt>"Failed restarts"</dt><dd>"{review.failed_restarts.size}"</dd></div>
  </dl>
}

view Suggestion(review: Review) {
  if review.proposal() is some(cause) {
    strength = reasoning.strength(review)
    <small>"Suggested cause"</small>
    <div class="row">
      <h3>{cause_name(cause, session.line)}</h3>
      <span class="badge" class.success={strength == :good} class.warning={strength != :good}>
        {strength.label}
      </span>
    </div>
  } else {
    <small>"No suggestion"</small>
    <h3>"Do you remember what happened?"</h3>
  }
  <p>{reasoning.explain(review, session.line)}</p>
}

view Outcome(review: Review) {
  <small>
    if review.status() == :planned { "No answer needed" } else { "Your answer" }
  </small>
  <h3>{wording.headline(review, session.line)}</h3>
  <p>
    match review.status() {
      :planned => "All of this stoppage is inside a planned break."
      :unknown => "Its {duration(review.lost)} is in the unexplained total."
      else => "Its {duration(review.lost)} is charged to this cause in the ranking."
    }
  </p>
}

view Choices(review: Review) {
  <div class="row">
    if review.status() == :waiting {
      if review.proposal() is some(cause) {
        <Choice class="primary" on.choose={edits.blame(cause)}>
          <Icon name={icons.check}/>"Confirm"
        </Choice>
        <Choice on.choose={session.show_dialog(:cause)}>"Choose another"</Choice>
      } else {
        <Choice class="primary" on.choose={session.show_dialog(:cause)}>"Choose a cause"</Choice>
      }
      <Choice on.choose={edits.answer(:unknown)}>"Can’t tell"</Choice>
    } else if review.status() != :planned {
      <Choice on.choose={edits.answer(:waiting)}>"Change my answer"</Choice>
    }
    <Choice class="ghost" disabled={not review.can_split()} on.choose={session.show_dialog(:split)}>
      <Icon name={icons.scissors}/>"Split"
    </Choice>
    <Choice class="ghost" disabled={not review.can_join()} on.choose={edits.join()}>
      <Icon name={icons.merge}/>"Join to the last"
    </Choice>
  </div>
}

view Hints(review: Review) {
  if hints.to_join(review, session.reviews) is some(hint) {
    <p class="note hint"><Icon name={icons.merge}/>{hint}</p>
  }
  if hints.to_split(review, session.shift, session.line) is some(hint) {
    <p class="note hint"><Icon name={icons.scissors}/>{hint}</p>
  }
}
