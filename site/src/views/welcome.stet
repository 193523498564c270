// The first screen, where a shift's log is pasted.
import icons { Icon }
import ../rules/layout
import ../rules/sample
import ../rules/wording
import ../state/moves
import ../state/questions
import ../state/session
import ./line_map { LineMap }
import ./log_form { LogForm, LogGuide }

pub view Welcome() {
  <main class="welcome">
    <header>
      <h1>"A dozen alarms. One stoppage. " <em>"What started it?"</em></h1>
      <p>
        "Paste the shift’s log. The page folds its alarms and failed restarts into stoppages, and "
        "follows the conveyor back to a likely cause. You confirm each one, and get a ranking of "
        "what cost the most."
      </p>
      <button class="primary" on.click={try_sample()}>
        <Icon name={icons.play}/>"Try a sample shift"
      </button>
    </header>
    <LineMap line={session.line} captions={Map()}/>
    <p class="assumed">
      {wording.assumptions(session.line)}
      " "
      <button class="link" on.click={session.show_dialog(:line)}>"Change this line"</button>
    </p>
    <div class="paste">
      <section class="panel">
        <LogForm
          key={session.log}
          first_text={if session.pasted.is_empty() { session.log } else { session.pasted }}
          action="Find the stoppages"
          on.revise={session.keep_pasted(value)}
          on.accept={use_log(value)}
        >
          <small class="muted end">"Your log stays in this browser."</small>
        </LogForm>
      </section>
      <LogGuide/>
    </div>
  </main>
}

action use_log(log: Text) {
  skip if running

  if not await questions.may_clear_answers() { return }
  moves.start_shift(log, session.line)
  session.keep_pasted("")
}

action try_sample() {
  skip if running

  if not await questions.may_clear_answers() { return }
  if session.line != layout.example {
    detail = "The sample was logged on the example line, whose setup would take the place of yours."
    if not await questions.ask("Replace your line?", detail, "Use the example line") { return }
  }

  moves.start_shift(sample.log, layout.example)
}
