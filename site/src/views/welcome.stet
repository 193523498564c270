// The first screen, where a shift's log is pasted.
import icons { Icon }
import ../rules/sample
import ../session
import ./line_map { LineMap }
import ./log_form { LogForm, LogGuide }

pub view Welcome() {
  <main class="welcome">
    <header>
      <h1>"A dozen alarms. One stoppage. " <em>"What started it?"</em></h1>
      <p>
        "Paste the shift’s log. The page folds its alarms and failed restarts into stoppages, and "
        "follows the conveyor back to a likely cause. You confirm each one, and get a ranking of "
        "what cost the most."
      </p>
      <button class="primary" on.click={session.start_shift(sample.log)}>
        <Icon name={icons.play}/>"Try a sample shift"
      </button>
    </header>
    <LineMap line={session.line} captions={Map()}/>
    <div class="paste">
      <section class="panel">
        <LogForm
          key={session.log}
          first_text={session.log}
          action="Find the stoppages"
          on.accept={session.start_shift(value)}
        >
          <small class="muted end">"Your log stays in this browser."</small>
        </LogForm>
      </section>
      <LogGuide/>
    </div>
  </main>
}
