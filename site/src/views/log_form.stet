// The field for a log, with what the page makes of it as it's typed.
import icons { Icon }
import uploads
import extra/code_view
import ../rules/alarm_log { Unread }
import ../rules/previews { Preview }
import ../state/session

const unread_shown = 3

const example = """
  Paste it here, with lines like these:
  06:57:36  PACK  ALARM  Carton magazine jam
  06:58:38  PAL   ALARM  Infeed starved
  06:58:40  PAL   STOP
  07:05:40  PACK  CLEAR  Carton magazine jam
  07:06:55  PAL   RUN
  """

pub view LogForm(first_text: Str, action: Str, children: view(), on.accept: Text, on.revise: Text) {
  var text: Text = first_text
  var is_file_bad = false
  live preview = Preview.of(@text, session.line)
  live marks =
    @preview.unread.map(it => code_view.Mark { line: it.line, start: 0, end: it.text.size })

  task report_changes {
    restart on @text

    if @text != first_text { on.revise(@text) }
  }

  action open(files: List<File>) {
    restart if running

    file = files.first() else return
    contents = await Files.read_text(file)
    @is_file_bad = contents is none
    @text = contents else @text
  }

  <form class="log-form" on.submit={if @preview.is_usable { on.accept(@text) }}>
    <h2>"The shift’s log"</h2>
    <uploads.DropZone on.files={open(value)}>
      // Escape lets Tab leave this field, so it mustn't close the dialog that the form is in.
      <code_view.CodeField
        aria-label="Alarm log"
        placeholder={example}
        marks={@marks}
        value={edit @text}
        on.keydown.escape={event.prevent_default()}
      />
    </uploads.DropZone>
    if @is_file_bad {
      <p class="alert danger" role="alert">
        "That file isn’t UTF-8 text. Open it and paste its lines instead."
      </p>
    }
    if not @text.is_blank() {
      <p class="summary" class.danger={not @preview.is_usable} role="status">{@preview.summary}</p>
      for caution in @preview.cautions { <p class="alert caution">{caution}</p> }
      if not @preview.unread.is_empty() { <UnreadLines unread={@preview.unread}/> }
    }
    <div class="row">
      <button class="primary" disabled={not @preview.is_usable}>{action}</button>
      <uploads.FileButton class="ghost" multiple={false} on.files={open(value)}>
        <Icon name={icons.folder_open}/>"Open a file"
      </uploads.FileButton>
      children()
    </div>
  </form>
}

view UnreadLines(unread: [Unread]) {
  <div class="unread">
    <strong>"{unread.size.with_noun("line", "lines")} can’t be read, and will be left out."</strong>
    for problem in unread[..min(unread.size, unread_shown)] key problem.line {
      <p>"Line {problem.line}: {problem.flaw.advice}"</p>
    }
  </div>
}

pub view LogGuide() {
  <aside>
    <h2>"Each line of the log"</h2>
    <p>"A time, a machine’s tag, an event and any text, with spaces, tabs or commas between."</p>
    <dl>
      <dt>"ALARM"</dt><dd>"An alarm came on."</dd>
      <dt>"CLEAR"</dt><dd>"It went off. With no text, all of that machine’s did."</dd>
      <dt>"STOP"</dt><dd>"The palletizer stopped."</dd>
      <dt>"RUN"</dt>
      <dd>"It started. Under {session.line.hold}s of running is a failed restart."</dd>
      <dt>"RATE"</dt>
      <dd>"Its cases an hour from now on, or by the minute as in “40 cases/min”."</dd>
      <dt>"NOTE"</dt><dd>"Anything else."</dd>
    </dl>
    <p>
      "A RUN, RUNNING, START or RESTART with the whole word “fail” or “failed” anywhere in its text, "
      "in any capitals, means that the palletizer is stopped until its next run. With any other "
      "text, it’s a run."
    </p>
  </aside>
}
