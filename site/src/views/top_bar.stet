import icons { Icon }
import widgets/tabs { Tabs }
import ../state/moves
import ../state/session { Screen }
import ../state/undoing

pub view TopBar() {
  live screens = Screen.all.filter(it => session.has_shift or it != :ranking)

  <header class="top dark screen-only">
    <span class="wordmark"><Icon name={icons.boxes}/>"Why the Palletizer Stopped"</span>
    <Tabs
      id="screens"
      aria-label="Screens"
      items={@screens}
      selected={if @screens.has(session.screen) { session.screen } else { :queue }}
      on.select={session.show(value)}
    >
      view label(screen) {
        if screen == :queue and not session.has_shift { "Paste a log" } else { {screen.label} }
      }
    </Tabs>
    <span class="end"></span>
    <Tool
      label="Undo"
      icon={icons.undo_2}
      disabled={not undoing.can_undo}
      on.click={moves.go_back()}
    />
    <Tool
      label="Redo"
      icon={icons.redo_2}
      disabled={not undoing.can_redo}
      on.click={moves.go_forward()}
    />
    <Tool label="Line setup" icon={icons.settings_2} on.click={session.show_dialog(:line)}/>
    if session.has_shift {
      <Tool label="Edit log" icon={icons.scroll_text} on.click={session.show_dialog(:log)}/>
      <Tool label="New shift" icon={icons.file_plus} on.click={session.show_dialog(:finish)}/>
    }
    <Tool
      class="wide-only"
      label="Keys"
      icon={icons.keyboard}
      on.click={session.show_dialog(:keys)}
    />
  </header>
}

view Tool(label: Str, icon: icons.Drawing, ...button) {
  <button class="ghost tool" aria-label={label} ...><Icon name={icon}/><span>{label}</span></button>
}
