import icons { Icon }
import widgets/tabs { Tabs }
import ../session { Screen }

pub view TopBar() {
  <header class="top dark screen-only">
    <span class="wordmark"><Icon name={icons.boxes}/>"Why the Palletizer Stopped"</span>
    if session.has_shift {
      <Tabs
        id="screens"
        aria-label="Screens"
        items={Screen.all}
        selected={session.screen}
        on.select={session.show(value)}
      >
        view label(screen) { {screen.label} }
      </Tabs>
    }
    <span class="end"></span>
    <button
      class="ghost icon"
      aria-label="Undo"
      data-tip="Undo"
      disabled={not session.can_undo}
      on.click={session.go_back()}
    >
      <Icon name={icons.undo_2}/>
    </button>
    <button
      class="ghost icon"
      aria-label="Redo"
      data-tip="Redo"
      disabled={not session.can_redo}
      on.click={session.go_forward()}
    >
      <Icon name={icons.redo_2}/>
    </button>
  </header>
}
