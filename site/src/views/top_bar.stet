import icons { Icon }
import ../session

pub view TopBar() {
  <header class="top dark">
    <span class="wordmark"><Icon name={icons.boxes}/>"Why the Palletizer Stopped"</span>
    <button
      class="ghost icon"
      aria-label="Undo"
      data-tip="Undo"
      disabled={not session.can_undo}
      on.click={session.go_back()}
    >
      <Icon name={icons.undo_2}/>
    </button>
    <button
      class="ghost icon"
      aria-label="Redo"
      data-tip="Redo"
      disabled={not session.can_redo}
      on.click={session.go_forward()}
    >
      <Icon name={icons.redo_2}/>
    </button>
  </header>
}
