// Keyboard shortcuts, for getting through the queue quickly.
import widgets/dialog { Dialog }
import widgets/shortcuts { Command }
import ../state/edits
import ../state/moves
import ../state/session

type Move = confirm | choose | give_up | split | join | previous | next | undo | redo | help

const commands: List<Command<Move>> = [
  Command { id: :confirm, label: "Confirm the suggestion", keys: "c" },
  Command { id: :choose, label: "Choose another cause", keys: "a" },
  Command { id: :give_up, label: "Can’t tell", keys: "x" },
  Command { id: :split, label: "Split", keys: "s" },
  Command { id: :join, label: "Join to the last", keys: "j" },
  Command { id: :previous, label: "Previous stoppage", keys: "p" },
  Command { id: :next, label: "Next stoppage", keys: "n" },
  Command { id: :undo, label: "Undo", keys: "mod+z" },
  Command { id: :redo, label: "Redo", keys: "mod+shift+z" },
  Command { id: :help, label: "Show these keys", keys: "?" },
]

var listener = shortcuts.Listener()

pub fn press(key: KeyEvent) {
  move = @listener.press(key, commands) else return

  // A key that's held down would otherwise answer the whole queue.
  if key.repeat { return }
  match move {
    :undo => moves.go_back()
    :redo => moves.go_forward()
    :help => session.show_dialog(:keys)
    else => if session.screen == :queue { work_the_queue(move) }
  }
}

fn work_the_queue(move: Move) {
  review = session.current else return
  is_waiting = review.status() == :waiting
  match move {
    :confirm if is_waiting => edits.blame(review.proposal() else return)
    :choose if is_waiting => session.show_dialog(:cause)
    :give_up if is_waiting => edits.answer(:unknown)
    :split if review.can_split() => session.show_dialog(:split)
    :join => edits.join()
    :previous => session.open(review.index - 1)
    :next => session.open(review.index + 1)
    else => {}
  }
}

pub view KeysDialog() {
  <Dialog aria-label="Keyboard shortcuts" on.close={session.close_dialog()}>
    <div class="stack">
      <h2>"Keyboard shortcuts"</h2>
      <shortcuts.Sheet commands={commands}/>
      <button type="button" on.click={session.close_dialog()}>"Close"</button>
    </div>
  </Dialog>
}
