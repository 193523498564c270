import icons { Icon }
import ./session
import ./views/queue_list { QueueList }
import ./views/welcome { Welcome }

view Page() {
  <div class="page">
    <header class="top dark">
      <span class="wordmark"><Icon name={icons.boxes}/>"Why the Palletizer Stopped"</span>
    </header>
    if session.has_shift { <main><QueueList/></main> } else { <Welcome/> }
  </div>
}
