// A button that ignores the second half of a double click, and the repeats of a held Enter. The
// first press has opened another stoppage by then, which the next would answer unseen.
pub view Choice(children: view(), on.choose, ...button) {
  <button
    type="button"
    on.click={if event.click_count <= 1 { on.choose() }}
    on.keydown.enter={if event.repeat { event.prevent_default() }}
    ...
  >
    children()
  </button>
}
