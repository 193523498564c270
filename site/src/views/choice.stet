// A button that ignores the second half of a double click. The first half has opened another
// stoppage by then, which the second would answer unseen.
pub view Choice(children: view(), on.choose, ...button) {
  <button type="button" on.click={if event.click_count <= 1 { on.choose() }} ...>
    children()
  </button>
}
