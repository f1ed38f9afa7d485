import browser

// Stores what's half typed in a field. A finger can press a button and leave the focus where it
// was, and the entry would then be lost or go to another axis.
pub fn finish() {
  if document.active_element is some(focused) and focused.matches("input") {
    focused.blur()
    await next_draw()
  }
}
