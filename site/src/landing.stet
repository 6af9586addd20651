// Somewhere for the focus to go when the button that had it is removed or disabled.

// It shows the ring, but isn't a control, so pressing the same key again does nothing. Tab goes on
// from it, and never stops at it.
pub view Landing(children: view(), ...div) {
  // Space would scroll the page, and take the ring out of view.
  <div
    class="landing"
    tabindex="-1"
    on.keydown.space={if event.target_is_self { event.prevent_default() }}
    ...
  >
    children()
  </div>
}

// Only a press by the keys moves the focus. That can scroll the page, which would put another
// button under the second half of a double click.
pub fn land(press: PointerEvent, id: Str) {
  if press.click_count > 0 { return }

  // The focus alone would scroll further than it has to.
  Window.scroll_into_view(id)
  Window.focus(id)
}
