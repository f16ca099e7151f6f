// Guards against what a hand didn't mean: the second half of a double click, and a slip.

// ## Double clicks

// A button that needs a guard. Two questions say which, and the answer to both may be yes.
//
// - Could it do harm to take a double click's second half for a click on this button? That might
//   add a second entry, or answer or close a dialog that the first half opened. Then it's `once`.
// - Does a click change what's under the pointer, as when a dialog opens or closes? The second half
//   would then land on something else, such as the paint. Then it's `shielded`.
//
// If both answers are no, use a plain button, so that quick clicks all count, as they do on Undo.
pub view GuardedButton(
  children: view(),
  on.press,
  once: Bool = false,
  shielded: Bool = false,
  ...button,
) {
  fn hear(event: PointerEvent) {
    if shielded { raise_shield(event) }
    if not (once and event.click_count > 1) { on.press() }
  }

  <button ... on.click={hear(event)}>children()</button>
}

// For half a second, an unseen shield lies here and takes any click.
var shield_at: (F64, F64)? = none

// For an island's card, where any click may change what's under the pointer.
pub fn raise_shield(event: PointerEvent) { hold_at(event.client_x, event.client_y) }

action hold_at(x: F64, y: F64) {
  restart if running

  @shield_at = (x, y)

  // A Break may hold the page up for longer than half a second. A single timer could then go off
  // before the page had heard of a click that was made in time.
  for _ in 0..5 { await sleep(100ms) }
  @shield_at = none
}

// A modal dialog or an island's card lies over the page's shield, so it has to draw one of its own.
pub view Shield() {
  if @shield_at is some((x, y)) {
    <div class="shield" style.left="{x}px" style.top="{y}px"></div>
  }
}

// ## Slips

// Changing a turntable starts the paint again, so a slip of this many CSS pixels mustn't do that.
const slip_pixels = 5.0

// Whether the pointer is still so near to where it went down that it isn't a drag.
pub fn is_slip(down: PointerEvent, now: PointerEvent) -> Bool {
  (now.client_x - down.client_x).hypot(now.client_y - down.client_y) <= slip_pixels
}
