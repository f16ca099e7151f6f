// A card, a hint or a dialog lies over the tray or other controls, and goes at the first click. So
// for a moment, an unseen shield stays where that was, to take the second half of a double click.
var shielded: (F64, F64)? = none

pub fn raise(event: PointerEvent) { hold_at(event.client_x, event.client_y) }

// For a button that opens or closes a dialog. It raises the shield too.
pub fn is_first_click(event: PointerEvent) -> Bool {
  raise(event)
  event.click_count <= 1
}

action hold_at(x: F64, y: F64) {
  restart if running

  @shielded = (x, y)

  // A Break may hold the page up for longer than half a second. A single timer could then go off
  // before the page had heard of a click that was made in time.
  for _ in 0..5 { await sleep(100ms) }
  @shielded = none
}

// A modal dialog or an island's card lies over the page's shield, so it has to draw one of its own.
pub view Shield() {
  if @shielded is some((x, y)) {
    <div class="shield" style.left="{x}px" style.top="{y}px"></div>
  }
}
