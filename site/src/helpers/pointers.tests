// Presses on the page, by mouse or by finger.
import test_tabs { BrowserTab, css, wait }
import ../grid { Place }
import ./pages { offset_of, pixel_at }

// Goes down at a pixel of the target, stays for `hold`, moves through the path's pixels, and lifts.
pub fn press_along(
  tab: BrowserTab,
  target: Str,
  start: (F64, F64),
  path: [(F64, F64)],
  by_finger: Bool = false,
  hold: Duration = 0s,
) {
  if by_finger {
    tab.finger_down(target, start.0, start.1)
  } else {
    tab.point_at(target, start.0, start.1)
    tab.pointer_down()
  }

  if hold > 0s { wait(hold) }
  for (x, y) in path {
    if by_finger { tab.finger_move(target, x, y) } else { tab.point_at(target, x, y) }
  }

  if by_finger { tab.finger_up() } else { tab.pointer_up() }
}

// Clicks a pixel of the window, whatever is there.
pub fn click_at(tab: BrowserTab, x: F64, y: F64, by_finger: Bool = false) {
  front = css(if tab.count(css("dialog")) > 0 { "dialog" } else { "html" })
  box = tab.bounding_box(front)
  press_along(tab, front, (x - box.x, y - box.y), [], by_finger: by_finger)
}

// Presses a slider so far along it, moves by each offset from there, and gives the world a frame.
pub fn slide(tab: BrowserTab, slider: Str, x: F64, offsets: [(F64, F64)], by_finger: Bool = false) {
  path = offsets.map(((right, down)) => (x + right, 10.0 + down))
  press_along(tab, slider, (x, 10.0), path, by_finger: by_finger)
  wait(250ms)
}

// ## On the tray
// A point here is so many cells right of the tray's middle, and so many below it.

// Presses at one point, lifts at another, and gives the world a frame. The usual hold lets the
// world hear of the press before the rest, as it would of a person's.
pub fn stroke(
  tab: BrowserTab,
  from: (F64, F64),
  to: (F64, F64),
  by_finger: Bool = false,
  hold: Duration = 250ms,
) {
  path: List<(F64, F64)> = if to == from { [] } else { [pixel_at(tab, to.0, to.1)] }
  start = pixel_at(tab, from.0, from.1)
  press_along(tab, css(".stage"), start, path, by_finger: by_finger, hold: hold)
  wait(250ms)
}

pub fn touch(tab: BrowserTab, place: Place, by_finger: Bool = false) {
  stroke(tab, offset_of(place), offset_of(place), by_finger: by_finger)
}

// Moves the mouse, for a test that looks at the page in the middle of a drag.
pub fn point_to(tab: BrowserTab, right: F64, down: F64) {
  (x, y) = pixel_at(tab, right, down)
  tab.point_at(css(".touchable"), x, y)
}
