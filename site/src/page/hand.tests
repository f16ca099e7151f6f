import test_tabs { BrowserTab, css, wait }
import ../helpers/pages { open_plain, pause_after, tally }
import ../helpers/pointers

with test_tabs

// B's hub and knob, as `pointers.stroke` takes them.
const hub = (0.0, -250.0)
const knob = (-61.5, -70.5)

const cells_in_a_pixel = 1.5

fn beside(from: (F64, F64), pixels: F64, degrees: F64) -> (F64, F64) {
  (cells, angle) = (pixels * cells_in_a_pixel, degrees.to_radians())
  (from.0 + angle.cos() * cells, from.1 + angle.sin() * cells)
}

fn open_with_holm_kept(has_touch_screen: Bool) -> BrowserTab {
  tab = open_plain(has_touch_screen: has_touch_screen)
  pause_after(tab, 4)
  pages.press(tab, "Keep Holm")
  tab
}

test "a slip of four pixels on a hub or a knob costs nothing, and twenty move the turntable" {
  set_time_limit(10m)
  by_finger = each(false, true)
  tab = open_with_holm_kept(by_finger)
  for from in [hub, knob, beside(hub, 11.0, 90.0)] {
    pointers.stroke(tab, from, beside(from, 4.0, 90.0), by_finger: by_finger)
    expect tally(tab) == "4 repeats, Paused" and tab.is_visible("11 islands")
    expect tab.texts(css(".fate-kept strong")) == ["Holm"] and tab.is_disabled("Undo")
  }

  top = tab.bounding_box(css(".hub", text: "B")).y
  pointers.stroke(tab, hub, beside(hub, 20.0, 90.0), by_finger: by_finger)
  expect 19.0 < tab.bounding_box(css(".hub", text: "B")).y - top < 21.0
  expect tally(tab) == "1 repeat, Paused"
}

// All that the page says, and where the handles are.
fn state_of(tab: BrowserTab) -> (Text, List<test_tabs.BoundingBox>) {
  wait(250ms)
  (tab.screen(), tab.bounding_boxes(css(".hub, .knob")))
}

test "any handle drags only once the pointer has been over five pixels from where it went down" {
  set_time_limit(10m)
  tab = open_plain()
  pages.press(tab, "Pause")
  stage = tab.bounding_box(css(".stage"))
  for k, beyond in [(6.0, 0.0), (4.0, 4.0), (0.0, -6.0), (-5.0, 1.0), (-4.0, 4.0), (1.0, -5.0)] {
    untouched = state_of(tab)
    handle = untouched.1[k]
    (x, y) = ((handle.x - stage.x + 8.0).round(), (handle.y - stage.y + 18.0).round())
    tab.point_at(css(".stage"), x, y)
    tab.pointer_down()

    // It's the distance from the press that counts, and not how far the pointer has wandered.
    for (right, down) in [(1.0, 0.0), (5.0, 0.0), (-3.0, 4.0), (0.0, -5.0), (-4.0, -3.0)] {
      tab.point_at(css(".stage"), x + right, y + down)
      expect state_of(tab) == untouched
    }

    tab.point_at(css(".stage"), x + beyond.0, y + beyond.1)
    dragged = state_of(tab).1
    expect dragged != untouched.1

    tab.point_at(css(".stage"), x, y)
    expect state_of(tab).1 != dragged
    tab.pointer_up()
  }
}
