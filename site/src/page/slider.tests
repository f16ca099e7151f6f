import test_tabs { BrowserTab, css, wait }
import ../pages { marbling_shown, open_plain, pause_at_end_of, press, tally }

with test_tabs

// Archipelago at the end of repeat 4, on a phone that's scrolled down to the routine.
fn open_phone() -> BrowserTab {
  tab = open_plain(has_touch_screen: true)
  pause_at_end_of(tab, 4)
  tab.resize(390, 844)
  scroll_to(tab, "Twist of B")
  tab
}

// Brings a control to the middle of the room below the tray.
fn scroll_to(tab: BrowserTab, control: Str) {
  tab.scroll_by(pages.canvas, 0.0, tab.bounding_box(control).y - 620.0)
  wait(250ms)
}

// How far along a slider the middle of its thumb is, in pixels.
fn thumb_of(tab: BrowserTab, slider: Str) -> F64 {
  [low, high, value] = [
    tab.attribute(slider, "min") else "",
    tab.attribute(slider, "max") else "",
    tab.value(slider),
  ].filter_map(text => text.to_float()) else panic("that isn't a slider")
  8.0 + (tab.bounding_box(slider).width - 16.0) * (value - low) / (high - low)
}

fn expect_untouched(tab: BrowserTab, marbling: [Text]) {
  wait(250ms)
  expect marbling_shown(tab) == marbling and tab.is_visible("11 islands")
  expect tally(tab) == "4 repeats, Paused" and tab.is_disabled("Undo")
}

test "a swipe up or down over a slider only scrolls, and a tap on its track is one step" {
  set_time_limit(10m)
  tab = open_phone()
  marbling = marbling_shown(tab)
  on_track = tab.bounding_box("Twist of B").width * 0.8
  for (slider, value) in [("Twist of B", "105"), ("Size of B", "195")] {
    for x in [on_track, thumb_of(tab, slider) + 5.0] {
      for down in [-120.0, 120.0] {
        top = tab.bounding_box(slider).y
        tab.finger_down(slider, x, 10.0)
        expect_untouched(tab, marbling)
        expect tab.value(slider) == value

        tab.finger_move(slider, x, 10.0 + down)
        tab.finger_up()
        expect_untouched(tab, marbling)
        expect tab.value(slider) == value and (tab.bounding_box(slider).y - top) / down > 0.5
      }
    }
  }

  tab.finger_down("Twist of B", on_track, 10.0)
  tab.finger_up()
  wait(250ms)
  expect tab.value("Twist of B") == "305"
  expect tally(tab) == "1 repeat, Paused" and tab.is_visible("No islands")
  press(tab, "Undo")
  expect_untouched(tab, marbling)
}

test "a slip of the mouse on a thumb changes nothing, and a drag of twenty pixels is one step" {
  set_time_limit(10m)
  tab = open_plain()
  pause_at_end_of(tab, 4)
  marbling = marbling_shown(tab)
  x = thumb_of(tab, "Size of B") + 5.0
  for (right, down) in [(0.0, 1.0), (4.0, 0.0)] {
    tab.point_at("Size of B", x, 10.0)
    tab.pointer_down()
    tab.point_at("Size of B", x + right, 10.0 + down)
    tab.pointer_up()
    expect_untouched(tab, marbling)
  }

  tab.point_at("Size of B", x, 10.0)
  tab.pointer_down()
  for right in [10.0, 20.0] { tab.point_at("Size of B", x + right, 10.0) }
  tab.pointer_up()
  wait(250ms)
  expect (tab.value("Size of B").to_int() else 0) > 280 and tally(tab) == "1 repeat, Paused"
  press(tab, "Undo")
  expect_untouched(tab, marbling)
}
