import random
import test_tabs { BrowserTab, css, wait }
import ../helpers/pages { marbling_shown, open_plain, pause_at_end_of, press, tally }
import ../helpers/pointers { press_along, slide }

with test_tabs

// Archipelago at the end of repeat 4, on a phone that's scrolled down to the routine.
fn open_phone() -> BrowserTab {
  tab = open_plain(has_touch_screen: true)
  pause_at_end_of(tab, 4)
  tab.resize(390, 844)
  scroll_to(tab, "Twist of B")
  tab
}

// Brings a control to the middle of the room below the tray.
fn scroll_to(tab: BrowserTab, control: Str) {
  tab.scroll_by(pages.canvas, 0.0, tab.bounding_box(control).y - 620.0)
  wait(250ms)
}

// How far along a slider the middle of its thumb is, in pixels.
fn thumb_of(tab: BrowserTab, slider: Str) -> F64 {
  [low, high, value] = [
    tab.attribute(slider, "min") else "",
    tab.attribute(slider, "max") else "",
    tab.value(slider),
  ].filter_map(text => text.to_float()) else panic("that isn't a slider")
  8.0 + (tab.bounding_box(slider).width - 16.0) * (value - low) / (high - low)
}

fn expect_untouched(tab: BrowserTab, marbling: [Text]) {
  wait(250ms)
  expect marbling_shown(tab) == marbling and tab.is_visible("11 islands")
  expect tally(tab) == "4 repeats, Paused" and tab.is_disabled("Undo")
}

test "a swipe up or down over a slider only scrolls, and a tap on its track is one step" {
  set_time_limit(10m)
  tab = open_phone()
  marbling = marbling_shown(tab)
  on_track = tab.bounding_box("Twist of B").width * 0.8
  for (slider, value) in [("Twist of B", "105"), ("Size of B", "195")] {
    for x in [on_track, thumb_of(tab, slider) + 5.0] {
      for down in [-120.0, 120.0] {
        top = tab.bounding_box(slider).y
        tab.finger_down(slider, x, 10.0)
        expect_untouched(tab, marbling)
        expect tab.value(slider) == value

        tab.finger_move(slider, x, 10.0 + down)
        tab.finger_up()
        expect_untouched(tab, marbling)
        expect tab.value(slider) == value and (tab.bounding_box(slider).y - top) / down > 0.5
      }
    }
  }

  slide(tab, "Twist of B", on_track, [], by_finger: true)
  expect tab.value("Twist of B") == "305"
  expect tally(tab) == "1 repeat, Paused" and tab.is_visible("No islands")
  press(tab, "Undo")
  expect_untouched(tab, marbling)
}

test "a slip of the mouse on a thumb changes nothing, and a drag of twenty pixels is one step" {
  set_time_limit(10m)
  tab = pages.open_at_repeat_4()
  marbling = marbling_shown(tab)
  x = thumb_of(tab, "Size of B") + 5.0
  for slip in [(0.0, 1.0), (4.0, 0.0)] {
    slide(tab, "Size of B", x, [slip])
    expect_untouched(tab, marbling)
  }

  slide(tab, "Size of B", x, [(10.0, 0.0), (20.0, 0.0)])
  expect (tab.value("Size of B").to_int() else 0) > 280 and tally(tab) == "1 repeat, Paused"
  press(tab, "Undo")
  expect_untouched(tab, marbling)
}

// A row's grip is left out, since a finger that starts there is meant to drag the row.
test "a scroll changes nothing, whichever control it starts on and however the finger wobbles" {
  set_time_limit(10m)
  tab = open_phone()
  for button in ["Reverse B", "Undo"] { press(tab, button) }
  untouched = tab.screen()
  var rng = random.new(1)
  sliders = all_sliders(tab)
  for control in sliders + sliders + [
    "Gallery", "Invent a routine", "Start with no turntables", "Redo", "Reverse A", "Remove B",
    "Add a turntable", "Pour afresh", "Ribbons", "Ember", "Stir", "Unstir", "Break Skerry",
    "Show the turntables",
  ] {
    scroll_to(tab, control)
    box = tab.bounding_box(control)
    (x, y) = (box.width * (0.1 + rng.float() * 0.8), box.height / 2.0)

    // A control that's off the middle is at an end of the page, which only scrolls one way.
    down = if box.y + rng.float() * 20.0 > 630.0 { 100.0 } else { -100.0 }
    wobble = (x + rng.float() * 18.0 - 9.0, y)
    end = (x + rng.float() * 50.0 - 25.0, y + down)
    press_along(tab, control, (x, y), [wobble, end], by_finger: true)
    wait(250ms)
    expect tab.screen() == untouched and tab.bounding_box(control).y != box.y
  }
}

fn all_sliders(tab: BrowserTab) -> List<Text> {
  names = tab.texts(css(".hub")).flat_map(letter => ["Twist of {letter}", "Size of {letter}"])
  expect names.size == tab.count(css("input[type=range]"))
  names
}

// Expects that the thumb is here, to the nearest step, and that one Undo takes that back.
fn expect_step_to(tab: BrowserTab, slider: Str, x: F64, untouched: Str) {
  expect (thumb_of(tab, slider) - x).abs() < 1.2 and tab.screen() != untouched
  press(tab, "Undo")
  expect tab.screen() == untouched
}

test "any thumb forgives five pixels and follows a longer drag, and any track takes a press" {
  set_time_limit(10m)
  by_finger = each(false, true)
  tab = open_plain(has_touch_screen: by_finger)
  for button in ["Pause", "Reverse B", "Undo"] { press(tab, button) }
  untouched = tab.screen()
  var rng = random.new(2)
  for slider in all_sliders(tab) {
    (thumb, width) = (thumb_of(tab, slider), tab.bounding_box(slider).width)
    x = thumb + rng.float() * 12.0 - 6.0
    slip = List.filled_by(3, _ => {
      angle = rng.float() * 6.3
      (angle.cos() * 4.9, angle.sin() * 4.9)
    })

    for path in [slip[..0], slip[..]] {
      slide(tab, slider, x, path, by_finger: by_finger)
      expect tab.screen() == untouched
    }

    inward = if thumb < width / 2.0 { 1.0 } else { -1.0 }
    for pixels in [6.0, 16.0 + rng.float() * 20.0] {
      slide(tab, slider, x, [(inward * pixels, 0.0)], by_finger: by_finger)
      expect_step_to(tab, slider, thumb + inward * pixels, untouched)
    }

    on_track = thumb + inward * (10.0 + rng.float() * 10.0)
    slide(tab, slider, on_track, [], by_finger: by_finger)
    expect_step_to(tab, slider, on_track, untouched)
    slide(tab, slider, on_track, [(inward * 17.0, 0.0)], by_finger: by_finger)
    expect_step_to(tab, slider, on_track + inward * 17.0, untouched)
  }
}

test "a slider follows a drag before it's let go, and then takes the arrow keys" {
  set_time_limit(10m)
  tab = open_phone()
  x = thumb_of(tab, "Twist of B")
  tab.finger_down("Twist of B", x, 10.0)
  tab.finger_move("Twist of B", x + 200.0, 40.0)
  expect tab.value("Twist of B") == "360"
  tab.finger_up()
  tab.press_in("Twist of B", "left")
  expect tab.value("Twist of B") == "355"

  slide(tab, "Size of B", 2.0, [])
  tab.press("right")
  expect tab.value("Size of B") == "61"
}

test "a scroll over a slider doesn't end the tour" {
  set_time_limit(10m)
  tab = open_plain(has_touch_screen: true)
  tab.resize(390, 844)
  scroll_to(tab, "Twist of B")
  slide(tab, "Twist of B", 120.0, [(0.0, -120.0)], by_finger: true)
  wait(5s)
  expect tab.stored_file("tray") is none
}

test "End and Home on a size are a step each, and the turntable moves inward only to fit" {
  set_time_limit(10m)
  tab = pages.open_at_repeat_4()
  for (key, size) in [("end", "100%"), ("home", "13%")] {
    tab.press_in("Size of B", key)
    wait(250ms)
    expect tab.texts(css(".sliders .number"))[3] == size
    expect tab.bounding_box(css(".hub", text: "B")) == tab.bounding_box(css(".hub", text: "A"))
  }

  expect pages.steps_undone(tab) == 2
  pages.expect_at_repeat_4(tab)
}
