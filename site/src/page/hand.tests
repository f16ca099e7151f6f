import test_tabs { BrowserTab, css, wait }
import ../helpers/pages { color_at, look, open_plain, open_with_gpu, pause_after, tally }
import ../helpers/pieces { archipelago }
import ../helpers/pointers
import ../helpers/stirring { world_at }

with test_tabs

// B's hub and knob, as `pointers.stroke` takes them.
const hub = (0.0, -250.0)
const knob = (-61.5, -70.5)

const cells_in_a_pixel = 1.5

// Where a turntable's hub is, in cells from the middle of the tray, to the nearest five.
fn hub_of(tab: BrowserTab, letter: Str) -> (F64, F64) {
  (box, stage) = (tab.bounding_box(css(".hub", text: letter)), tab.bounding_box(pages.canvas))
  right = box.x + box.width / 2.0 - stage.x - stage.width / 2.0
  down = box.y + box.height / 2.0 - stage.y - stage.height / 2.0
  ((right * cells_in_a_pixel / 5.0).round() * 5.0, (down * cells_in_a_pixel / 5.0).round() * 5.0)
}

test "a turntable is moved by its hub or the arrow keys, and resized by its knob" {
  set_time_limit(10m)
  tab = open_plain()
  pointers.stroke(tab, (0.0, -250.0), (150.0, -120.0), hold: 0s)
  expect hub_of(tab, "B") == (150.0, -120.0) and tally(tab) == "1 repeat, Stirring"

  tab.press_in(css(".hub", text: "C"), "up")
  expect hub_of(tab, "C") == (0.0, 240.0)

  // B's knob is 1.9 radians round its edge.
  pointers.stroke(tab, (89.0, 60.0), (150.0, -20.0), hold: 0s)
  expect 99 <= (tab.value("Size of B").to_int() else 0) <= 101

  for _ in 0..3 { tab.click("Undo") }
  expect hub_of(tab, "B") == (0.0, -250.0) and tab.is_disabled("Undo")
}

test "a turntable that's drawn on the tray joins the routine, until it has eight" {
  set_time_limit(10m)
  tab = open_plain()
  pause_after(tab, 2)
  tab.click("Add a turntable")
  pointers.stroke(tab, (-210.0, 0.0), (-210.0, 150.0), hold: 0s)
  expect hub_of(tab, "D") == (-210.0, 0.0) and tab.value("Size of D") == "150"
  expect tally(tab) == "2 repeats, Stirring"

  for _ in 0..4 {
    tab.click("Add a turntable")
    tab.click("Put it anywhere")
  }

  expect tab.count(css(".hub")) == 8 and tab.is_disabled("Add a turntable")
}

test "a turntable that shrinks at the rim grows back, and the whole drag is one step" {
  set_time_limit(10m)
  tab = pages.open_at_repeat_4()
  pointers.point_to(tab, hub.0, hub.1)
  tab.pointer_down()
  for (down, size) in [(-446.0, "13%"), (-150.0, "43%")] {
    pointers.point_to(tab, 0.0, down)
    wait(250ms)
    expect tab.texts(css(".sliders .number"))[3] == size
  }

  tab.pointer_up()
  wait(250ms)
  expect tab.texts(css("option:checked")) == ["Your own routine"]
  expect tally(tab) == "1 repeat, Paused" and tab.is_visible("No islands")
  pages.press(tab, "Undo")
  pages.expect_at_repeat_4(tab)
}

test "Escape gives up a turntable that's half drawn" {
  set_time_limit(10m)
  tab = pages.open_at_repeat_4()
  tab.press("a")
  pointers.point_to(tab, -210.0, 0.0)
  tab.pointer_down()
  pointers.point_to(tab, -210.0, 150.0)
  expect tab.is_visible("Put it anywhere")
  tab.press("escape")
  tab.pointer_up()
  wait(250ms)
  expect not tab.is_visible("Put it anywhere")
  pages.expect_at_repeat_4(tab)
}

test "ink is drawn where the pointer drags it" {
  set_time_limit(10m)
  tab = open_with_gpu()
  tab.click("Pause")
  look(tab)
  pointers.stroke(tab, (-300.0, 30.0), (-100.0, 90.0), hold: 0s)
  look(tab)
  expect pages.difference(color_at(tab, -200.0, 60.0), 0x2f38f2) < 900
  expect pages.difference(color_at(tab, -200.0, 0.0), 0x2f38f2) > 9000
}

// What the page says after each kind of stroke on the tray.
fn after_each_stroke(holm: (F64, F64), by_finger: Bool) -> List<Text> {
  tab = open_plain(has_touch_screen: by_finger)
  pause_after(tab, 3)
  sea = (-390.0, 0.0)
  var seen = List<Text>()
  for (from, to) in [
    (holm, holm),                      // Chooses an island.
    (sea, sea),                        // Lets it go.
    (sea, holm),                       // Drips ink across it.
    ((0.0, -250.0), (150.0, -120.0)),  // Moves B.
    ((89.0, 60.0), (150.0, -20.0)),    // Resizes it.
  ] {
    pointers.stroke(tab, from, to, by_finger: by_finger)
    seen.push("{tally(tab)}, {tab.texts(css("#island-card strong, .sliders .number")).join(" ")}")
  }

  tab.click("Add a turntable")
  pointers.stroke(tab, (-210.0, 0.0), (-210.0, 150.0), by_finger: by_finger)
  seen.push(tab.texts(css(".sliders .number")).join(" "))
  tab.close()
  seen
}

test "a finger does on the tray whatever a mouse does" {
  set_time_limit(10m)
  holm = pages.offset_of(world_at(archipelago, :stirs(10)).run.islands[pieces.holm].shore.center)
  by_mouse = after_each_stroke(holm, false)
  expect Set.of(by_mouse).size == 5 and after_each_stroke(holm, true) == by_mouse
}

fn beside(from: (F64, F64), pixels: F64, degrees: F64) -> (F64, F64) {
  (cells, angle) = (pixels * cells_in_a_pixel, degrees.to_radians())
  (from.0 + angle.cos() * cells, from.1 + angle.sin() * cells)
}

fn open_with_holm_kept(has_touch_screen: Bool) -> BrowserTab {
  tab = open_plain(has_touch_screen: has_touch_screen)
  pause_after(tab, 4)
  pages.press(tab, "Keep Holm")
  tab
}

test "a slip of four pixels on a hub or a knob costs nothing, and twenty move the turntable" {
  set_time_limit(10m)
  by_finger = each(false, true)
  tab = open_with_holm_kept(by_finger)
  for from in [hub, knob, beside(hub, 11.0, 90.0)] {
    pointers.stroke(tab, from, beside(from, 4.0, 90.0), by_finger: by_finger)
    expect tally(tab) == "4 repeats, Paused" and tab.is_visible("11 islands")
    expect tab.texts(css(".fate-kept strong")) == ["Holm"] and tab.is_disabled("Undo")
  }

  top = tab.bounding_box(css(".hub", text: "B")).y
  pointers.stroke(tab, hub, beside(hub, 20.0, 90.0), by_finger: by_finger)
  expect 19.0 < tab.bounding_box(css(".hub", text: "B")).y - top < 21.0
  expect tally(tab) == "1 repeat, Paused"
}

// All that the page says, and where the handles are.
fn state_of(tab: BrowserTab) -> (Text, List<test_tabs.BoundingBox>) {
  wait(250ms)
  (tab.screen(), tab.bounding_boxes(css(".hub, .knob")))
}

test "any handle drags only once the pointer has been over five pixels from where it went down" {
  set_time_limit(10m)
  tab = open_plain()
  pages.press(tab, "Pause")
  stage = tab.bounding_box(css(".stage"))
  for k, beyond in [(6.0, 0.0), (4.0, 4.0), (0.0, -6.0), (-5.0, 1.0), (-4.0, 4.0), (1.0, -5.0)] {
    untouched = state_of(tab)
    handle = untouched.1[k]
    (x, y) = ((handle.x - stage.x + 8.0).round(), (handle.y - stage.y + 18.0).round())
    tab.point_at(css(".stage"), x, y)
    tab.pointer_down()

    // It's the distance from the press that counts, and not how far the pointer has wandered.
    for (right, down) in [(1.0, 0.0), (5.0, 0.0), (-3.0, 4.0), (0.0, -5.0), (-4.0, -3.0)] {
      tab.point_at(css(".stage"), x + right, y + down)
      expect state_of(tab) == untouched
    }

    tab.point_at(css(".stage"), x + beyond.0, y + beyond.1)
    dragged = state_of(tab).1
    expect dragged != untouched.1

    tab.point_at(css(".stage"), x, y)
    expect state_of(tab).1 != dragged
    tab.pointer_up()
  }
}
