import test_tabs { BrowserTab, becomes_true, css, wait }
import ../grid { Place }
import ../helpers/pages {
  letters, make_sample, marbling_shown, open_plain, pause_at_end_of, press, size_of, tally,
}
import ../helpers/worlds { remove, sample_world }
import ../world { World }

with test_tabs

test "turntables are adjusted, reordered and removed, and each change can be undone" {
  set_time_limit(10m)
  tab = open_plain()
  expect tab.texts(css(".sliders .number")) == ["75°", "100%", "105°", "43%", "105°", "43%"]
  tab.type("Twist of B", "200")
  tab.press("enter")
  tab.type("Size of C", "223")
  press(tab, "Remove A")
  expect tab.texts(css(".sliders .number")) == ["200°", "43%", "105°", "50%"]
  expect tally(tab) == "1 repeat, Stirring" and tab.value("Gallery") == ""

  tab.press_in("Move Turntable B", "space")
  tab.press("down")
  tab.press("space")
  expect tab.texts(css(".turntables .letter")) == ["C", "B"]

  for _ in 0..4 { tab.click("Undo") }
  expect tab.is_disabled("Undo") and tab.value("Gallery") == "0"
  tab.click("Redo")
  expect tab.texts(css(".sliders .number"))[2] == "200°"

  tab.click("Reverse B")
  expect tab.attribute("Reverse B", "data-tip") == "Counterclockwise"
}

// How many of 40 points along the bottom of B's ring have its pale blue.
fn darts_on_ring_b(tab: BrowserTab) -> Int {
  List.filled_by(40, k => F64(k - 20) * 0.01).count(angle => {
    pages.difference(
      pages.color_at(tab, angle.sin() * 190.0, angle.cos() * 190.0 - 250.0),
      0xffe39f,
    ) < 400
  })
}

test "a turntable's ring lights up under the pointer, and the rings can be hidden" {
  set_time_limit(10m)
  tab = pages.open_with_gpu()
  tab.click("Ember")
  tab.click("Pause")
  tab.hover("Twist of B")
  pages.look(tab)
  expect darts_on_ring_b(tab) >= 10

  tab.click("Show the turntables")
  pages.look(tab)
  expect darts_on_ring_b(tab) == 0
}

fn islands_listed(tab: BrowserTab) -> List<Text> { tab.texts(css(".island strong, .island small")) }

// Stirs until this turntable is twisting.
fn stir_until(tab: BrowserTab, letter: Str) {
  press(tab, "Stir")
  expect becomes_true(10s, () => tab.texts(css(".hub.twisting")).has(letter))
}

test "removing a Break's turntable keeps the ink and the islands, and reversing one only the ink" {
  set_time_limit(10m)
  tab = pages.open_with_gpu()
  make_sample(tab)
  listed = islands_listed(tab)
  press(tab, "Remove D")
  wait(2s)
  expect tally(tab) == "6 repeats, Paused" and letters(tab) == "ABC" and pages.shows_ink(tab)
  expect tab.is_visible("10 islands") and islands_listed(tab) == listed
  expect tab.texts(css(".fate-kept strong, .fate-doomed strong")) == ["Skerry", "Holm"]
  expect size_of(tab, "Skerry") == "14,200 cells" and size_of(tab, "Holm") == "81 cells"

  press(tab, "Reverse B")
  expect tally(tab) == "1 repeat, Paused" and tab.is_visible("No islands")

  // The inked cells have gone back to the pour, and been stirred for one repeat from there.
  var world = sample_world()
  remove(edit world, :d)
  var reversed = copy world.run.routine
  reversed[1].stir = reversed[1].stir.opposite()
  world.compose(reversed)
  expect not pages.shows_ink(tab)
  (right, down) = pages.offset_of(middle_of_ink(world))
  expect pages.is_ink(pages.color_at(tab, right, down))
}

fn middle_of_ink(world: World) -> Place {
  homes = Set.of(world.marbling().ink.homes)
  inked =
    grid.disc(grid.middle, grid.tray_radius).filter(place => homes.has(world.run.tray.cells[place]))
  inked.min_by(place => inked.sum(other => grid.squared_distance(place, other)))
    else panic("there's no ink")
}

test "a removal outlasts a reload and the album, and the paint can still be unstirred" {
  set_time_limit(10m)
  tab = open_plain()
  make_sample(tab)
  wait(4s)
  press(tab, "Remove D")
  left = marbling_shown(tab)
  wait(4s)
  pages.reload(tab)
  expect marbling_shown(tab) == left and pages.toasts_in(tab) == ""

  press(tab, "Add to album")
  press(tab, "Stir")
  pause_at_end_of(tab, 9)
  expect size_of(tab, "Key") == "1,800 cells"
  press(tab, "Album")
  tab.click(css("#entry-0"))
  expect becomes_true(5s, () => marbling_shown(tab) == left)
  press(tab, "Unstir")
  expect becomes_true(30s, () => tally(tab) == "0 repeats, Paused" and tab.is_disabled("Unstir"))
}

test "a turntable that's removed as it twists finishes, and the stirring goes on" {
  set_time_limit(10m)
  tab = pages.open_at_repeat_4()
  tab.click("Slow")
  stir_until(tab, "A")
  press(tab, "Remove A")
  expect tally(tab) == "4 repeats, Stirring" and tab.count(css(".twisting")) == 0
  pause_at_end_of(tab, 5)
  expect size_of(tab, "Skerry") == "14,300 cells" and size_of(tab, "Holm") == "7,000 cells"
}

test "removing the only turntable that hasn't had its turn ends the repeat" {
  set_time_limit(10m)
  tab = open_plain()
  make_sample(tab)
  stir_until(tab, "C")
  tab.click("Pause")
  wait(2s)
  expect tally(tab) == "6 repeats, Paused"
  press(tab, "Remove D")
  expect tally(tab) == "7 repeats, Paused" and tab.is_visible("8 islands")
  expect size_of(tab, "Skerry") == "13,800 cells"
}

test "with every turntable removed, Stir moves nothing, and each removal is one step to undo" {
  set_time_limit(10m)
  tab = pages.open_at_repeat_4()
  (whole, listed) = (marbling_shown(tab), islands_listed(tab))
  for letter in ["C", "B", "A"] { tab.click("Remove {letter}") }
  press(tab, "Stir")
  wait(10s)
  expect tally(tab) == "4 repeats, Stirring" and letters(tab) == ""
  expect tab.is_visible("11 islands") and islands_listed(tab) == listed

  for restored in ["A", "AB", "ABC"] {
    press(tab, "Undo")
    expect letters(tab) == restored and tally(tab) == "4 repeats, Paused"
  }

  expect marbling_shown(tab) == whole and tab.is_disabled("Undo")
  expect size_of(tab, "Skerry") == "14,600 cells"
  press(tab, "Start with no turntables")
  expect tally(tab) == "0 repeats, Paused" and tab.is_visible("No islands")
}
