// Tests of the page as a whole, and of its picture. Each control has its own in page/.
import test_tabs { BrowserTab, becomes_true, css, role, wait }
import ./helpers/pages {
  color_at, is_white, look, open_plain, open_with_gpu, pause_after, press, shows_outline,
  expect_paint_of,
}
import ./framing
import ./grid
import ./helpers/pieces { archipelago }
import ./helpers/stirring { play_to, world_at, world_of }
import ./picture/lamp
import ./picture/ornaments
import ./pours { Pour }
import ./shelf { Cast, Ornament }
import ./twists
import ./world { World }

with test_tabs

// It's tried by someone who pauses at once, and by someone who's slow to.
test "README.md's walk through a first visit goes as it says" {
  set_time_limit(10m)
  tab = open_plain()
  tab.set_frame_rate(30)
  wait(9s)
  expect tab.texts(css("option:checked")) == ["Archipelago"] and pages.letters(tab) == "ABC"
  expect tab.is_visible("No islands") and becomes_true(3s, () => tab.is_visible("11 islands"))
  tab.set_frame_rate(4)
  wait(each(0s, 20s))
  press(tab, "Pause")

  press(tab, "Keep Skerry")
  expect tab.texts(css(".fate-kept strong")) == ["Skerry"]
  expect pages.names_on_stands(tab) == ["Skerry"]

  press(tab, "Break Holm")
  expect tab.texts(css(".fate-doomed strong")) == ["Holm"] and pages.letters(tab) == "ABCD"
  expect pages.tally(tab).ends_with("Stirring")
  broken_at = pages.repeats_in(tab)
  expect becomes_true(30s, () => not tab.is_visible("Holm"))
  expect pages.repeats_in(tab) <= broken_at + 3

  press(tab, "Unstir")
  expect becomes_true(1m, () => pages.tally(tab) == "0 repeats, Paused")
  expect pages.names_on_stands(tab) == ["Skerry"] and tab.is_disabled("Unstir")
}

test "the tray shows the poured paint, in a brass rim on a dark bench" {
  set_time_limit(10m)
  tab = open_with_gpu()
  look(tab)
  expect_paint_of(tab, world_at(archipelago, :stirs(0)))

  (rim, bench) = (color_at(tab, 8.0, -456.0), color_at(tab, 0.0, 485.0))
  expect rim.r > 120 and rim.r > rim.g > rim.b + 30
  expect max(bench.r, max(bench.g, bench.b)) < 70
}

test "halfway through a stir, the paint is drawn halfway round" {
  set_time_limit(10m)
  tab = open_with_gpu()
  tab.click("Show the turntables")
  while tab.count(css(".twisting")) == 0 { wait(250ms) }
  expect tab.texts(css(".twisting")) == ["A"]
  wait(500ms)
  look(tab)

  var world = world_of(archipelago)
  play_to(edit world, :stirs(1))
  for _ in 0..3 { world.step(0.25) }
  expect 0.4 < world.twist().done < 0.6
  expect_paint_of(tab, world)
}

test "stirred paint is drawn with its islands outlined, and fresh paint replaces it" {
  set_time_limit(10m)
  tab = open_with_gpu()
  pause_after(tab, 3)
  look(tab)
  world = world_at(archipelago, :stirs(10))
  expect_paint_of(tab, world)
  expect world.run.islands.size >= 8
  for island in world.run.islands { expect shows_outline(tab, island, is_white) }

  tab.click("Pour afresh")
  tab.click("Ribbons")
  tab.click("Ember")
  look(tab)
  expect_paint_of(tab, World(world.run.routine, Pour {
    pattern: :ribbons,
    palette: :ember,
    seed: 3,
  }))
}

test "everything that has a tooltip can take the focus" {
  set_time_limit(10m)
  tab = open_plain()
  pause_after(tab, 3)
  press(tab, "Keep Holm")
  expect tab.count(css("[data-tip]")) > 10
  expect tab.count(css("[data-tip]:not(button):not([tabindex='0'])")) == 0
}

test "a kept island is gilded, and its cast outlasts both the paint and the GPU" {
  set_time_limit(10m)
  tab = open_with_gpu()
  pause_after(tab, 3)
  world = world_at(archipelago, :stirs(10))
  press(tab, "Keep Skerry")
  press(tab, "Keep Holm")
  expect tab.is_disabled("Keep Holm") and tab.is_visible(role(:img, "Holm, kept after 3 repeats"))
  wait(2s)
  look(tab)
  expect shows_outline(tab, world.run.islands[pieces.holm], pages.is_gold)

  tab.click("Ember")
  tab.lose_gpu(missing_for: 1s)
  wait(5s)
  look(tab)

  // The second stand is at the bottom right, and the third is empty.
  holm = grid.disc(world.run.islands[pieces.holm].shore.center, 20)
    .map(place => pages.color_of(world, place))
  seen = color_at(tab, 436.0, 337.0)
  expect holm.any(paint => pages.shows_paint(seen, paint, :lagoon))
  expect seen.b > 140 and color_at(tab, -327.0, 426.0).b < 70
  expect_cast_of(tab, world, 0, least_colors: 3)
  expect_cast_of(tab, world, 1)
}

// Checks up to six points of each color on the stand that has the same number as this island. They
// are on level paint, and away from the setting and from the glint on the side that faces the lamp.
fn expect_cast_of(tab: BrowserTab, world: World, stand: Int, least_colors: Int = 1) {
  island = world.run.islands[stand]
  heart = twists.point_of(island.shore.center)
  ornament = Ornament { cast: Cast.of(island, 3, world.run.tray, world.paint) }
  clear = grid.lattice(island.shore.center, 99, 3).filter(
    place => pages.is_level(world, place)
      and grid.disc(place, 12).all(near => island.shore.encloses(near))
      and (twists.point_of(place) - heart).normalize_or_zero().dot(lamp.toward) < 0.7
  )
  colors = Set.of(clear.map(place => pages.color_of(world, place)))
  expect colors.size >= least_colors
  for color in colors {
    places = clear.filter(place => pages.color_of(world, place) == color)
    for k in 0..min(places.size, 6) {
      place = places[k * places.size / min(places.size, 6)]
      at = ornaments.point_on_stand(ornament, stand, place) - framing.middle
      expect pages.shows_paint(color_at(tab, F64(at.x), F64(at.y)), color, :lagoon)
    }
  }
}

test "a picture of the tray can be saved" {
  set_time_limit(10m)
  tab = open_with_gpu()
  tab.set_gpu_drawing(true)
  wait(250ms)
  tab.click("Save a picture")
  expect becomes_true(5s, () => not tab.downloads().is_empty())

  // A blank picture would be tiny.
  picture = tab.downloads()[0]
  expect picture.name == "marbling.png"
    and picture.body[1..4] == "PNG".bytes
    and picture.body.size > 100_000
}
