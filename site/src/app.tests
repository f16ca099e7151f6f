import test_tabs { BrowserTab, becomes_true, css, open_tab, role, wait }
import ./helpers/pages {
  color_at, is_white, look, open_plain, open_with_gpu, pause_after, press, shows_outline,
  expect_paint_of, tally,
}
import ./helpers/pointers
import ./framing
import ./grid
import ./helpers/pieces { archipelago }
import ./helpers/stirring { play_to, world_at, world_of }
import ./islands { Island }
import ./picture/lamp
import ./picture/ornaments
import ./pours { Pour }
import ./shelf { Cast, Ornament }
import ./twists
import ./world { World }

with test_tabs

test "the tray shows the poured paint, in a brass rim on a dark bench" {
  set_time_limit(10m)
  tab = open_with_gpu()
  look(tab)
  expect_paint_of(tab, world_at(archipelago, :stirs(0)))

  (rim, bench) = (color_at(tab, 8.0, -456.0), color_at(tab, 0.0, 485.0))
  expect rim.r > 120 and rim.r > rim.g > rim.b + 30
  expect max(bench.r, max(bench.g, bench.b)) < 70
}

test "halfway through a stir, the paint is drawn halfway round" {
  set_time_limit(10m)
  tab = open_with_gpu()
  tab.click("Show the turntables")
  while tab.count(css(".twisting")) == 0 { wait(250ms) }
  expect tab.texts(css(".twisting")) == ["A"]
  wait(500ms)
  look(tab)

  var world = world_of(archipelago)
  play_to(edit world, :stirs(1))
  for _ in 0..3 { world.step(0.25) }
  expect 0.4 < world.twist().done < 0.6
  expect_paint_of(tab, world)
}

test "stirred paint is drawn with its islands outlined, and fresh paint replaces it" {
  set_time_limit(10m)
  tab = open_with_gpu()
  pause_after(tab, 3)
  look(tab)
  world = world_at(archipelago, :stirs(10))
  expect_paint_of(tab, world)
  expect world.run.islands.size >= 8
  for island in world.run.islands { expect shows_outline(tab, island, is_white) }

  tab.click("Pour afresh")
  tab.click("Ribbons")
  tab.click("Ember")
  look(tab)
  expect_paint_of(tab, World(world.run.routine, Pour {
    pattern: :ribbons,
    palette: :ember,
    seed: 3,
  }))
}

test "the repeats are counted up while stirring, and down while unstirring" {
  set_time_limit(10m)
  tab = open_plain()
  expect tally(tab) == "0 repeats, Stirring" and tab.is_disabled("Unstir")
  pause_after(tab, 2)
  wait(5s)
  expect tally(tab) == "2 repeats, Paused"

  tab.click("Unstir")
  expect becomes_true(5s, () => tally(tab) == "1 repeat, Unstirring")
  expect becomes_true(5s, () => tally(tab) == "0 repeats, Paused")
}

test "left alone, the page goes on to the gallery's next piece" {
  set_time_limit(10m)
  tab = open_plain()
  tab.click("Brisk")
  expect becomes_true(2m, () => tab.value("Gallery") == "1")
  expect tab.attribute("Ember", "aria-pressed") == "true"
}

// Left alone, Archipelago would begin to unstir one repeat after this.
fn open_before_ebb() -> BrowserTab {
  tab = open_plain()
  tab.click("Brisk")
  expect becomes_true(2m, () => tally(tab) == "13 repeats, Stirring")
  tab
}

test "someone who has just kept an island hasn't left the page alone" {
  set_time_limit(10m)
  tab = open_before_ebb()
  press(tab, "Keep Holm")
  expect becomes_true(10s, () => tally(tab) == "15 repeats, Stirring")
}

test "turning off 'Unstir when left alone' stops an unstirring that has begun by itself" {
  set_time_limit(10m)
  tab = open_before_ebb()
  expect becomes_true(10s, () => tally(tab) == "13 repeats, Unstirring")
  press(tab, "Unstir when left alone")
  expect becomes_true(10s, () => tally(tab) == "15 repeats, Stirring")
}

test "turntables are adjusted, reordered and removed, and each change can be undone" {
  set_time_limit(10m)
  tab = open_plain()
  expect tab.texts(css(".sliders .number")) == ["75°", "100%", "105°", "43%", "105°", "43%"]
  tab.type("Twist of B", "200")
  tab.press("enter")
  tab.type("Size of C", "223")
  press(tab, "Remove A")
  expect tab.texts(css(".sliders .number")) == ["200°", "43%", "105°", "50%"]
  expect tally(tab) == "1 repeat, Stirring" and tab.value("Gallery") == ""

  tab.press_in("Move Turntable B", "space")
  tab.press("down")
  tab.press("space")
  expect tab.texts(css(".turntables .letter")) == ["C", "B"]

  for _ in 0..4 { tab.click("Undo") }
  expect tab.is_disabled("Undo") and tab.value("Gallery") == "0"
  tab.click("Redo")
  expect tab.texts(css(".sliders .number"))[2] == "200°"

  tab.click("Reverse B")
  expect tab.attribute("Reverse B", "data-tip") == "Counterclockwise"
}

// How many of 40 points along the bottom of B's ring have its pale blue.
fn darts_on_ring_b(tab: BrowserTab) -> Int {
  List.filled_by(40, k => F64(k - 20) * 0.01).count(angle => {
    pages.difference(color_at(tab, angle.sin() * 190.0, angle.cos() * 190.0 - 250.0), 0xffe39f)
      < 400
  })
}

test "a turntable's ring lights up under the pointer, and the rings can be hidden" {
  set_time_limit(10m)
  tab = open_with_gpu()
  tab.click("Ember")
  tab.click("Pause")
  tab.hover("Twist of B")
  look(tab)
  expect darts_on_ring_b(tab) >= 10

  tab.click("Show the turntables")
  look(tab)
  expect darts_on_ring_b(tab) == 0
}

// Where a turntable's hub is, in cells from the middle of the tray, to the nearest five.
fn hub_of(tab: BrowserTab, letter: Str) -> (F64, F64) {
  (hub, stage) = (tab.bounding_box(css(".hub", text: letter)), tab.bounding_box(pages.canvas))
  right = hub.x + hub.width / 2.0 - stage.x - stage.width / 2.0
  down = hub.y + hub.height / 2.0 - stage.y - stage.height / 2.0
  ((right * 1.5 / 5.0).round() * 5.0, (down * 1.5 / 5.0).round() * 5.0)
}

test "a turntable is moved by its hub or the arrow keys, and resized by its knob" {
  set_time_limit(10m)
  tab = open_plain()
  pointers.stroke(tab, (0.0, -250.0), (150.0, -120.0), hold: 0s)
  expect hub_of(tab, "B") == (150.0, -120.0) and tally(tab) == "1 repeat, Stirring"

  tab.press_in(css(".hub", text: "C"), "up")
  expect hub_of(tab, "C") == (0.0, 240.0)

  // B's knob is 1.9 radians round its edge.
  pointers.stroke(tab, (89.0, 60.0), (150.0, -20.0), hold: 0s)
  expect 99 <= (tab.value("Size of B").to_int() else 0) <= 101

  for _ in 0..3 { tab.click("Undo") }
  expect hub_of(tab, "B") == (0.0, -250.0) and tab.is_disabled("Undo")
}

test "a turntable that's drawn on the tray joins the routine, until it has eight" {
  set_time_limit(10m)
  tab = open_plain()
  pause_after(tab, 2)
  tab.click("Add a turntable")
  pointers.stroke(tab, (-210.0, 0.0), (-210.0, 150.0), hold: 0s)
  expect hub_of(tab, "D") == (-210.0, 0.0) and tab.value("Size of D") == "150"
  expect tally(tab) == "2 repeats, Stirring"

  for _ in 0..4 {
    tab.click("Add a turntable")
    tab.click("Put it anywhere")
  }

  expect tab.count(css(".hub")) == 8 and tab.is_disabled("Add a turntable")
}

test "ink is drawn where the pointer drags it" {
  set_time_limit(10m)
  tab = open_with_gpu()
  tab.click("Pause")
  look(tab)
  pointers.stroke(tab, (-300.0, 30.0), (-100.0, 90.0), hold: 0s)
  look(tab)
  expect pages.difference(color_at(tab, -200.0, 60.0), 0x2f38f2) < 900
  expect pages.difference(color_at(tab, -200.0, 0.0), 0x2f38f2) > 9000
}

test "the islands are listed with their sizes" {
  set_time_limit(10m)
  tab = open_plain()
  expect tab.is_visible("No islands")
  pause_after(tab, 3)
  world = world_at(archipelago, :stirs(10))
  expect tab.is_visible("{world.run.islands.size} islands")
  expect tab.texts(css(".islands strong"))[..3] == ["Skerry", "Holm", "Eyot"]

  shore = world.run.islands[pieces.holm].shore
  inside = grid.disc(shore.center, 100).count(place => shore.encloses(place))
  listed =
    tab.texts(css(".islands small"))[1].replace(",", "").replace(" cells", "").to_int() else 0
  expect (listed - inside).abs() < 100
}

// How many of 24 points just inside an island's shore are on its white line.
fn weight_of_outline(tab: BrowserTab, island: Island) -> Int {
  look(tab)
  heart = pages.offset_of(island.shore.center)
  List.filled_by(12, k => F64(k) * 0.75).sum(inset => {
    (right, down) = (island.shore.squared_radii[32], island.shore.squared_radii[48])
    [(F64(right).sqrt() - inset, 0.0), (0.0, F64(down).sqrt() - inset)].count(
      arm => is_white(color_at(tab, heart.0 + arm.0, heart.1 + arm.1))
    )
  })
}

test "the keyboard picks out a listed island on the tray, as the pointer does" {
  set_time_limit(10m)
  tab = open_with_gpu()
  pause_after(tab, 3)
  holm = world_at(archipelago, :stirs(10)).run.islands[pieces.holm]
  plain = weight_of_outline(tab, holm)
  tab.hover("Keep Holm")
  pointed = weight_of_outline(tab, holm)
  expect pointed > plain

  tab.hover("Brisk")
  tab.focus("Keep Holm")
  expect weight_of_outline(tab, holm) == pointed

  tab.focus("Brisk")
  expect weight_of_outline(tab, holm) == plain
}

test "the keyboard can read an ornament's caption" {
  set_time_limit(10m)
  tab = open_plain()
  pause_after(tab, 3)
  press(tab, "Keep Holm")
  tab.press_in(css(".hub", text: "C"), "tab")
  wait(1s)
  expect tab.texts(role(:tooltip)) == ["Holm, kept after 3 repeats"]
}

test "everything that has a tooltip can take the focus" {
  set_time_limit(10m)
  tab = open_plain()
  pause_after(tab, 3)
  press(tab, "Keep Holm")
  expect tab.count(css("[data-tip]")) > 10
  expect tab.count(css("[data-tip]:not(button):not([tabindex='0'])")) == 0
}

test "an island that's touched holds the stirring still, and can be broken up" {
  set_time_limit(10m)
  tab = open_with_gpu()
  pause_after(tab, 3)
  holm = world_at(archipelago, :stirs(10)).run.islands[pieces.holm]
  pointers.touch(tab, holm.shore.center)
  expect tally(tab) == "3 repeats, Holding still"
    and tab.texts(css("#island-card strong")) == ["Holm"]

  tab.click(css("#island-card [aria-label='Break Holm']"))
  wait(250ms)
  expect tab.texts(css(".turntables .letter")) == ["A", "B", "C", "D"]
  expect tally(tab) == "3 repeats, Stirring" and tab.count(css("#island-card")) == 0

  tab.click("Pause")
  wait(1s)
  look(tab)
  expect shows_outline(
    tab,
    world_at(archipelago, :stirs(11)).run.islands[pieces.holm],
    pages.is_red,
  )

  tab.click("Stir")
  expect becomes_true(10s, () => not tab.is_visible("Holm"))
}

test "an island that's tapped with a finger can be kept" {
  set_time_limit(10m)
  tab = open_plain(has_touch_screen: true)
  pause_after(tab, 3)
  pointers.touch(
    tab,
    world_at(archipelago, :stirs(10)).run.islands[pieces.holm].shore.center,
    by_finger: true,
  )
  expect tab.texts(css("#island-card strong")) == ["Holm"]

  tab.tap(css("#island-card [aria-label='Keep Holm']"))
  wait(250ms)
  expect tab.is_visible(role(:img, "Holm, kept after 3 repeats"))
}

// What the page says after each kind of stroke on the tray.
fn after_each_stroke(holm: (F64, F64), by_finger: Bool) -> List<Text> {
  tab = open_plain(has_touch_screen: by_finger)
  pause_after(tab, 3)
  sea = (-390.0, 0.0)
  var seen = List<Text>()
  for (from, to) in [
    (holm, holm),                      // Chooses an island.
    (sea, sea),                        // Lets it go.
    (sea, holm),                       // Drips ink across it.
    ((0.0, -250.0), (150.0, -120.0)),  // Moves B.
    ((89.0, 60.0), (150.0, -20.0)),    // Resizes it.
  ] {
    pointers.stroke(tab, from, to, by_finger: by_finger)
    seen.push("{tally(tab)}, {tab.texts(css("#island-card strong, .sliders .number")).join(" ")}")
  }

  tab.click("Add a turntable")
  pointers.stroke(tab, (-210.0, 0.0), (-210.0, 150.0), by_finger: by_finger)
  seen.push(tab.texts(css(".sliders .number")).join(" "))
  tab.close()
  seen
}

test "a finger does on the tray whatever a mouse does" {
  set_time_limit(10m)
  holm = pages.offset_of(world_at(archipelago, :stirs(10)).run.islands[pieces.holm].shore.center)
  by_mouse = after_each_stroke(holm, false)
  expect Set.of(by_mouse).size == 5 and after_each_stroke(holm, true) == by_mouse
}

test "a kept island is gilded, and its cast outlasts both the paint and the GPU" {
  set_time_limit(10m)
  tab = open_with_gpu()
  pause_after(tab, 3)
  world = world_at(archipelago, :stirs(10))
  press(tab, "Keep Skerry")
  press(tab, "Keep Holm")
  expect tab.is_disabled("Keep Holm") and tab.is_visible(role(:img, "Holm, kept after 3 repeats"))
  wait(2s)
  look(tab)
  expect shows_outline(tab, world.run.islands[pieces.holm], pages.is_gold)

  tab.click("Ember")
  tab.lose_gpu(missing_for: 1s)
  wait(5s)
  look(tab)

  // The second stand is at the bottom right, and the third is empty.
  holm = grid.disc(world.run.islands[pieces.holm].shore.center, 20)
    .map(place => pages.color_of(world, place))
  seen = color_at(tab, 436.0, 337.0)
  expect holm.any(paint => pages.shows_paint(seen, paint, :lagoon))
  expect seen.b > 140 and color_at(tab, -327.0, 426.0).b < 70
  expect_cast_of(tab, world, 0, least_colors: 3)
  expect_cast_of(tab, world, 1)
}

// Checks up to six points of each color on the stand that has the same number as this island. They
// are on level paint, and away from the setting and from the glint on the side that faces the lamp.
fn expect_cast_of(tab: BrowserTab, world: World, stand: Int, least_colors: Int = 1) {
  island = world.run.islands[stand]
  heart = twists.point_of(island.shore.center)
  ornament = Ornament { cast: Cast.of(island, 3, world.run.tray, world.paint) }
  clear = grid.lattice(island.shore.center, 99, 3).filter(
    place => pages.is_level(world, place)
      and grid.disc(place, 12).all(near => island.shore.encloses(near))
      and (twists.point_of(place) - heart).normalize_or_zero().dot(lamp.toward) < 0.7
  )
  colors = Set.of(clear.map(place => pages.color_of(world, place)))
  expect colors.size >= least_colors
  for color in colors {
    places = clear.filter(place => pages.color_of(world, place) == color)
    for k in 0..min(places.size, 6) {
      place = places[k * places.size / min(places.size, 6)]
      at = ornaments.point_on_stand(ornament, stand, place) - framing.middle
      expect pages.shows_paint(color_at(tab, F64(at.x), F64(at.y)), color, :lagoon)
    }
  }
}

test "a Break that would cost a kept island asks first" {
  set_time_limit(10m)
  tab = open_plain()
  tab.type("Gallery", "Two spoons")
  pause_after(tab, 4)
  press(tab, "Keep Holm")
  press(tab, "Break Skerry")
  expect tab.is_visible("Breaking Skerry would also cost you Holm. Your ornaments would stay.")
  press(tab, "Leave it")
  expect tab.count(css("#island-card")) == 0 and tab.count(css(".turntable")) == 2

  press(tab, "Break Skerry")
  press(tab, "Break anyway")
  expect tab.count(css("#island-card")) == 0 and tab.count(css(".turntable")) == 3
  expect becomes_true(20s, () => not tab.is_visible("Skerry"))
  expect tab.is_visible(role(:img, "Holm, kept after 4 repeats"))
}

test "two Breaks in a row both go into the paint as it is" {
  set_time_limit(10m)
  tab = open_plain()
  pause_after(tab, 3)
  tab.click("Break Holm")
  tab.click("Break Skerry")
  wait(250ms)
  expect tab.count(css(".turntable")) == 5 and tally(tab) == "3 repeats, Stirring"
}

test "a double click on Redo brings back the marbling from two steps on" {
  set_time_limit(10m)
  tab = open_plain()
  for _ in 0..2 {
    tab.click("Add a turntable")
    tab.click("Put it anywhere")
  }

  pause_after(tab, 2)
  for _ in 0..2 { tab.click("Undo") }
  tab.click("Stir")
  pause_after(tab, 3)
  tab.double_click("Redo")
  wait(250ms)
  expect tab.count(css(".turntable")) == 5 and tally(tab) == "2 repeats, Paused"
}

test "a routine can be invented, or begun from nothing" {
  set_time_limit(10m)
  tab = open_plain()
  press(tab, "Invent a routine")
  expect tab.value("Gallery") == "" and tab.count(css(".turntable")) >= 2

  press(tab, "Start with no turntables")
  wait(5s)
  expect tab.count(css(".turntable")) == 0 and tally(tab) == "0 repeats, Stirring"

  tab.click("Put it anywhere")
  expect becomes_true(20s, () => tab.is_visible("1 island"))
}

// Archipelago's large turntable, alone.
fn open_with_one_turntable(degrees: Str) -> BrowserTab {
  tab = open_plain()
  press(tab, "Remove B")
  press(tab, "Remove C")
  tab.type("Twist of A", degrees)
  pause_after(tab, 4)
  tab
}

test "a routine that hardly stirs the paint gets no islands, and the page says why" {
  set_time_limit(10m)
  tab = open_with_one_turntable("30")
  advice = "These twists hardly stir the paint. Islands need more than 30° in one place."
  expect tab.is_visible("No islands") and tab.is_visible(advice)

  tab.type("Twist of A", "35")
  tab.click("Stir")
  expect not tab.is_visible(advice) and becomes_true(20s, () => tab.is_visible("1 island"))
}

fn has_given_up(tab: BrowserTab) -> Bool {
  tab.has_text(css(".watching .advice"), "Gentler twists")
}

test "the page doesn't give up on islands before it has looked at an added turntable's" {
  set_time_limit(10m)
  tab = open_with_one_turntable("30")
  expect tally(tab) == "5 repeats, Paused"

  tab.click("Add a turntable")
  press(tab, "Put it anywhere")
  expect tab.is_visible("No islands") and not has_given_up(tab)
  expect tab.is_visible("Islands will be looked for at the end of repeat 8.")
  expect becomes_true(10s, () => tab.is_visible("2 islands"))
}

test "a routine that leaves no islands is given up on, once they've been looked for" {
  set_time_limit(10m)
  tab = open_plain()
  tab.type("Gallery", "Two spoons")
  for letter in ["A", "B"] { tab.type("Twist of {letter}", "360") }
  press(tab, "Reverse B")
  expect tab.is_visible("Islands will be looked for at the end of repeat 3.")

  pause_after(tab, 3)
  expect tab.is_visible("No islands") and has_given_up(tab)
}

test "the keys pause, cancel and open the help" {
  set_time_limit(10m)
  tab = open_plain()
  tab.press("s")
  wait(250ms)
  expect tally(tab) == "0 repeats, Paused"

  tab.press("a")
  expect tab.is_visible("Put it anywhere")
  tab.press("escape")
  expect not tab.is_visible("Put it anywhere")

  tab.press("?")
  for words in [
    "Pour afresh",
    "removing a turntable carries on",
    "whole marblings",
    "Add to album",
    "A reload brings back",
  ] {
    expect tab.has_text(role(:dialog), words)
  }
}

test "holding the key that invents a routine invents just one" {
  set_time_limit(10m)
  tab = open_plain()
  tab.key_down("i")
  for _ in 0..3 { tab.key_repeat("i") }
  tab.key_up("i")
  press(tab, "Undo")
  expect tab.value("Gallery") == "0"
}

test "a held shortcut acts once" {
  set_time_limit(10m)
  key = each("s", "u", "a", "i", "t")
  tab = open_plain()
  tab.click("Slow")
  wait(1.5s)
  untouched = tab.screen()
  tab.key_down(key)
  wait(250ms)
  pressed = tab.screen()
  tab.key_repeat(key)
  wait(250ms)
  expect pressed != untouched and tab.screen() == pressed
}

test "a held undo goes on undoing" {
  set_time_limit(10m)
  tab = open_plain()
  for letter in ["A", "B"] { tab.click("Reverse {letter}") }
  tab.key_down("control")
  tab.key_down("z")
  tab.key_repeat("z")
  expect tab.value("Gallery") == "0"
}

test "a picture of the tray can be saved" {
  set_time_limit(10m)
  tab = open_with_gpu()
  tab.set_gpu_drawing(true)
  wait(250ms)
  tab.click("Save a picture")
  expect becomes_true(5s, () => not tab.downloads().is_empty())

  // A blank picture would be tiny.
  picture = tab.downloads()[0]
  expect picture.name == "marbling.png"
    and picture.body[1..4] == "PNG".bytes
    and picture.body.size > 100_000
}

test "a browser with no GPU is told so" {
  tab = open_tab("/")
  expect tab.is_visible("This page needs WebGPU.")
}
