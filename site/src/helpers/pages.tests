// Helpers for the tests that open the page.
import shading
import test_tabs { BrowserTab, TestColor, becomes_true, css, open_blank_tab, wait }
import ../grid { Place }
import ../palettes { Palette }
import ../islands { Island }
import ../twists
import ../framing
import ../world { World }
import ./pointers

pub const canvas = css("canvas")

// Opens the page with few frames, since the GPU is drawn in software. It draws only in `look`.
pub fn open_with_gpu() -> BrowserTab {
  tab = open_blank_tab()
  tab.add_gpu()
  tab.resize(1276, 660)
  tab.set_frame_rate(4)
  tab.set_gpu_drawing(false)
  tab.visit("/")
  tab
}

// Opens the page with no GPU, for its controls alone. A touch screen is another device, with its
// own storage.
pub fn open_plain(has_touch_screen: Bool = false) -> BrowserTab {
  tab = open_blank_tab(browser: if has_touch_screen { "phone" } else { "tab" })
  if has_touch_screen { tab.add_touch_screen() }
  tab.resize(1276, 660)
  tab.set_frame_rate(4)
  tab.visit("/")
  wait(500ms)
  tab
}

// Clicks a control, and gives the world a frame to hear of it.
pub fn press(tab: BrowserTab, target: Str) {
  tab.click(target)
  wait(250ms)
}

// Undoes every step, and says how many there were.
pub fn steps_undone(tab: BrowserTab) -> Int {
  var steps = 0
  while tab.is_enabled("Undo") {
    press(tab, "Undo")
    steps += 1
  }

  steps
}

pub fn tally(tab: BrowserTab) -> Text { tab.texts(css(".tally > *")).join(", ") }

pub fn repeats_in(tab: BrowserTab) -> Int { tally(tab).cut(' ').0.to_int() else panic("no tally") }

// Pauses one stir after this many repeats.
pub fn pause_after(tab: BrowserTab, repeats: Int) {
  tab.click("Brisk")
  expect becomes_true(2m, () => tally(tab) == "{repeats} repeats, Stirring")
  tab.click("Pause")
  wait(1s)
}

// Pauses during the last stir of a repeat, and lets that finish.
pub fn pause_at_end_of(tab: BrowserTab, repeat: Int) {
  last = tab.texts(css(".hub")).last()
  tab.click("Brisk")
  expect becomes_true(
    2m,
    () => tally(tab).starts_with("{repeat - 1} ")
      and tab.texts(css(".hub.twisting")).last() == last,
  )
  tab.click("Pause")
  wait(2s)
  expect tally(tab) == "{repeat} repeats, Paused"
}

// A first visit, with Archipelago paused at the very end of repeat 4.
pub fn open_at_repeat_4() -> BrowserTab {
  tab = open_plain()
  pause_at_end_of(tab, 4)
  tab
}

// Expects that the tray is as `open_at_repeat_4` left it, with nothing to undo.
pub fn expect_at_repeat_4(tab: BrowserTab) {
  expect tally(tab) == "4 repeats, Paused" and tab.value("Gallery") == "0"
  expect tab.is_visible("11 islands") and size_of(tab, "Holm") == "8,200 cells"
  expect letters(tab) == "ABC" and tab.is_disabled("Undo")
}

// The routine's turntables, in order.
pub fn letters(tab: BrowserTab) -> Text { tab.texts(css(".turntable .letter")).join("") }

// Makes `worlds.sample_world` by the page's controls: Skerry kept and Holm broken at repeat 4, and
// a stroke of ink at repeat 6.
pub fn make_sample(tab: BrowserTab) {
  pause_at_end_of(tab, 4)
  press(tab, "Keep Skerry")
  press(tab, "Break Holm")
  pause_at_end_of(tab, 6)
  pointers.stroke(tab, (-420.0, 0.0), (-400.0, 40.0))
  expect tally(tab) == "6 repeats, Paused" and tab.is_visible("10 islands")
}

// Reloads the page, and waits for anything that's stored to come back.
pub fn reload(tab: BrowserTab) {
  tab.reload()
  wait(750ms)
}

// What the toasts say, without the buttons that dismiss them.
pub fn toasts_in(tab: BrowserTab) -> Text { tab.texts(css(".toast")).join(" ").replace(" ×", "") }

// Whether the sample's stroke is on the canvas.
pub fn shows_ink(tab: BrowserTab) -> Bool {
  look(tab)
  is_ink(color_at(tab, -410.0, 20.0))
}

// Whether a color on the screen is that of the first stroke of ink on Archipelago's paint.
pub fn is_ink(color: TestColor) -> Bool { color.r > 180 and color.g < 90 }

// All that the page says of the marbling that's on the tray.
pub fn marbling_shown(tab: BrowserTab) -> List<Text> {
  fates = tab.texts(css(".fate-kept strong")) + ["and"] + tab.texts(css(".fate-doomed strong"))
  paint = tab.name_of(css(".swatch[aria-pressed=true]"))
  [tally(tab), tab.value("Gallery"), paint, fates.join(" ")]
    + tab.texts(css(".sliders .number, .turntable .letter, .islands li"))
}

pub fn size_of(tab: BrowserTab, island: Str) -> Text {
  tab.texts(css(".islands li:has([aria-label='Keep {island}']) small")).join(" ")
}

// Lets the page draw one frame.
pub fn look(tab: BrowserTab) {
  tab.set_gpu_drawing(true)
  wait(250ms)
  tab.set_gpu_drawing(false)
}

// The canvas's pixel for a point that's so many cells right of the tray's middle, and below it.
pub fn pixel_at(tab: BrowserTab, right: F64, down: F64) -> (F64, F64) {
  box = tab.bounding_box(canvas)
  scale = min(box.width, box.height) / 990.0
  (box.width / 2.0 + right * scale, box.height / 2.0 + down * scale)
}

// A place as `pixel_at` takes it.
pub fn offset_of(place: Place) -> (F64, F64) {
  (F64(grid.column(place) - grid.side / 2), F64(grid.row(place) - grid.side / 2))
}

pub fn color_at(tab: BrowserTab, right: F64, down: F64) -> TestColor {
  (x, y) = pixel_at(tab, right, down)
  tab.color_at(canvas, x, y)
}

// How far a color on the screen is from a packed paint's, squared.
pub fn difference(color: TestColor, paint: u32) -> Int {
  (red, green, blue) = (Int(paint & 0xff), Int((paint >> 8) & 0xff), Int((paint >> 16) & 0xff))
  (color.r - red).pow(2) + (color.g - green).pow(2) + (color.b - blue).pow(2)
}

// Whether a color on the screen is this paint under the lamp. It has to be near the paint's own
// color, and nearer to that than to any other in the palette.
pub fn shows_paint(color: TestColor, paint: u32, palette: Palette) -> Bool {
  pigments = palette.colors.map(pigment => palettes.packed(pigment, 0.0))
  off_by = difference(color, paint)
  off_by < 70 * 70 and pigments.all(other => off_by <= difference(color, other))
}

// Checks 25 points across the tray. Each is on level paint of one color, and away from any island
// or turntable's ring, so that no edge, glint or line is in the way.
pub fn expect_paint_of(tab: BrowserTab, world: World) {
  clear = grid.lattice(grid.middle, 410, 8).filter(
    place => is_level(world, place)
      and world.run.islands.all(island => grid.distance(place, island.shore.center) > 110.0)
      and world.run.routine.all(
        turntable => (
          grid.distance(place, turntable.stir.center) - F64(turntable.stir.radius)
        ).abs() > 16.0
      )
  )
  expect clear.size >= 25
  for k in 0..25 {
    place = clear[k * clear.size / 25]
    at = world.twist().turned(twists.point_of(place), world.twist().done - 1.0) - framing.middle
    seen = color_at(tab, F64(at.x), F64(at.y))
    color = if world.run.islands.is_empty() { seen } else { undimmed(seen) }
    expect shows_paint(color, color_of(world, place), world.pour.palette)
  }
}

// The sea around the islands gets 80% of the light, which is about nine tenths on the screen.
fn undimmed(color: TestColor) -> TestColor {
  TestColor { r: color.r * 10 / 9, g: color.g * 10 / 9, b: color.b * 10 / 9 }
}

pub fn is_level(world: World, place: Place) -> Bool {
  nearby = grid.disc(place, 5)
  thickness = nearby.map(other => Int(world.paint[world.run.tray.cells[other]] >> 24)).sorted()
  nearby.all(other => color_of(world, other) == color_of(world, place))
    and thickness[thickness.size - 1] - thickness[0] < 50
}

pub fn color_of(world: World, place: Place) -> u32 {
  world.paint[world.run.tray.cells[place]] & 0xffffff
}

pub fn is_red(color: TestColor) -> Bool { color.r > 215 and max(color.g, color.b) < 110 }

pub fn is_gold(color: TestColor) -> Bool { color.r > 215 and color.r > color.g > color.b + 70 }

pub fn is_white(color: TestColor) -> Bool { min(color.r, min(color.g, color.b)) > 215 }

// Whether a line of some color crosses an island's shore to the right of its heart, and below it.
pub fn shows_outline(tab: BrowserTab, island: Island, is_line: fn(TestColor) -> Bool) -> Bool {
  [32, 48].all(sector => {
    radius = F32(island.shore.squared_radii[sector]).sqrt()
    outward = shading.direction((F32(sector - 32) * 5.625).to_radians())
    List.filled_by(9, k => F32(k) - 5.5).any(offset => {
      on_shore = twists.point_of(island.shore.center) + outward * (radius + offset)
      at = on_shore - twists.point_of(grid.middle)
      is_line(color_at(tab, F64(at.x), F64(at.y)))
    })
  })
}

pub const first_eight: List<Text> = [
  "Skerry", "Holm", "Eyot", "Cay", "Atoll", "Inch", "Calf", "Stack",
]

pub fn names_on_stands(tab: BrowserTab) -> List<Text> {
  List.filled_by(
    tab.count(css(".ornament")),
    stand => Text(tab.name_of(css(".ornament:nth-of-type({stand + 1})")).cut(',').0),
  )
}

pub fn open_with_stands_taken() -> BrowserTab {
  tab = open_plain()
  pause_after(tab, 4)
  for name in first_eight {
    press(tab, "Keep {name}")
    expect tab.count(css("#island-card")) == 0
  }

  tab
}
