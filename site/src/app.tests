import test_tabs { BrowserTab, open_tab, wait }
import ./grid
import ./pages { color_at, look, open_with_gpu, shows_paint }

with test_tabs

fn paint_at(world: World, right: Int, down: Int) -> u32 {
  world.paint[
    world.run.tray.cells[grid.beside(grid.middle, right, down) else panic("off the grid")]
  ]
}

// Checks points across the tray, leaving out those on the edge of a blob, where colors blend.
fn expect_paint_of(tab: BrowserTab, world: World) {
  var checked = 0
  for k in 0..81 {
    (right, down) = (k % 9 * 70 - 280, k / 9 * 70 - 280)
    paint = paint_at(world, right, down)
    around =
      [(-6, 0), (6, 0), (0, -6), (0, 6)].map(((x, y)) => paint_at(world, right + x, down + y))
    if around.any(other => other & 0xffffff != paint & 0xffffff) { continue }
    expect shows_paint(color_at(tab, F64(right), F64(down)), paint)
    checked += 1
  }

  expect checked >= 15
}

test "the tray shows the poured paint, in a brass rim on a dark bench" {
  set_time_limit(2m)
  tab = open_with_gpu()
  look(tab)
  expect_paint_of(tab, World())

  (rim, bench) = (color_at(tab, 8.0, -456.0), color_at(tab, 0.0, 485.0))
  expect rim.r > 120 and rim.r > rim.g > rim.b + 30
  expect max(bench.r, max(bench.g, bench.b)) < 70
}

test "a browser with no GPU is told so" {
  tab = open_tab("/")
  expect tab.is_visible("This page needs WebGPU.")
}
