import test_tabs { BrowserTab, becomes_true, open_tab, wait }
import ./pages {
  color_at, is_white, look, open_plain, open_with_gpu, pause_after, shows_outline, expect_paint_of,
  tally, world_after,
}
import ./pours { Pour }
import ./world { World }

with test_tabs

test "the tray shows the poured paint, in a brass rim on a dark bench" {
  set_time_limit(2m)
  tab = open_with_gpu()
  look(tab)
  expect_paint_of(tab, world_after(0))

  (rim, bench) = (color_at(tab, 8.0, -456.0), color_at(tab, 0.0, 485.0))
  expect rim.r > 120 and rim.r > rim.g > rim.b + 30
  expect max(bench.r, max(bench.g, bench.b)) < 70
}

test "stirred paint is drawn with its islands outlined, and fresh paint replaces it" {
  set_time_limit(3m)
  tab = open_with_gpu()
  pause_after(tab, 3)
  look(tab)
  world = world_after(10)
  expect_paint_of(tab, world)
  expect world.run.islands.size >= 8
  for island in world.run.islands { expect shows_outline(tab, island, is_white) }

  tab.click("Pour afresh")
  tab.click("Ribbons")
  tab.click("Ember")
  look(tab)
  expect_paint_of(tab, World([], Pour { pattern: :ribbons, palette: :ember, seed: 3 }))
}

test "the repeats are counted up while stirring, and down while unstirring" {
  set_time_limit(2m)
  tab = open_plain()
  expect tally(tab) == "0 repeats, Stirring" and tab.is_disabled("Unstir")
  pause_after(tab, 2)
  wait(5s)
  expect tally(tab) == "2 repeats, Paused"

  tab.click("Unstir")
  expect becomes_true(5s, () => tally(tab) == "1 repeat, Unstirring")
  expect becomes_true(5s, () => tally(tab) == "0 repeats, Paused")
}

test "left alone, the page goes on to the gallery's next piece" {
  set_time_limit(3m)
  tab = open_plain()
  tab.click("Brisk")
  expect becomes_true(2m, () => tab.value("Gallery") == "1")
  expect tab.attribute("Ember", "aria-pressed") == "true"
}

test "a browser with no GPU is told so" {
  tab = open_tab("/")
  expect tab.is_visible("This page needs WebGPU.")
}
