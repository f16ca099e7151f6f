import test_tabs { BoundingBox, BrowserTab, becomes_true, css, open_tab, role, wait }
import ../grid
import ../helpers/pieces { archipelago, calf, holm, motu, stack, two_spoons }
import ../helpers/stirring { run_at, world_at }
import ../helpers/pages {
  first_eight, marbling_shown, names_on_stands, open_plain, open_with_stands_taken, pause_after,
  pause_at_end_of, press, steps_undone, tally,
}
import ../helpers/pointers { click_at }

with test_tabs

test "a browser with no GPU is told so" {
  tab = open_tab("/")
  expect tab.is_visible("This page needs WebGPU.")
}

test "an island that's touched holds the stirring still, and can be broken up" {
  set_time_limit(10m)
  tab = pages.open_with_gpu()
  pause_after(tab, 3)
  pointers.touch(tab, world_at(archipelago, :stirs(10)).run.islands[holm].shore.center)
  expect tally(tab) == "3 repeats, Holding still"
    and tab.texts(css("#island-card strong")) == ["Holm"]

  tab.click(css("#island-card [aria-label='Break Holm']"))
  wait(250ms)
  expect tab.texts(css(".turntables .letter")) == ["A", "B", "C", "D"]
  expect tally(tab) == "3 repeats, Stirring" and tab.count(css("#island-card")) == 0

  tab.click("Pause")
  wait(1s)
  pages.look(tab)
  expect pages.shows_outline(tab, world_at(archipelago, :stirs(11)).run.islands[holm], pages.is_red)

  tab.click("Stir")
  expect becomes_true(10s, () => not tab.is_visible("Holm"))
}

test "an island that's tapped with a finger can be kept" {
  set_time_limit(10m)
  tab = open_plain(has_touch_screen: true)
  pause_after(tab, 3)
  pointers.touch(
    tab,
    world_at(archipelago, :stirs(10)).run.islands[holm].shore.center,
    by_finger: true,
  )
  expect tab.texts(css("#island-card strong")) == ["Holm"]

  tab.tap(css("#island-card [aria-label='Keep Holm']"))
  wait(250ms)
  expect tab.is_visible(role(:img, "Holm, kept after 3 repeats"))
}

test "the keyboard can read an ornament's caption" {
  set_time_limit(10m)
  tab = open_plain()
  pause_after(tab, 3)
  press(tab, "Keep Holm")
  tab.press_in(css(".hub", text: "C"), "tab")
  wait(1s)
  expect tab.texts(role(:tooltip)) == ["Holm, kept after 3 repeats"]
}

test "a Break that would cost a kept island asks first" {
  set_time_limit(10m)
  tab = open_plain()
  tab.type("Gallery", "Two spoons")
  pause_after(tab, 4)
  press(tab, "Keep Holm")
  press(tab, "Break Skerry")
  expect tab.is_visible("Breaking Skerry would also cost you Holm. Your ornaments would stay.")
  press(tab, "Leave it")
  expect tab.count(css("#island-card")) == 0 and tab.count(css(".turntable")) == 2

  press(tab, "Break Skerry")
  press(tab, "Break anyway")
  expect tab.count(css("#island-card")) == 0 and tab.count(css(".turntable")) == 3
  expect becomes_true(20s, () => not tab.is_visible("Skerry"))
  expect tab.is_visible(role(:img, "Holm, kept after 4 repeats"))
}

fn is_gilded(tab: BrowserTab, name: Str) -> Bool { tab.texts(css(".fate-kept strong")).has(name) }

test "a ninth Keep asks first, and changes nothing if the question is withdrawn" {
  set_time_limit(10m)
  tab = open_with_stands_taken()
  for way in ["Leave it", "escape", "s", "p"] {
    press(tab, "Keep Motu")
    wait(2s)
    expect names_on_stands(tab) == first_eight and tally(tab) == "4 repeats, Holding still"
    expect tab.texts(role(:alert))
      == ["Every stand is taken. Motu would replace Skerry, kept after 4 repeats."]

    if way == "Leave it" { tab.click(way) } else { tab.press(way) }
    expect tab.count(css("#island-card")) == 0
    expect names_on_stands(tab) == first_eight and not is_gilded(tab, "Motu")
  }
}

test "'Replace it' replaces just the ornament that was named, even by a double click" {
  set_time_limit(10m)
  tab = open_with_stands_taken()
  press(tab, "Keep Motu")
  tab.double_click("Replace it")
  wait(1s)
  expect names_on_stands(tab) == ["Motu"] + first_eight[1..] and is_gilded(tab, "Motu")

  press(tab, "Keep Tombolo")
  expect tab.texts(role(:alert))
    == ["Every stand is taken. Tombolo would replace Holm, kept after 4 repeats."]
  expect tab.name_of(css(".ornament.at-risk")) == "Holm, kept after 4 repeats"
}

test "a double click on Keep or Break in the list leaves its question unanswered" {
  set_time_limit(10m)
  tab = pages.open_at_repeat_4()
  for name in first_eight { press(tab, "Keep {name}") }
  tab.double_click("Keep Motu")
  wait(250ms)
  expect names_on_stands(tab) == first_eight
  expect tab.texts(role(:alert))
    == ["Every stand is taken. Motu would replace Skerry, kept after 4 repeats."]

  tab.press("escape")
  wait(1s)
  tab.double_click("Break Holm")
  wait(250ms)
  expect tab.texts(role(:alert)) == [
    "Breaking Holm would also cost you Eyot, Cay, Atoll, Inch and Stack. Your ornaments would stay.",
  ]
  expect pages.letters(tab) == "ABC" and tab.is_disabled("Undo")
}

test listed {
  ["Holm"]                 => "Holm"
  ["Eyot", "Cay"]          => "Eyot and Cay"
  ["Eyot", "Cay", "Atoll"] => "Eyot, Cay and Atoll"
}

test "Break's question lists every kept island that it would cost" {
  set_time_limit(10m)
  tab = open_with_stands_taken()
  press(tab, "Break Holm")
  expect tab.is_visible(
    "Breaking Holm would also cost you Eyot, Cay, Atoll, Inch and Stack. Your ornaments would stay."
  )
}

test "Break's question covers no part of either island that it names" {
  set_time_limit(10m)
  (width, height) = each((1276, 660), (390, 844))
  tab = open_plain()
  tab.resize(width, height)
  tab.type("Gallery", "Two spoons")
  pause_after(tab, 4)
  press(tab, "Keep Holm")
  press(tab, "Break Skerry")
  expect tab.is_visible("Breaking Skerry would also cost you Holm. Your ornaments would stay.")

  run = run_at(two_spoons, :stirs(9))
  (card, stage) = (tab.bounding_box(css("#island-card")), tab.bounding_box(pages.canvas))
  cell = min(stage.width, stage.height) / 990.0
  for island in run.islands[..2] {
    covered = grid.disc(island.shore.center, 100).count(place => {
      (right, down) = pages.offset_of(place)
      (x, y) =
        (stage.x + stage.width / 2.0 + right * cell, stage.y + stage.height / 2.0 + down * cell)
      island.shore.may_show(place)
        and card.overlaps(BoundingBox { x, y, width: cell, height: cell })
    })

    expect covered == 0
  }
}

// A question may name islands from all over the tray, or an ornament on any stand.
test "in any window, both questions are wholly in view, and clear of the tray and the stands" {
  set_time_limit(10m)
  tab = open_with_stands_taken()
  for button in ["Keep Motu", "Break Holm"] {
    press(tab, button)
    expect tab.count(role(:alert)) == 1
    for (width, height) in [
      (2560, 1300), (1201, 900), (1024, 768), (800, 800), (768, 1024), (844, 390), (568, 320),
      (390, 844), (320, 568), (1276, 660),
    ] {
      tab.resize(width, height)
      wait(250ms)
      card = tab.bounding_box(css("#island-card"))
      expect tab.bounding_boxes(css(".square, .ornament")).all(box => not card.overlaps(box))
      expect 0.0 <= card.x <= F64(width) - card.width and 0.0 <= card.y <= F64(height) - card.height
    }

    press(tab, "Leave it")
  }
}

// Unlike `double_click`, this leaves time for the question to go between the two clicks.
test "the second half of a double click on an answer doesn't reach the control beneath it" {
  set_time_limit(10m)
  tab = open_with_stands_taken()
  press(tab, "Keep Motu")

  // In this window, both answers lie over "Stir".
  tab.resize(1616, 1000)
  tab.point_at(each("Leave it", "Replace it"), 10.0, 10.0)
  for _ in 0..2 {
    tab.pointer_down()
    tab.pointer_up()
    wait(300ms)
  }

  expect tally(tab) == "4 repeats, Paused"

  tab.pointer_down()
  tab.pointer_up()
  expect tally(tab) == "4 repeats, Stirring"
}

test "a finger and the keyboard can each answer Keep's question" {
  set_time_limit(10m)
  tab = open_with_stands_taken()
  press(tab, "Keep Motu")
  tab.tap("Replace it")
  press(tab, "Keep Tombolo")
  tab.press_in("Replace it", "enter")
  expect names_on_stands(tab) == ["Motu", "Tombolo"] + first_eight[2..]
}

test "a question that's asked from an island's card leaves the tray too" {
  set_time_limit(10m)
  tab = open_with_stands_taken()
  tab.click("Show the turntables")
  pointers.touch(tab, world_at(archipelago, :stirs(13)).run.islands[motu].shore.center)
  tab.resize(390, 844)
  square = tab.bounding_box(pages.canvas)
  expect tab.bounding_box(css("#island-card")).overlaps(square)

  press(tab, css("#island-card [aria-label='Keep Motu']"))
  expect tab.is_visible("Replace it") and not tab.bounding_box(css("#island-card")).overlaps(square)
}

// On a phone, Holm's heart is within a finger's reach of B's hub.
const on_holm = (-45.0, -175.0)

// Archipelago at the end of repeat 4, with something to redo. A finger's is on a phone.
fn open_with_redo(by_finger: Bool) -> BrowserTab {
  tab = open_plain(has_touch_screen: by_finger)
  pause_at_end_of(tab, 4)
  for button in ["Reverse B", "Undo"] { press(tab, button) }
  if by_finger { tab.resize(390, 844) }
  tab
}

// Unlike `double_click`, this lets the page have a frame between the two clicks.
fn double_click_on_card(tab: BrowserTab, button: Str, by_finger: Bool) {
  box = tab.bounding_box(css("#island-card [aria-label='{button}']"))
  tab.set_frame_rate(20)
  for _ in 0..2 {
    click_at(tab, box.x + box.width / 2.0, box.y + box.height / 2.0, by_finger: by_finger)
    wait(150ms)
  }

  tab.set_frame_rate(4)
}

test "a double click on a card's Keep only keeps the island, and a later click drips ink" {
  set_time_limit(10m)
  by_finger = each(false, true)
  tab = open_with_redo(by_finger)
  pointers.stroke(tab, on_holm, on_holm, by_finger: by_finger)
  button = tab.bounding_box(css("#island-card [aria-label='Keep Holm']"))
  double_click_on_card(tab, "Keep Holm", by_finger)
  expect is_gilded(tab, "Holm") and names_on_stands(tab) == ["Holm"]
  expect tally(tab) == "4 repeats, Paused" and tab.is_disabled("Undo") and tab.is_enabled("Redo")

  wait(1s)
  click_at(tab, button.x + button.width / 2.0, button.y + button.height / 2.0, by_finger: by_finger)
  wait(250ms)
  expect tab.is_enabled("Undo") and tab.is_disabled("Redo")
}

test "a double click on a card's Break is one step" {
  set_time_limit(10m)
  tab = open_with_redo(false)
  marbling = marbling_shown(tab)
  pointers.stroke(tab, on_holm, on_holm)
  double_click_on_card(tab, "Break Holm", false)
  expect tab.count(css(".turntable")) == 4
  press(tab, "Undo")
  expect marbling_shown(tab) == marbling and tab.is_disabled("Undo")
}

// Clicks a button's top left corner, and goes on clicking there for nearly half a second.
fn drum_on(tab: BrowserTab, button: Str, by_finger: Bool) {
  box = tab.bounding_box(button)
  tab.set_frame_rate(20)
  wait(250ms)
  for gap in [0ms, 0ms, 150ms, 300ms] {
    wait(gap)
    click_at(tab, box.x + 6.0, box.y + 6.0, by_finger: by_finger)
  }

  tab.set_frame_rate(4)
  wait(250ms)
}

test "whatever a button on the card does or asks, more clicks on that spot add nothing to it" {
  set_time_limit(10m)
  by_finger = each(false, true)
  tab = open_with_redo(by_finger)
  press(tab, "Show the turntables")
  for name in first_eight[..6] + ["Motu"] { press(tab, "Keep {name}") }
  islands = world_at(archipelago, :stirs(12)).run.islands
  for (island, button, answer, steps) in [
    (stack, "Keep", "", 0), (calf, "Keep", "Leave it", 0), (calf, "Keep", "Replace it", 0),
    (holm, "Break", "Leave it", 0), (holm, "Break", "Break anyway", 1),
  ] {
    pointers.touch(tab, islands[island].shore.center, by_finger: by_finger)
    drum_on(tab, css("#island-card [aria-label^='{button}']"), by_finger)
    expect tab.count(role(:alert)) == (if answer == "" { 0 } else { 1 })
    if answer != "" { drum_on(tab, answer, by_finger) }
    expect tab.count(css("#island-card")) == 0 and tab.is_enabled("Redo") == (steps == 0)
    expect steps_undone(tab) == steps and tally(tab) == "4 repeats, Paused"
  }

  expect names_on_stands(tab) == ["Calf"] + first_eight[1..6] + ["Motu", "Stack"]
}

// In these windows, the button's corner is over the paint.
test "no other button that goes at the first click lets the next one drip ink" {
  set_time_limit(10m)
  (key, button, steps, width, height) =
    each(("a", "Put it anywhere", 1, 390, 844), ("?", "Close", 0, 844, 390))
  tab = open_plain(has_touch_screen: true)
  tab.resize(width, height)
  tab.press(key)
  tab.focus(button)
  drum_on(tab, button, true)
  expect not tab.is_visible(button) and steps_undone(tab) == steps
}

test "turntables can be put anywhere in quick succession" {
  set_time_limit(10m)
  tab = open_plain()
  for _ in 0..2 {
    tab.press("a")
    box = tab.bounding_box("Put it anywhere")
    click_at(tab, box.x + 6.0, box.y + 6.0)
  }

  expect tab.count(css(".turntable")) == 5
}
