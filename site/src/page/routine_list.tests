import test_tabs { BrowserTab, becomes_true, css, wait }
import ../helpers/pages {
  make_sample, marbling_shown, open_plain, pause_at_end_of, press, size_of, tally,
}

with test_tabs

fn letters(tab: BrowserTab) -> Text { tab.texts(css(".turntable .letter")).join("") }

fn islands_listed(tab: BrowserTab) -> List<Text> { tab.texts(css(".island strong, .island small")) }

// Stirs until this turntable is twisting.
fn stir_until(tab: BrowserTab, letter: Str) {
  press(tab, "Stir")
  expect becomes_true(10s, () => tab.texts(css(".hub.twisting")).has(letter))
}

test "removing a Break's turntable keeps the ink and the islands, and reversing one doesn't" {
  set_time_limit(10m)
  tab = pages.open_with_gpu()
  make_sample(tab)
  listed = islands_listed(tab)
  press(tab, "Remove D")
  wait(2s)
  expect tally(tab) == "6 repeats, Paused" and letters(tab) == "ABC" and pages.shows_ink(tab)
  expect tab.is_visible("10 islands") and islands_listed(tab) == listed
  expect tab.texts(css(".fate-kept strong, .fate-doomed strong")) == ["Skerry", "Holm"]
  expect size_of(tab, "Skerry") == "14,200 cells" and size_of(tab, "Holm") == "81 cells"

  press(tab, "Reverse B")
  expect tally(tab) == "1 repeat, Paused" and tab.is_visible("No islands")
}

test "a removal outlasts a reload and the album, and the paint can still be unstirred" {
  set_time_limit(10m)
  tab = open_plain()
  make_sample(tab)
  wait(4s)
  press(tab, "Remove D")
  left = marbling_shown(tab)
  wait(4s)
  pages.reload(tab)
  expect marbling_shown(tab) == left and pages.toasts_in(tab) == ""

  press(tab, "Add to album")
  press(tab, "Stir")
  pause_at_end_of(tab, 9)
  expect size_of(tab, "Key") == "1,800 cells"
  press(tab, "Album")
  tab.click(css("#entry-0"))
  expect becomes_true(5s, () => marbling_shown(tab) == left)
  press(tab, "Unstir")
  expect becomes_true(30s, () => tally(tab) == "0 repeats, Paused" and tab.is_disabled("Unstir"))
}

test "a turntable that's removed as it twists finishes, and the stirring goes on" {
  set_time_limit(10m)
  tab = open_plain()
  pause_at_end_of(tab, 4)
  tab.click("Slow")
  stir_until(tab, "A")
  press(tab, "Remove A")
  expect tally(tab) == "4 repeats, Stirring" and tab.count(css(".twisting")) == 0
  pause_at_end_of(tab, 5)
  expect size_of(tab, "Skerry") == "14,300 cells" and size_of(tab, "Holm") == "7,000 cells"
}

test "removing the only turntable that hasn't had its turn ends the repeat" {
  set_time_limit(10m)
  tab = open_plain()
  make_sample(tab)
  stir_until(tab, "C")
  tab.click("Pause")
  wait(2s)
  expect tally(tab) == "6 repeats, Paused"
  press(tab, "Remove D")
  expect tally(tab) == "7 repeats, Paused" and tab.is_visible("8 islands")
  expect size_of(tab, "Skerry") == "13,800 cells"
}

test "with every turntable removed, Stir moves nothing, and each removal is one step to undo" {
  set_time_limit(10m)
  tab = open_plain()
  pause_at_end_of(tab, 4)
  (whole, listed) = (marbling_shown(tab), islands_listed(tab))
  for letter in ["C", "B", "A"] { tab.click("Remove {letter}") }
  press(tab, "Stir")
  wait(10s)
  expect tally(tab) == "4 repeats, Stirring" and letters(tab) == ""
  expect tab.is_visible("11 islands") and islands_listed(tab) == listed

  for restored in ["A", "AB", "ABC"] {
    press(tab, "Undo")
    expect letters(tab) == restored and tally(tab) == "4 repeats, Paused"
  }

  expect marbling_shown(tab) == whole and tab.is_disabled("Undo")
  expect size_of(tab, "Skerry") == "14,600 cells"
  press(tab, "Start with no turntables")
  expect tally(tab) == "0 repeats, Paused" and tab.is_visible("No islands")
}
