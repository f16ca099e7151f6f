import test_tabs { BrowserTab, becomes_true, css, wait }
import ../pages { open_plain, pause_after, press, tally }

with test_tabs

// What an island's row says of its disabled buttons.
fn reasons_for(tab: BrowserTab, name: Str) -> List<Text> {
  tab.texts(css(".islands li:has([aria-label='Keep {name}']) .reason"))
}

// Pauses during the last stir of a repeat, and lets that finish.
fn pause_at_end_of(tab: BrowserTab, repeat: Int) {
  last = tab.texts(css(".hub")).last()
  tab.click("Brisk")
  expect becomes_true(
    2m,
    () => tally(tab).starts_with("{repeat - 1} ")
      and tab.texts(css(".hub.twisting")).last() == last,
  )
  tab.click("Pause")
  wait(2s)
  expect tally(tab) == "{repeat} repeats, Paused"
}

test "an island of under 600 cells can't be kept or broken, and the page says why" {
  set_time_limit(10m)
  tab = open_plain()
  pause_at_end_of(tab, 14)
  expect tab.is_disabled("Keep Reef") and tab.is_disabled("Break Reef")
  expect reasons_for(tab, "Reef") == ["It's too small to keep or break."]

  expect tab.is_enabled("Break Motu") and reasons_for(tab, "Motu").is_empty()
  press(tab, "Keep Motu")
  expect tab.texts(css(".fate-kept strong")) == ["Motu"]
}

test "Break doesn't ask about a kept island that wears away at the same repeat regardless" {
  set_time_limit(10m)
  tab = open_plain()
  pause_after(tab, 6)
  press(tab, "Keep Reef")
  press(tab, "Break Skerry")
  expect tab.count(css("#island-card")) == 0 and tab.count(css(".turntable")) == 4

  pause_at_end_of(tab, 13)
  expect tab.texts(css(".fate-kept strong")) == ["Reef"] and tab.is_enabled("Break Reef")
}
