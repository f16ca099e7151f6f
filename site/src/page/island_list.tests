import test_tabs { BrowserTab, becomes_true, css, wait }
import ../pages { open_plain, press, tally }

with test_tabs

// What an island's row says of its disabled buttons.
fn reasons_for(tab: BrowserTab, name: Str) -> List<Text> {
  tab.texts(css(".islands li:has([aria-label='Keep {name}']) .reason"))
}

test "an island of under 600 cells can't be kept or broken, and the page says why" {
  set_time_limit(10m)
  tab = open_plain()
  tab.click("Brisk")
  expect becomes_true(
    2m,
    () => tally(tab) == "13 repeats, Stirring" and tab.texts(css(".hub.twisting")) == ["C"],
  )
  tab.click("Pause")
  wait(1s)
  expect tally(tab) == "14 repeats, Paused"
  expect tab.is_disabled("Keep Reef") and tab.is_disabled("Break Reef")
  expect reasons_for(tab, "Reef") == ["It's too small to keep or break."]

  expect tab.is_enabled("Break Motu") and reasons_for(tab, "Motu").is_empty()
  press(tab, "Keep Motu")
  expect tab.texts(css(".fate-kept strong")) == ["Motu"]
}
