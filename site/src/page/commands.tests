import test_tabs { BrowserTab, css, wait }
import ../pages { marbling_shown, open_plain, pause_at_end_of, tally }

with test_tabs

fn press_key(tab: BrowserTab, key: Str) {
  tab.press(key)
  wait(250ms)
}

test "after a choice from the gallery the keys do what the help says, and the arrows still choose" {
  set_time_limit(10m)
  tab = open_plain()
  tab.type("Gallery", "Moon and tide")
  pause_at_end_of(tab, 4)
  marbling = marbling_shown(tab)
  tab.focus("Gallery")
  for key in ["t", "f", "c", "a"] { press_key(tab, key) }
  expect marbling_shown(tab) == marbling and tab.is_visible("4 islands")
  expect not tab.is_checked("Show the turntables") and tab.is_visible("Put it anywhere")
  press_key(tab, "escape")
  expect not tab.is_visible("Put it anywhere") and tab.count(css(".hub")) == 0

  press_key(tab, "s")
  expect tally(tab) == "4 repeats, Stirring"
  press_key(tab, "s")
  expect tally(tab) == "4 repeats, Paused"
  press_key(tab, "p")
  expect tally(tab) == "0 repeats, Paused" and tab.value("Gallery") == "4"

  press_key(tab, "down")
  expect tab.value("Gallery") == "5" and tab.count(css(".turntable")) == 4
}
