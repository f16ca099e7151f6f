import test_tabs { becomes_true, css, wait }
import ../helpers/pages { open_plain, press, tally }

with test_tabs

test "left alone, the page goes on to the gallery's next piece" {
  set_time_limit(10m)
  tab = open_plain()
  tab.click("Brisk")
  expect becomes_true(2m, () => tab.value("Gallery") == "1")
  expect tab.attribute("Ember", "aria-pressed") == "true"
}

test "a routine can be invented, or begun from nothing" {
  set_time_limit(10m)
  tab = open_plain()
  press(tab, "Invent a routine")
  expect tab.value("Gallery") == "" and tab.count(css(".turntable")) >= 2

  press(tab, "Start with no turntables")
  wait(5s)
  expect tab.count(css(".turntable")) == 0 and tally(tab) == "0 repeats, Stirring"

  tab.click("Put it anywhere")
  expect becomes_true(20s, () => tab.is_visible("1 island"))
}
