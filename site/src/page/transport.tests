import test_tabs { BrowserTab, becomes_true, wait }
import ../helpers/pages { open_plain, pause_after, press, tally }

with test_tabs

test "the repeats are counted up while stirring, and down while unstirring" {
  set_time_limit(10m)
  tab = open_plain()
  expect tally(tab) == "0 repeats, Stirring" and tab.is_disabled("Unstir")
  pause_after(tab, 2)
  wait(5s)
  expect tally(tab) == "2 repeats, Paused"

  tab.click("Unstir")
  expect becomes_true(5s, () => tally(tab) == "1 repeat, Unstirring")
  expect becomes_true(5s, () => tally(tab) == "0 repeats, Paused")
}

// Left alone, Archipelago would begin to unstir one repeat after this.
fn open_before_ebb() -> BrowserTab {
  tab = open_plain()
  tab.click("Brisk")
  expect becomes_true(2m, () => tally(tab) == "13 repeats, Stirring")
  tab
}

test "someone who has just kept an island hasn't left the page alone" {
  set_time_limit(10m)
  tab = open_before_ebb()
  press(tab, "Keep Holm")
  expect becomes_true(10s, () => tally(tab) == "15 repeats, Stirring")
}

test "turning off 'Unstir when left alone' stops an unstirring that has begun by itself" {
  set_time_limit(10m)
  tab = open_before_ebb()
  expect becomes_true(10s, () => tally(tab) == "13 repeats, Unstirring")
  press(tab, "Unstir when left alone")
  expect becomes_true(10s, () => tally(tab) == "15 repeats, Stirring")
}
