import test_tabs { css, wait }
import ../grid
import ../helpers/worlds { sample_world }
import ../helpers/pages {
  marbling_shown, open_plain, pause_after, press, reload, repeats_in, size_of, tally, toasts_in,
}
import ../sealing

with test_tabs

test "a reload brings back the marbling, with Undo empty and the pace and switches as at first" {
  set_time_limit(10m)
  tab = pages.open_with_gpu()
  pages.make_sample(tab)
  for switch in ["Unstir when left alone", "Show the turntables"] { press(tab, switch) }
  left = marbling_shown(tab)
  wait(4s)
  reload(tab)
  expect marbling_shown(tab) == left and pages.shows_ink(tab) and toasts_in(tab) == ""
  expect tab.is_disabled("Undo") and tab.attribute("Steady", "aria-pressed") == "true"
  expect tab.is_checked("Unstir when left alone") and tab.is_checked("Show the turntables")

  press(tab, "Keep Eyot")
  wait(4s)
  reload(tab)
  expect tab.texts(css(".fate-kept strong")) == ["Skerry", "Eyot"]
}

test "until the tour has been ended, every visit tours" {
  set_time_limit(10m)
  tab = open_plain()
  pause_after(tab, 3)
  press(tab, "Keep Holm")
  wait(5s)
  reload(tab)
  expect tally(tab) == "0 repeats, Stirring" and tab.stored_file("tray") is none
}

test "a tray that's being stirred comes back paused, and no more than five seconds behind" {
  set_time_limit(10m)
  tab = open_plain()
  tab.type("Gallery", "Moon and tide")
  tab.click("Brisk")
  wait(8s)
  earlier = repeats_in(tab)
  wait(5s)
  latest = repeats_in(tab)
  reload(tab)
  expect 2 < earlier <= repeats_in(tab) <= latest + 1 and tally(tab).ends_with("Paused")
}

test "a change that's made just before the tab is hidden is stored" {
  set_time_limit(10m)
  tab = open_plain()
  press(tab, "Ember")
  press(tab, "Fern")
  tab.hide()
  wait(5s)
  expect open_plain().attribute("Fern", "aria-pressed") == "true"
}

test "each tab has its own tray, and a reload takes the one that was stored last" {
  set_time_limit(10m)
  (first, second) = (open_plain(), open_plain())
  for (tab, piece) in [(first, "Trefoil"), (second, "Compass")] {
    press(tab, "Pause")
    tab.type("Gallery", piece)
    wait(5s)
  }

  expect first.value("Gallery") == "3" and second.value("Gallery") == "5"
  reload(first)
  expect first.value("Gallery") == "5"
}

test "if the tray can't be stored, the page says so once, and keeps the one that was" {
  set_time_limit(10m)
  tab = open_plain()
  press(tab, "Ember")
  wait(5s)
  tab.set_storage_full(true)
  press(tab, "Fern")
  press(tab, "Orchid")
  wait(6s)
  expect tab.count(css(".toast")) == 1 and toasts_in(tab).contains("wouldn't store the tray")

  press(tab, "Undo")
  expect tab.attribute("Fern", "aria-pressed") == "true"
  reload(tab)
  expect tab.attribute("Ember", "aria-pressed") == "true"
}

test "a stored tray that's cut short or breaks a rule is refused, and left as it is" {
  set_time_limit(10m)
  var record = sample_world().record()
  whole = sealing.seal(record)
  record.run.islands[1].cluster.members.push(grid.middle)
  tab = open_plain()
  for contents in [whole[..whole.size / 2].list(), sealing.seal(record)] {
    tab.store_file(key, contents)
    reload(tab)
    expect toasts_in(tab).contains("damaged") and tally(tab) == "0 repeats, Stirring"
    wait(5s)
    expect tab.stored_file(key)?.body == contents
  }

  tab.store_file(key, whole)
  reload(tab)
  expect toasts_in(tab) == "" and size_of(tab, "Holm") == "81 cells"
}
