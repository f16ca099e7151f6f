import test_tabs { BrowserTab, css, wait }
import ../helpers/pages {
  first_eight, names_on_stands, open_plain, open_with_stands_taken, pause_after, press, reload,
  tally, toasts_in,
}
import ../sealing
import ../shelf { made_up_cast }

with test_tabs

fn question_in(tab: BrowserTab) -> Text { tab.texts(css(".question p")).join(" ") }

fn stored_stands(tab: BrowserTab) -> List<List<u8>?> {
  List.filled_by(stand_count, stand => tab.stored_file("{prefix}{stand}")?.body)
}

fn open_with_islands() -> BrowserTab {
  tab = open_plain()
  pause_after(tab, 4)
  tab
}

test "a reload tours again with the same casts on the same stands, and the same one next to go" {
  set_time_limit(10m)
  tab = open_with_stands_taken()
  press(tab, "Keep Motu")
  press(tab, "Replace it")
  reload(tab)
  expect tally(tab) == "0 repeats, Stirring" and names_on_stands(tab) == ["Motu"] + first_eight[1..]

  pause_after(tab, 3)
  press(tab, "Keep Reef")
  expect question_in(tab) == "Every stand is taken. Reef would replace Holm, kept after 4 repeats."
}

test "a question is withdrawn when the other tab replaces its ornament" {
  set_time_limit(10m)
  first = open_with_stands_taken()
  second = open_with_islands()
  before = stored_stands(first)
  press(first, "Keep Motu")
  press(second, "Keep Reef")
  expect question_in(first).contains("replace Skerry")
    and question_in(second).contains("replace Skerry")

  press(first, "Replace it")
  wait(1s)
  expect question_in(second) == "" and names_on_stands(second) == ["Motu"] + first_eight[1..]
  press(second, "Keep Reef")
  expect question_in(second).contains("replace Holm")

  reload(second)
  expect names_on_stands(second) == ["Motu"] + first_eight[1..]
  expect stored_stands(second)[1..] == before[1..]
}

test "two tabs that keep by turns each get a stand, and only one replaces the oldest" {
  set_time_limit(10m)
  tabs = [open_with_islands(), open_with_islands()]
  for pair in first_eight.chunks(2) {
    for k, tab in tabs { tab.click("Keep {pair[k]}") }
  }

  wait(1s)
  names = names_on_stands(tabs[0])
  expect names.sorted() == first_eight.sorted() and names_on_stands(tabs[1]) == names

  for k, tab in tabs { tab.click(["Keep Motu", "Keep Reef"][k]) }
  for tab in tabs {
    if tab.is_visible("Replace it") { tab.click("Replace it") }
  }

  wait(1s)
  for tab in tabs {
    expect names_on_stands(tab) == ["Motu"] + names[1..] and toasts_in(tab) == ""
  }
}

test "with storage full, Keep still casts, says that it won't last, and replaces nothing stored" {
  set_time_limit(10m)
  tab = open_with_stands_taken()
  tab.set_storage_full(true)
  press(tab, "Keep Motu")
  press(tab, "Replace it")
  expect names_on_stands(tab) == ["Motu"] + first_eight[1..]
  expect toasts_in(tab)
    .contains("Motu couldn't be stored, so this ornament won't outlast your visit.")

  tab.set_storage_full(false)
  press(tab, "Keep Tombolo")
  expect question_in(tab).contains("replace Holm")
  press(tab, "Replace it")
  expect names_on_stands(tab) == ["Motu", "Tombolo"] + first_eight[2..]

  reload(tab)
  expect names_on_stands(tab) == ["Skerry", "Tombolo"] + first_eight[2..]
}

test "a damaged ornament is left off its stand, and the others stay on theirs" {
  set_time_limit(10m)
  tab = open_plain()
  whole = sealing.seal(made_up_cast("Holm", 1))
  for stand, name in ["Skerry", "Holm", "Eyot"] {
    tab.store_file("{prefix}{stand}", sealing.seal(made_up_cast(name, Size(stand))))
  }

  wait(1s)
  expect names_on_stands(tab) == ["Skerry", "Holm", "Eyot"]
  third = tab.bounding_boxes(css(".ornament"))[2]
  for contents in [
    whole[..whole.size / 2].list(),
    sealing.seal(made_up_cast("Holm", Size.largest())),
    shelf.sealed_speck(),
  ] {
    tab.store_file("{prefix}1", contents)
    reload(tab)
    expect toasts_in(tab).contains("A stored ornament is damaged")
    expect names_on_stands(tab) == ["Skerry", "Eyot"]
      and tab.bounding_boxes(css(".ornament"))[1] == third
  }
}
