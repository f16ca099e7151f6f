import test_tabs { BrowserTab, becomes_true, css, role, wait }
import ../entries { Entry }
import ../grid
import ../marblings { sample }
import ../pages { make_sample, marbling_shown, open_plain, press, reload, tally, toasts_in }
import ../sealing

with test_tabs

// The words on each entry. This leaves the album closed.
fn entries_in(tab: BrowserTab) -> List<Text> {
  press(tab, "Album")
  listed = tab.texts(css(".entries li"))
  press(tab, "Close the album")
  listed
}

fn add_piece(tab: BrowserTab, piece: Str) {
  tab.type("Gallery", piece)
  press(tab, "Add to album")
}

const sample_words = "Your own routine 6 repeats, 10 islands"

test "an entry shows its paint, its routine and its counts, and adding it disturbs nothing" {
  set_time_limit(10m)
  tab = open_plain()
  press(tab, "Album")
  expect tab.has_text(role(:dialog), "Nothing is here yet.")
  tab.press("escape")

  make_sample(tab)
  shown = marbling_shown(tab)
  tab.double_click("Add to album")
  wait(250ms)
  expect toasts_in(tab) == "Added to the album." and marbling_shown(tab) == shown
  expect entries_in(tab) == [sample_words]

  press(tab, "Album")
  (world, plate) = (sample(), css("canvas.plate"))
  cell = tab.bounding_box(plate).width / 896.0
  level = grid.lattice(grid.middle, 430, 10).filter(place => pages.is_level(world, place))
  expect level.size > 50
  for place in level[..20] + level[level.size - 20..] + [grid.place_at(38, 468)] {
    seen = tab.color_at(plate, F64(grid.column(place)) * cell, F64(grid.row(place)) * cell)
    expect pages.difference(seen, pages.color_of(world, place)) < 100
  }
}

test "adding to the album ends the tour, and lets the stirring go on" {
  set_time_limit(10m)
  tab = open_plain()
  press(tab, "Add to album")
  expect tally(tab) == "0 repeats, Stirring" and tab.is_disabled("Undo")
  reload(tab)
  expect tally(tab) == "0 repeats, Paused"
}

test "two tabs each list the other's entries, newest first, and so does a reload" {
  set_time_limit(10m)
  (first, second) = (open_plain(), open_plain())
  add_piece(first, "Trefoil")
  press(first, "Album")
  add_piece(second, "Compass")
  both = ["Compass 0 repeats, 0 islands", "Trefoil 0 repeats, 0 islands"].map(words => Text(words))
  expect first.texts(css(".entries li")) == both and entries_in(second) == both

  reload(first)
  expect first.texts(css("[aria-label=Album] .badge")) == ["2"] and entries_in(first) == both
}

// Stores so many copies of the sample, as another tab might.
fn fill_album(tab: BrowserTab, count: Int) {
  sealed = sealing.seal(Entry.of(sample()))
  for k in 1..=count { tab.store_file("album/{k.zero_pad(10)}-filler", sealed) }
}

test "a 25th entry is refused with the reason, and the 24 stay as they were" {
  set_time_limit(10m)
  tab = open_plain()
  fill_album(tab, 23)
  add_piece(tab, "Trefoil")
  full = entries_in(tab)
  expect full == ["Trefoil 0 repeats, 0 islands"] + List.filled(23, Text(sample_words))

  add_piece(tab, "Compass")
  expect toasts_in(tab).contains("The album is full, with 24 entries.") and entries_in(tab) == full
}

test "with storage full, nothing new is listed, and what was stored stays" {
  set_time_limit(10m)
  tab = open_plain()
  for piece in ["Trefoil", "Compass"] { add_piece(tab, piece) }
  before = entries_in(tab)
  tab.set_storage_full(true)
  add_piece(tab, "Pentagram")
  expect toasts_in(tab).contains("couldn't store the marbling") and entries_in(tab) == before

  reload(tab)
  expect before.size == 2 and entries_in(tab) == before
}
