import test_tabs { BrowserTab, becomes_true, css, role, wait }
import ../entries { Entry }
import ../grid
import ../helpers/pieces { archipelago }
import ../helpers/stirring { world_at }
import ../helpers/worlds { sample_world, worn_world }
import ../helpers/pages {
  make_sample, marbling_shown, open_plain, press, reload, size_of, tally, toasts_in,
}
import ../sealing

with test_tabs

// The words on each entry. This leaves the album closed.
fn entries_in(tab: BrowserTab) -> List<Text> {
  press(tab, "Album")
  listed = tab.texts(css(".entries li"))
  press(tab, "Close the album")
  listed
}

fn add_piece(tab: BrowserTab, piece: Str) {
  tab.type("Gallery", piece)
  press(tab, "Add to album")
}

const sample_words = "Your own routine 6 repeats, 10 islands"

test "an entry shows its paint, its routine and its counts, and adding it disturbs nothing" {
  set_time_limit(10m)
  tab = open_plain()
  press(tab, "Album")
  expect tab.has_text(role(:dialog), "Nothing is here yet.")
  tab.press("escape")

  make_sample(tab)
  shown = marbling_shown(tab)
  tab.double_click("Add to album")
  wait(250ms)
  expect toasts_in(tab) == "Added to the album." and marbling_shown(tab) == shown
  expect entries_in(tab) == [sample_words]

  press(tab, "Album")
  (world, plate) = (sample_world(), css("canvas.plate"))
  cell = tab.bounding_box(plate).width / 896.0
  level = grid.lattice(grid.middle, 430, 10).filter(place => pages.is_level(world, place))
  expect level.size > 50
  for place in level[..20] + level[level.size - 20..] + [grid.place_at(38, 468)] {
    seen = tab.color_at(plate, F64(grid.column(place)) * cell, F64(grid.row(place)) * cell)
    expect pages.difference(seen, pages.color_of(world, place)) < 100
  }
}

test "adding to the album ends the tour, and lets the stirring go on" {
  set_time_limit(10m)
  tab = open_plain()
  press(tab, "Add to album")
  expect tally(tab) == "0 repeats, Stirring" and tab.is_disabled("Undo")
  reload(tab)
  expect tally(tab) == "0 repeats, Paused"
}

test "two tabs each list the other's entries, newest first, and so does a reload" {
  set_time_limit(10m)
  (first, second) = (open_plain(), open_plain())
  add_piece(first, "Trefoil")
  press(first, "Album")
  add_piece(second, "Compass")
  both = ["Compass 0 repeats, 0 islands", "Trefoil 0 repeats, 0 islands"].map(words => Text(words))
  expect first.texts(css(".entries li")) == both and entries_in(second) == both

  reload(first)
  expect first.texts(css("[aria-label=Album] .badge")) == ["2"] and entries_in(first) == both
}

// Stores so many copies of the sample, as another tab might.
fn fill_album(tab: BrowserTab, count: Int) {
  sealed = sealing.seal(Entry.of(sample_world()))
  for k in 1..=count { tab.store_file("album/{k.zero_pad(10)}-filler", sealed) }
}

test "a 25th entry is refused with the reason, and the 24 stay as they were" {
  set_time_limit(10m)
  tab = open_plain()
  fill_album(tab, 23)
  add_piece(tab, "Trefoil")
  full = entries_in(tab)
  expect full == ["Trefoil 0 repeats, 0 islands"] + List.filled(23, Text(sample_words))

  add_piece(tab, "Compass")
  expect toasts_in(tab).contains("The album is full, with 24 entries.") and entries_in(tab) == full
  expect not tab.overflows_horizontally(css(".watching > .row"))
}

test "with storage full, nothing new is listed, and what was stored stays" {
  set_time_limit(10m)
  tab = open_plain()
  for piece in ["Trefoil", "Compass"] { add_piece(tab, piece) }
  before = entries_in(tab)
  tab.set_storage_full(true)
  add_piece(tab, "Pentagram")
  expect toasts_in(tab).contains("couldn't store the marbling") and entries_in(tab) == before

  reload(tab)
  expect before.size == 2 and entries_in(tab) == before

  // Room can still be made.
  press(tab, "Album")
  press(tab, "Remove entry 1")
  press(tab, "Remove it")
  expect tab.texts(css(".entries li")) == before[1..]
}

fn open_entry(tab: BrowserTab, position: Int) {
  press(tab, "Album")
  press(tab, css("#entry-{position}"))
  wait(500ms)
}

test "an entry opens as it was added, after a reload too, and nothing done on the tray changes it" {
  set_time_limit(10m)
  tab = pages.open_with_gpu()
  make_sample(tab)
  shown = marbling_shown(tab)
  press(tab, "Add to album")
  tab.type("Gallery", "Two spoons")
  press(tab, "Stir")
  wait(5s)
  reload(tab)
  open_entry(tab, 0)
  expect marbling_shown(tab) == shown and tab.count(role(:dialog)) == 0 and pages.shows_ink(tab)
  pages.expect_paint_of(tab, sample_world())

  press(tab, "Stir")
  pages.pause_at_end_of(tab, 7)
  expect size_of(tab, "Key") == "2,400 cells"
  press(tab, "Keep Key")
  stirred_on = marbling_shown(tab)
  open_entry(tab, 0)
  expect marbling_shown(tab) == shown and entries_in(tab) == [sample_words]

  press(tab, "Undo")
  expect marbling_shown(tab) == stirred_on
}

test "worn islands come back worn, by a reload and from the album" {
  set_time_limit(10m)
  tab = open_plain()
  tab.store_file("album/1-worn", sealing.seal(Entry.of(worn_world())))
  open_entry(tab, 0)
  wait(5s)
  for _ in 0..2 {
    expect tally(tab) == "4 repeats, Paused"
    expect size_of(tab, "Skerry") == "14,200 cells" and size_of(tab, "Tombolo") == "1,300 cells"
    reload(tab)
  }

  expect tab.is_disabled("Undo")
}

// Pauses one stir after the tray's last.
fn stir_once(tab: BrowserTab) {
  tab.click("Slow")
  press(tab, "Stir")
  tab.click("Pause")
  wait(5s)
}

test "1,000 stirs are added and reloaded, and 1,001 aren't" {
  set_time_limit(10m)
  tab = open_plain()
  tab.store_file("album/1-long", sealing.seal(Entry.of(world_at(archipelago, :stirs(999)))))
  open_entry(tab, 0)
  stir_once(tab)
  press(tab, "Add to album")
  expect entries_in(tab)[0] == "Archipelago 333 repeats, 1 island"
  stored = tab.stored_file("tray")

  stir_once(tab)
  press(tab, "Add to album")
  expect toasts_in(tab).contains("An entry holds up to 1,000 stirs, and this marbling has 1,001.")
  expect entries_in(tab).size == 2 and tab.stored_file("tray") == stored

  // Undo has no such limit.
  press(tab, "Pour afresh")
  press(tab, "Undo")
  expect tally(tab) == "333 repeats, Paused" and size_of(tab, "Skerry") == "6,700 cells"
}

// A worker takes 10 ms in a test, so this looks before any time has passed.
test "the page says that it's opening, and closing the album gives up" {
  set_time_limit(10m)
  tab = open_plain()
  press(tab, "Pause")
  fill_album(tab, 1)
  press(tab, "Album")
  tab.click(css("#entry-0"))
  expect tab.is_visible("Opening…")
  tab.press("escape")
  wait(5s)
  expect tally(tab) == "0 repeats, Paused"

  open_entry(tab, 0)
  wait(5s)
  expect tally(tab) == "6 repeats, Paused" and not tab.is_visible("Opening…")

  tab.reload()
  expect becomes_true(1s, () => tab.is_visible("Opening your marbling…"))
  for key in ["p", "escape"] { tab.press(key) }
  expect tab.is_visible("Opening your marbling…")
  wait(1s)
  expect tally(tab) == "6 repeats, Paused" and not tab.is_visible("Opening your marbling…")
}

test "the keys go through the entries by row and by column, and a phone fits them" {
  set_time_limit(10m)
  tab = open_plain(has_touch_screen: true)
  fill_album(tab, 5)
  tab.resize(320, 568)
  tab.tap("Album")
  wait(250ms)
  expect not tab.overflows_horizontally(css("html, .album")) and tab.is_focused(css("#entry-0"))
  for (key, position) in [
    ("down", 2), ("right", 3), ("down", 3), ("up", 1), ("end", 4), ("left", 3),
  ] {
    tab.press(key)
    expect tab.is_focused(css("#entry-{position}"))
  }

  if each(false, true) { tab.tap(css("#entry-3")) } else { tab.press("enter") }
  wait(1s)
  expect tally(tab) == "6 repeats, Paused"
}

fn open_with_three_entries() -> BrowserTab {
  tab = open_plain()
  for piece in ["Trefoil", "Compass", "Pentagram"] { add_piece(tab, piece) }
  press(tab, "Album")
  tab
}

fn names_listed(tab: BrowserTab) -> Text { tab.texts(css(".entries strong")).join(" ") }

test "removing an entry shows which one, and declining removes nothing" {
  set_time_limit(10m)
  tab = open_with_three_entries()
  for way in ["Leave it", "escape", "enter"] {
    press(tab, "Remove entry 2")
    expect tab.texts(css(".removal .face")) == ["Compass 0 repeats, 0 islands"]
    expect tab.color_at(css(".removal canvas"), 90.0, 90.0).a == 255
    wait(1s)
    if way == "Leave it" { tab.click(way) } else { tab.press(way) }
    wait(1s)
    expect tab.count(css(".removal")) == 0 and names_listed(tab) == "Pentagram Compass Trefoil"
  }
}

test "agreeing removes just that entry, even by a double click" {
  set_time_limit(10m)
  tab = open_with_three_entries()
  tab.double_click("Remove entry 2")
  wait(1s)
  expect names_listed(tab) == "Pentagram Compass Trefoil"

  if each(false, true) {
    tab.double_click("Remove it")
  } else {
    // This leaves time for the question to go between the two clicks.
    tab.point_at("Remove it", 10.0, 10.0)
    for _ in 0..2 {
      tab.pointer_down()
      tab.pointer_up()
      wait(300ms)
    }
  }

  wait(1s)
  expect names_listed(tab) == "Pentagram Trefoil" and tab.count(css(".removal")) == 0
  reload(tab)
  press(tab, "Album")
  expect names_listed(tab) == "Pentagram Trefoil"
}

test "a question stays with its own entry as the other tab adds one, and goes if that removes it" {
  set_time_limit(10m)
  (first, second) = (open_with_three_entries(), open_plain())
  press(first, "Remove entry 1")
  add_piece(second, "Two spoons")
  wait(1s)
  press(first, "Remove it")
  expect names_listed(first) == "Two spoons Compass Trefoil"

  press(second, "Album")
  wait(1s)
  for tab in [first, second] { press(tab, "Remove entry 2") }
  wait(1s)
  press(second, "Remove it")
  expect first.count(css(".removal")) == 0 and names_listed(first) == "Two spoons Trefoil"
}

test "an entry that's cut short or breaks a rule is refused, and can be removed" {
  set_time_limit(10m)
  tab = open_plain()
  fill_album(tab, 2)
  var entry = Entry.of(sample_world())
  whole = sealing.seal(entry)
  entry.marbling.run.islands[1].cluster.members.push(grid.middle)
  tab.store_file(
    "album/0000000002-filler",
    each(whole[..whole.size / 2].list(), sealing.seal(entry)),
  )
  pages.pause_after(tab, 2)
  shown = marbling_shown(tab)
  open_entry(tab, 0)
  expect toasts_in(tab) == "That entry is damaged, so it wasn't opened."
  expect names_listed(tab) == "Damaged entry Your own routine"
  tab.press("escape")
  expect marbling_shown(tab) == shown and tab.is_disabled("Undo")

  open_entry(tab, 1)
  expect tally(tab) == "6 repeats, Paused"

  press(tab, "Album")
  press(tab, "Remove entry 1")
  wait(1s)
  press(tab, "Remove it")
  expect names_listed(tab) == "Your own routine"
}
