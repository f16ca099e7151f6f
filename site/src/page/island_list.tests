import test_tabs { BrowserTab, becomes_true, css, role, wait }
import ../helpers/pieces { archipelago, holm }
import ../helpers/stirring { world_at }
import ../islands { Island }
import ../grid
import ../helpers/pages {
  color_at, is_white, look, open_plain, open_with_gpu, pause_after, pause_at_end_of, press, tally,
}
import ../helpers/pointers

with test_tabs

test "the islands are listed with their sizes" {
  set_time_limit(10m)
  tab = open_plain()
  expect tab.is_visible("No islands")
  pause_after(tab, 3)
  world = world_at(archipelago, :stirs(10))
  expect tab.is_visible("{world.run.islands.size} islands")
  expect tab.texts(css(".islands strong"))[..3] == ["Skerry", "Holm", "Eyot"]

  shore = world.run.islands[holm].shore
  inside = grid.disc(shore.center, 100).count(place => shore.encloses(place))
  listed =
    tab.texts(css(".islands small"))[1].replace(",", "").replace(" cells", "").to_int() else 0
  expect (listed - inside).abs() < 100
}

// How many of 24 points just inside an island's shore are on its white line.
fn weight_of_outline(tab: BrowserTab, island: Island) -> Int {
  look(tab)
  heart = pages.offset_of(island.shore.center)
  List.filled_by(12, k => F64(k) * 0.75).sum(inset => {
    (right, down) = (island.shore.squared_radii[32], island.shore.squared_radii[48])
    [(F64(right).sqrt() - inset, 0.0), (0.0, F64(down).sqrt() - inset)].count(
      arm => is_white(color_at(tab, heart.0 + arm.0, heart.1 + arm.1))
    )
  })
}

test "the keyboard picks out a listed island on the tray, as the pointer does" {
  set_time_limit(10m)
  tab = open_with_gpu()
  pause_after(tab, 3)
  island = world_at(archipelago, :stirs(10)).run.islands[holm]
  plain = weight_of_outline(tab, island)
  tab.hover("Keep Holm")
  pointed = weight_of_outline(tab, island)
  expect pointed > plain

  tab.hover("Brisk")
  tab.focus("Keep Holm")
  expect weight_of_outline(tab, island) == pointed

  tab.focus("Brisk")
  expect weight_of_outline(tab, island) == plain
}

// Archipelago's large turntable, alone.
fn open_with_one_turntable(degrees: Str) -> BrowserTab {
  tab = open_plain()
  press(tab, "Remove B")
  press(tab, "Remove C")
  tab.type("Twist of A", degrees)
  pause_after(tab, 4)
  tab
}

test "a routine that hardly stirs the paint gets no islands, and the page says why" {
  set_time_limit(10m)
  tab = open_with_one_turntable("30")
  advice = "These twists hardly stir the paint. Islands need more than 30° in one place."
  expect tab.is_visible("No islands") and tab.is_visible(advice)

  tab.type("Twist of A", "35")
  tab.click("Stir")
  expect not tab.is_visible(advice) and becomes_true(20s, () => tab.is_visible("1 island"))
}

fn has_given_up(tab: BrowserTab) -> Bool {
  tab.has_text(css(".watching .advice"), "Gentler twists")
}

test "the page doesn't give up on islands before it has looked at an added turntable's" {
  set_time_limit(10m)
  tab = open_with_one_turntable("30")
  expect tally(tab) == "5 repeats, Paused"

  tab.click("Add a turntable")
  press(tab, "Put it anywhere")
  expect tab.is_visible("No islands") and not has_given_up(tab)
  expect tab.is_visible("Islands will be looked for at the end of repeat 8.")
  expect becomes_true(10s, () => tab.is_visible("2 islands"))
}

test "a routine that leaves no islands is given up on, once they've been looked for" {
  set_time_limit(10m)
  tab = open_plain()
  tab.type("Gallery", "Two spoons")
  for letter in ["A", "B"] { tab.type("Twist of {letter}", "360") }
  press(tab, "Reverse B")
  expect tab.is_visible("Islands will be looked for at the end of repeat 3.")

  pause_after(tab, 3)
  expect tab.is_visible("No islands") and has_given_up(tab)
}

test "two Breaks in a row both go into the paint as it is" {
  set_time_limit(10m)
  tab = open_plain()
  pause_after(tab, 3)
  tab.click("Break Holm")
  tab.click("Break Skerry")
  wait(250ms)
  expect tab.count(css(".turntable")) == 5 and tally(tab) == "3 repeats, Stirring"
}

// What an island's row says of its disabled buttons.
fn reasons_for(tab: BrowserTab, name: Str) -> List<Text> {
  tab.texts(css(".islands li:has([aria-label='Keep {name}']) .reason"))
}

test "an island of under 600 cells can't be kept or broken, and the page says why" {
  set_time_limit(10m)
  tab = open_plain()
  pause_at_end_of(tab, 14)
  expect tab.is_disabled("Keep Reef") and tab.is_disabled("Break Reef")
  expect reasons_for(tab, "Reef") == ["It's too small to keep or break."]

  expect tab.is_enabled("Break Motu") and reasons_for(tab, "Motu").is_empty()
  press(tab, "Keep Motu")
  expect tab.texts(css(".fate-kept strong")) == ["Motu"]
}

test "Break doesn't ask about a kept island that wears away at the same repeat regardless" {
  set_time_limit(10m)
  tab = open_plain()
  pause_after(tab, 6)
  press(tab, "Keep Reef")
  press(tab, "Break Skerry")
  expect tab.count(css("#island-card")) == 0 and tab.count(css(".turntable")) == 4

  pause_at_end_of(tab, 13)
  expect tab.texts(css(".fate-kept strong")) == ["Reef"] and tab.is_enabled("Break Reef")
}

test "a double click on Break adds one turntable, and the red island says why it takes no more" {
  set_time_limit(10m)
  tab = open_plain()
  pause_after(tab, 4)
  tab.double_click("Break Holm")
  wait(250ms)
  expect tab.count(css(".turntable")) == 4 and tab.texts(css(".fate-doomed strong")) == ["Holm"]
  expect tab.is_disabled("Break Holm") and tab.is_enabled("Break Skerry")
  expect reasons_for(tab, "Holm") == ["It's already being broken."]
}

// Archipelago with more turntables, which were added in its fifth repeat. It's paused before that
// ends.
fn open_with_added(turntables: Int) -> BrowserTab {
  tab = open_plain()
  pause_after(tab, 4)
  for _ in 0..turntables { add_turntable(tab) }
  wait(250ms)
  tab.click("Pause")
  wait(1s)
  expect tally(tab) == "4 repeats, Paused" and tab.count(css(".turntable")) == 3 + turntables
  tab
}

fn add_turntable(tab: BrowserTab) {
  tab.click("Add a turntable")
  tab.click("Put it anywhere")
}

test "with eight turntables, the list and an island's card both say why Break is disabled" {
  set_time_limit(10m)
  tab = open_with_added(5)
  reason = "All eight turntables are in use."
  expect tab.is_visible("11 islands")
  for name in tab.texts(css(".islands strong")) {
    expect tab.is_disabled("Break {name}") and reasons_for(tab, name) == [reason]
  }

  tab.click("Show the turntables")
  pointers.touch(tab, world_at(archipelago, :stirs(14)).run.islands[holm].shore.center)
  expect tab.is_disabled(css("#island-card [aria-label='Break Holm']"))
  expect tab.texts(css("#island-card .reason")) == [reason]
}

test "removing any one of eight turntables makes room for a Break" {
  set_time_limit(10m)
  tab = open_with_added(5)
  size = pages.size_of(tab, "Holm")
  for letter in tab.texts(css(".hub")) {
    expect tab.is_disabled("Break Holm")
    press(tab, "Remove {letter}")
    expect tab.is_enabled("Break Holm") and reasons_for(tab, "Holm").is_empty()
    expect pages.size_of(tab, "Holm") == size and tab.count(css(".fate-wild")) == 11
    press(tab, "Undo")
  }
}

test "whenever a row has a button that's disabled, it says why, and otherwise it doesn't" {
  set_time_limit(10m)
  tab = open_plain()
  pause_after(tab, 4)
  press(tab, "Keep Skerry")
  press(tab, "Break Holm")
  var reasons = Set<Text>()
  for frame in 0..40 {
    if frame % 4 == 0 and 20 <= frame < 36 { add_turntable(tab) }
    wait(250ms)
    expect tab.texts(css(".islands li:has([aria-label^='Break']:disabled) strong"))
      == tab.texts(css(".islands li:has(.reason) strong"))
    for row in tab.texts(css(".islands li:has([aria-label^='Keep']:disabled)")) {
      expect row.contains("Kept") or row.contains("too small to keep")
    }

    for reason in tab.texts(css(".reason")) { reasons.add(reason) }
  }

  expect reasons.size == 3
}

// Archipelago with Holm broken at the end of repeat 4, and paused during A's next twist.
fn open_with_holm_broken() -> BrowserTab {
  tab = pages.open_at_repeat_4()
  press(tab, "Break Holm")
  expect tab.texts(css(".hub.twisting")) == ["A"]
  tab.click("Pause")
  wait(2s)
  expect_red_holm(tab, "7,400 cells", is_waiting: true)
  tab
}

fn expect_red_holm(tab: BrowserTab, size: Str, is_waiting: Bool = false) {
  expect tab.texts(css(".fate-doomed strong")) == ["Holm"] and pages.size_of(tab, "Holm") == size
  expect tab.is_disabled("Break Holm") == is_waiting
  expect reasons_for(tab, "Holm").join(" ")
    == (if is_waiting { "It's already being broken." } else { "" })
}

test "removing a turntable ends a red island's wait, and it comes back waiting or not as it was" {
  set_time_limit(10m)
  tab = open_with_holm_broken()
  press(tab, "Add to album")
  press(tab, each("Remove D", "Remove C"))
  expect_red_holm(tab, "7,400 cells")
  press(tab, "Undo")
  expect_red_holm(tab, "7,400 cells", is_waiting: true)
  press(tab, "Redo")
  expect_red_holm(tab, "7,400 cells")
  wait(6s)
  pages.reload(tab)
  expect_red_holm(tab, "7,400 cells")

  press(tab, "Add to album")
  for (entry, turntables) in [(1, 4), (0, 3)] {
    press(tab, "Album")
    tab.click(css("#entry-{entry}"))
    expect becomes_true(5s, () => tab.count(css(".turntable")) == turntables)
    expect_red_holm(tab, "7,400 cells", is_waiting: turntables == 4)
    wait(1s)
  }
}

test "a red island whose wait was ended takes a new Break, which starts a new wait" {
  set_time_limit(10m)
  tab = open_with_holm_broken()
  for button in ["Remove D", "Stir"] { press(tab, button) }
  pause_at_end_of(tab, 8)
  expect_red_holm(tab, "6,200 cells")
  press(tab, "Break Holm")
  expect tab.count(css(".turntable")) == 4 and tab.is_disabled("Break Holm")
  expect reasons_for(tab, "Holm") == ["It's already being broken."]

  pause_at_end_of(tab, 13)
  expect not tab.texts(css(".islands strong")).has("Holm")
    or reasons_for(tab, "Holm") == ["It's too small to keep or break."]
}

test "Keep gilds a red island and ends its wait, but the Break's turntable goes on" {
  set_time_limit(10m)
  tab = open_with_holm_broken()
  press(tab, "Keep Holm")
  expect_gilded_holm(tab)
  press(tab, "Undo")
  pages.expect_at_repeat_4(tab)
  expect tab.count(css(".fate-wild")) == 11 and has_holms_ornament(tab)
  press(tab, "Redo")
  expect_gilded_holm(tab)

  press(tab, "Stir")
  pause_at_end_of(tab, 7)
  expect not tab.texts(css(".islands strong")).has("Holm") and has_holms_ornament(tab)
}

fn expect_gilded_holm(tab: BrowserTab) {
  expect tab.texts(css(".fate-kept strong")) == ["Holm"] and has_holms_ornament(tab)
  expect pages.size_of(tab, "Holm") == "7,400 cells" and tab.is_enabled("Break Holm")
  expect pages.letters(tab) == "ABCD"
}

fn has_holms_ornament(tab: BrowserTab) -> Bool {
  tab.is_visible(role(:img, "Holm, kept after 4 repeats"))
}

test "adding a turntable neither ends a red island's wait nor starts it again" {
  set_time_limit(10m)
  tab = open_with_holm_broken()
  add_turntable(tab)
  wait(250ms)
  press(tab, "Pause")
  expect pages.letters(tab) == "ABCDE" and tab.is_disabled("Break Holm")
  expect reasons_for(tab, "Holm") == ["It's already being broken."]
  press(tab, "Remove B")
  expect tab.is_enabled("Break Holm")

  add_turntable(tab)
  wait(250ms)
  expect pages.letters(tab) == "ACDEB" and tally(tab) == "4 repeats, Stirring"
  expect tab.texts(css(".fate-doomed strong")) == ["Holm"] and tab.is_enabled("Break Holm")
}
