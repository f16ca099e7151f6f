import test_tabs { BrowserTab, css, role, wait }
import ../helpers/pages { marbling_shown, open_plain, pause_at_end_of, tally }

with test_tabs

fn press_key(tab: BrowserTab, key: Str) {
  tab.press(key)
  wait(250ms)
}

test "the keys pause, cancel and open the help" {
  set_time_limit(10m)
  tab = open_plain()
  press_key(tab, "s")
  expect tally(tab) == "0 repeats, Paused"

  tab.press("a")
  expect tab.is_visible("Put it anywhere")
  tab.press("escape")
  expect not tab.is_visible("Put it anywhere")

  tab.press("?")
  for words in [
    "Pour afresh",
    "removing a turntable carries on",
    "whole marblings",
    "Add to album",
    "A reload brings back",
  ] {
    expect tab.has_text(role(:dialog), words)
  }
}

test "holding the key that invents a routine invents just one" {
  set_time_limit(10m)
  tab = open_plain()
  tab.key_down("i")
  for _ in 0..3 { tab.key_repeat("i") }
  tab.key_up("i")
  pages.press(tab, "Undo")
  expect tab.value("Gallery") == "0"
}

test "a held shortcut acts once" {
  set_time_limit(10m)
  key = each("s", "u", "a", "i", "t")
  tab = open_plain()
  tab.click("Slow")
  wait(1.5s)
  untouched = tab.screen()
  tab.key_down(key)
  wait(250ms)
  pressed = tab.screen()
  tab.key_repeat(key)
  wait(250ms)
  expect pressed != untouched and tab.screen() == pressed
}

test "a held undo goes on undoing" {
  set_time_limit(10m)
  tab = open_plain()
  for letter in ["A", "B"] { tab.click("Reverse {letter}") }
  tab.key_down("control")
  tab.key_down("z")
  tab.key_repeat("z")
  expect tab.value("Gallery") == "0"
}

test "after a choice from the gallery the keys do what the help says, and the arrows still choose" {
  set_time_limit(10m)
  tab = open_plain()
  tab.type("Gallery", "Moon and tide")
  pause_at_end_of(tab, 4)
  marbling = marbling_shown(tab)
  tab.focus("Gallery")
  for key in ["t", "f", "c", "a"] { press_key(tab, key) }
  expect marbling_shown(tab) == marbling and tab.is_visible("4 islands")
  expect not tab.is_checked("Show the turntables") and tab.is_visible("Put it anywhere")
  press_key(tab, "escape")
  expect not tab.is_visible("Put it anywhere") and tab.count(css(".hub")) == 0

  press_key(tab, "s")
  expect tally(tab) == "4 repeats, Stirring"
  press_key(tab, "s")
  expect tally(tab) == "4 repeats, Paused"
  press_key(tab, "p")
  expect tally(tab) == "0 repeats, Paused" and tab.value("Gallery") == "4"

  press_key(tab, "down")
  expect tab.value("Gallery") == "5" and tab.count(css(".turntable")) == 4
}

// What a key could change.
data Showing { marbling: List<Text>, shows_turntables: Bool, is_placing: Bool, shows_help: Bool }

fn showing(tab: BrowserTab) -> Showing {
  Showing {
    marbling: marbling_shown(tab),
    shows_turntables: tab.is_checked("Show the turntables"),
    is_placing: tab.is_visible("Put it anywhere"),
    shows_help: tab.count(css("dialog")) > 0,
  }
}

// Presses a command's keys, expects what the help says of them, and takes that back by the keys.
fn try_out(tab: BrowserTab, command: Command<Deed>) {
  before = showing(tab)
  press_key(tab, command.keys.replace("mod", "ctrl"))
  match command.id {
    :pause | :unstir => {
      expect tally(tab).ends_with(if command.id == :pause { "Stirring" } else { "Unstirring" })
      press_key(tab, command.keys)
      expect tally(tab).ends_with("Paused") and marbling_shown(tab)[1..] == before.marbling[1..]
      return
    }
    :pour => {
      expect marbling_shown(tab) == ["0 repeats, Paused"] + before.marbling[1..]
      press_key(tab, "ctrl+z")
    }
    :invent => {
      expect tab.value("Gallery") == "" and marbling_shown(tab)[1..] != before.marbling[1..]
      press_key(tab, "ctrl+z")
    }
    :add => {
      expect showing(tab) == Showing { ..before, is_placing: true }
      press_key(tab, "escape")
    }
    :hide => {
      expect showing(tab) == Showing { ..before, shows_turntables: false }
      press_key(tab, command.keys)
    }
    :help => {
      expect showing(tab) == Showing { ..before, shows_help: true }
      press_key(tab, "escape")
    }
    :undo => {
      expect tab.value("Twist of B") == "105"
      press_key(tab, "ctrl+shift+z")
    }
    :redo => {
      expect tab.value("Twist of B") == "300"
      press_key(tab, "ctrl+z")
    }
    :cancel => {}
  }

  expect showing(tab) == before
}

test "wherever the focus is, each key in the help does what that says, and other letters nothing" {
  set_time_limit(10m)
  tab = open_plain()
  for button in ["Pause", "Slow"] { pages.press(tab, button) }
  tab.type("Twist of B", "200")
  for control in [
    "Gallery", "Invent a routine", "Move Turntable A", "Twist of A", "Remove A", "Ember",
    "Unstir when left alone", css(".hub", text: "A"),
  ] {
    for command in commands {
      // This leaves something to redo.
      tab.type("Twist of B", "300")
      press_key(tab, "ctrl+z")
      tab.focus(control)
      try_out(tab, command)
    }

    before = showing(tab)
    tab.focus(control)
    for letter in "abcdefghijklmnopqrstuvwxyzç".chars {
      if not commands.any(command => command.keys == "{letter}") { tab.press("{letter}") }
      if letter is 'a' | 'c' | 't' { tab.press("shift+{letter}") }

      // A list forgets what has been typed after a second.
      if control == "Gallery" { wait(1.25s) }
    }

    wait(250ms)
    expect showing(tab) == before
  }
}

test "the keys do nothing behind the help or the album" {
  set_time_limit(10m)
  tab = pages.open_at_repeat_4()
  press_key(tab, "?")
  for key in ["enter", "p", "s", "i"] { press_key(tab, key) }
  expect tab.texts(css("dialog h2")) == ["How it works"] and tally(tab) == "4 repeats, Paused"
  press_key(tab, "escape")
  expect tab.count(css("dialog")) == 0
  pages.expect_at_repeat_4(tab)

  pages.press(tab, "Album")
  for key in ["p", "s", "i"] { press_key(tab, key) }
  expect tab.texts(css("dialog h2")) == ["Your album"]
  press_key(tab, "escape")
  pages.expect_at_repeat_4(tab)
}

// Whether an element's top is in the part of the front dialog that shows.
fn is_in_sight(tab: BrowserTab, target: Str) -> Bool {
  dialog = tab.bounding_boxes(css("dialog")).last() else panic("no dialog is open")
  dialog.y <= tab.bounding_box(target).y <= dialog.y + dialog.height - 20.0
}

fn shows_start_of_help(tab: BrowserTab) -> Bool {
  is_in_sight(tab, css("dialog h2")) and is_in_sight(tab, css("dialog p:first-of-type"))
}

test "the help opens at its title every time" {
  set_time_limit(10m)
  (width, height) = each((1276, 660), (390, 844))
  tab = open_plain()
  tab.resize(width, height)
  pages.press(tab, "How it works")
  expect shows_start_of_help(tab)

  tab.scroll_by(css("dialog"), 0.0, 5000.0)
  expect not shows_start_of_help(tab)
  pages.press(tab, "Close")
  press_key(tab, "?")
  expect shows_start_of_help(tab)
}

test "in any window, every dialog opens with both its title and the focus in sight" {
  set_time_limit(10m)
  tab = open_plain(has_touch_screen: each(false, true))
  for button in ["Pause", "Add to album"] { pages.press(tab, button) }
  for (width, height) in [
    (1920, 950), (1276, 660), (800, 500), (844, 390), (568, 320), (320, 568),
  ] {
    tab.resize(width, height)
    for (button, title, to_close) in [
      ("How it works", "How it works", 1),
      ("Album", "Your album", 0),
      ("Remove entry 1", "Remove this entry?", 2),
    ] {
      tab.press_in(button, "enter")
      wait(250ms)
      expect is_in_sight(tab, css("dialog h2", text: title)) and is_in_sight(tab, css(":focus"))
      for _ in 0..to_close { press_key(tab, "escape") }
    }
  }
}
