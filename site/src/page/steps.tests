import test_tabs { becomes_true, css, wait }
import ../helpers/pieces { archipelago, holm }
import ../helpers/stirring { world_at }
import ../helpers/pages {
  make_sample, marbling_shown, open_plain, press, shows_ink, size_of, tally,
}
import ../helpers/pointers

with test_tabs

test "Undo goes back through a stroke and a Break, Redo returns, and the ornaments stay" {
  set_time_limit(10m)
  tab = pages.open_with_gpu()
  make_sample(tab)
  expect size_of(tab, "Skerry") == "14,200 cells" and size_of(tab, "Holm") == "81 cells"
  press(tab, "Keep Eyot")
  sample = marbling_shown(tab)
  expect shows_ink(tab) and tab.texts(css(".fate-kept strong")) == ["Skerry", "Eyot"]

  press(tab, "Undo")
  expect not shows_ink(tab) and tally(tab) == "6 repeats, Paused"
  expect tab.texts(css(".fate-kept strong")) == ["Skerry"] and tab.count(css(".ornament")) == 2

  press(tab, "Undo")
  expect tally(tab) == "4 repeats, Paused" and tab.is_visible("11 islands")
  expect tab.count(css(".turntable")) == 3 and tab.count(css(".fate-doomed")) == 0
  expect size_of(tab, "Holm") == "8,200 cells" and size_of(tab, "Skerry") == "14,600 cells"
  expect tab.texts(css(".fate-kept strong")) == ["Skerry"] and tab.is_disabled("Undo")
  expect tab.count(css(".ornament")) == 2

  for _ in 0..2 { press(tab, "Redo") }
  expect marbling_shown(tab) == sample and shows_ink(tab) and tab.is_disabled("Redo")
}

test "one Undo takes back any one step and the stirring since, and a new step clears Redo" {
  set_time_limit(10m)
  tab = open_plain()
  make_sample(tab)
  sample = marbling_shown(tab)
  for step in [
    "Pour afresh", "Ember", "gallery", "drag", "drag and return", "Remove A", "Reverse B",
    "Break Eyot", "Invent a routine",
  ] {
    if step == "gallery" {
      tab.type("Gallery", "Pentagram")
    } else if step.starts_with("drag") {
      pointers.point_to(tab, 0.0, -250.0)
      tab.pointer_down()
      for down in [-220.0, if step == "drag" { -190.0 } else { -250.0 }] {
        pointers.point_to(tab, 0.0, down)
        wait(250ms)
      }

      tab.pointer_up()
    } else {
      tab.click(step)
      if tab.is_visible("Break anyway") { tab.click("Break anyway") }
    }

    wait(250ms)
    if tab.is_visible("Stir") { tab.click("Stir") }
    wait(3s)
    expect marbling_shown(tab) != sample and tab.is_disabled("Redo")
    press(tab, "Undo")
    expect marbling_shown(tab) == sample and tab.is_enabled("Redo")
  }

  pointers.stroke(tab, (-420.0, 0.0), (-420.0, 0.0))
  expect tab.is_disabled("Redo")
}

test "stirring, unstirring, Keep, a touch that drips nothing and a declined Break aren't steps" {
  set_time_limit(10m)
  tab = open_plain()
  pages.pause_after(tab, 4)
  press(tab, "Keep Eyot")
  press(tab, "Break Holm")
  press(tab, "Leave it")
  pointers.stroke(tab, (-490.0, 0.0), (-490.0, 0.0))
  pointers.touch(tab, world_at(archipelago, :stirs(13)).run.islands[holm].shore.center)
  expect tally(tab) == "4 repeats, Holding still"
  tab.press("escape")
  press(tab, "Unstir")
  expect becomes_true(10s, () => tally(tab) == "0 repeats, Paused")
  expect tab.is_disabled("Undo") and tab.is_disabled("Redo")
}

test "fifty steps can be undone and redone" {
  set_time_limit(10m)
  tab = open_plain()
  press(tab, "Pause")
  for k in 1..=50 {
    tab.type("Twist of B", "{105 + 5 * k}")
    tab.press("enter")
  }

  wait(250ms)
  for k in reverse 0..50 {
    press(tab, "Undo")
    expect tab.value("Twist of B") == "{105 + 5 * k}"
  }

  expect tally(tab) == "0 repeats, Paused" and tab.is_disabled("Undo")
  for _ in 0..50 { press(tab, "Redo") }
  expect tab.value("Twist of B") == "355" and tally(tab) == "1 repeat, Paused"
}

test "a fifty-first step makes Undo forget the first" {
  set_time_limit(10m)
  tab = pages.open_at_repeat_4()
  for _ in 0..51 { tab.press_in("Twist of B", "right") }
  wait(250ms)
  expect tab.value("Twist of B") == "360" and pages.steps_undone(tab) == 50
  expect tab.value("Twist of B") == "110" and tally(tab) == "1 repeat, Paused"
}

test "an arrow key that's held on a hub or a slider is one step" {
  set_time_limit(10m)
  tab = open_plain()
  tab.focus(each(css(".hub", text: "B"), "Twist of B"))
  for _ in 0..2 {
    tab.key_down("right")
    for _ in 0..3 { tab.key_repeat("right") }
    tab.key_up("right")
  }

  press(tab, "Undo")
  expect tab.value("Gallery") == ""
  press(tab, "Undo")
  expect tab.value("Gallery") == "0" and tab.is_disabled("Undo")
}

test "two steps in one frame are undone one at a time, even if they cancel out" {
  set_time_limit(10m)
  tab = open_plain()
  pages.pause_after(tab, 2)
  tab.double_click("Reverse B")
  press(tab, "Undo")
  expect tab.attribute("Reverse B", "data-tip") == "Counterclockwise"
  press(tab, "Undo")
  expect tally(tab) == "2 repeats, Paused" and tab.is_disabled("Undo")
}

test "a slider that's dragged back to where it was is a step, and doesn't swallow the next" {
  set_time_limit(10m)
  tab = open_plain()
  tab.type("Twist of B", "360")
  tab.press("enter")
  end = tab.bounding_box("Twist of B").width - 2.0
  pointers.press_along(tab, "Twist of B", (end, 10.0), [(20.0, 10.0), (end, 10.0)])
  pages.pause_after(tab, 2)
  press(tab, "Reverse B")
  press(tab, "Undo")
  expect tally(tab) == "2 repeats, Paused" and tab.value("Twist of B") == "360"
}

test "a slider that's moved while some other key is held still begins a step" {
  set_time_limit(10m)
  tab = open_plain()
  tab.focus("Twist of B")
  tab.key_down("shift")
  tab.key_repeat("shift")
  pointers.press_along(tab, "Twist of B", (80.0, 10.0), [])
  expect tab.value("Twist of B") != "105" and tab.is_enabled("Undo")
}

test "a double click on Redo brings back the marbling from two steps on" {
  set_time_limit(10m)
  tab = open_plain()
  for _ in 0..2 {
    tab.click("Add a turntable")
    tab.click("Put it anywhere")
  }

  pages.pause_after(tab, 2)
  for _ in 0..2 { tab.click("Undo") }
  tab.click("Stir")
  pages.pause_after(tab, 3)
  tab.double_click("Redo")
  wait(250ms)
  expect tab.count(css(".turntable")) == 5 and tally(tab) == "2 repeats, Paused"
}
