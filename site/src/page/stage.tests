import test_tabs { BrowserTab, css, role, wait }
import ../pages { open_plain, pause_after, press, tally }

with test_tabs

const first_eight: List<Text> = ["Skerry", "Holm", "Eyot", "Cay", "Atoll", "Inch", "Calf", "Stack"]

fn names_on_stands(tab: BrowserTab) -> List<Text> {
  List.filled_by(
    tab.count(css(".ornament")),
    stand => Text(tab.name_of(css(".ornament:nth-of-type({stand + 1})")).cut(',').0),
  )
}

fn is_gilded(tab: BrowserTab, name: Str) -> Bool { tab.texts(css(".fate-kept strong")).has(name) }

fn open_with_stands_taken() -> BrowserTab {
  tab = open_plain()
  pause_after(tab, 4)
  for name in first_eight {
    press(tab, "Keep {name}")
    expect tab.count(css("#island-card")) == 0
  }

  tab
}

test "a ninth Keep asks first, and changes nothing if the question is withdrawn" {
  set_time_limit(10m)
  tab = open_with_stands_taken()
  for way in ["Leave it", "escape", "s", "p"] {
    press(tab, "Keep Motu")
    wait(2s)
    expect names_on_stands(tab) == first_eight and tally(tab) == "4 repeats, Holding still"
    expect tab.texts(role(:alert))
      == ["Every stand is taken. Motu would replace Skerry, kept after 4 repeats."]

    if way == "Leave it" { tab.click(way) } else { tab.press(way) }
    expect tab.count(css("#island-card")) == 0
    expect names_on_stands(tab) == first_eight and not is_gilded(tab, "Motu")
  }
}

test "'Replace it' replaces just the ornament that was named, even by a double click" {
  set_time_limit(10m)
  tab = open_with_stands_taken()
  press(tab, "Keep Motu")
  tab.double_click("Replace it")
  wait(1s)
  expect names_on_stands(tab) == ["Motu"] + first_eight[1..] and is_gilded(tab, "Motu")

  press(tab, "Keep Tombolo")
  expect tab.texts(role(:alert))
    == ["Every stand is taken. Tombolo would replace Holm, kept after 4 repeats."]
  expect tab.name_of(css(".ornament.at-risk")) == "Holm, kept after 4 repeats"
}
