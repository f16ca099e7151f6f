import ./ring_layout

const left = Stir { center: grid.place_at(330, 448), radius: 280, degrees: 200 }

const right = Stir {
  center: grid.place_at(570, 440),
  radius: 250,
  degrees: 170,
  is_clockwise: false,
}

test "a stir moves most of the paint on its turntable" {
  var tray = Tray(ring_layout.even_rings())
  tray.stir(left)
  var moved = 0
  for place, cell in tray.cells {
    if cell != place { moved += 1 }
  }

  expect 230_000 < moved < 246_301  // The turntable has pi * 280 * 280 cells.
}

test "unstirring takes back sixty stirs, cell for cell" {
  var tray = Tray(ring_layout.even_rings())
  for _ in 0..30 {
    tray.stir(left)
    tray.stir(right)
  }

  expect tray.cells != all_at_home() and tray.cells.sorted() == all_at_home()
  expect tray.unstir() == right.opposite()
  while tray.unstir() is not none {}
  expect tray.cells == all_at_home() and tray.history.is_empty()
}
