import ./breaker
import ./gallery
import ./ring_layout

fn archipelago() -> Run { Run(ring_layout.even_rings(), gallery.pieces[0].routine) }

test "the turntables twist in order, and untwist in the opposite order" {
  var run = archipelago(), letters = ""
  for _ in 0..7 { letters.add(run.advance()?.label.letter else "-") }
  expect letters == "ABCABCA" and run.repeats() == 2

  letters.clear()
  for _ in 0..2 { letters.add(run.retreat()?.label.letter else "-") }
  expect letters == "AC" and run.repeats() == 1

  for _ in 0..6 { letters.add(run.retreat()?.label.letter else "-") }
  expect letters == "ACBACBA-" and run.repeats() == 0
}

test "an empty routine stirs nothing" {
  var run = archipelago()
  run.restart([])
  expect run.advance() is none and run.repeats() == 0
}

fn repeat_until(edit run: Run, repeats: Size) {
  while run.repeats() < repeats { _ = run.advance() }
}

test "every routine in the gallery leaves lasting islands, though none at first" {
  var run = Run(ring_layout.even_rings(), each(gallery.pieces).routine)
  repeat_until(edit run, 2)
  expect run.islands.is_empty()

  repeat_until(edit run, 14)
  expect run.islands.size >= 2
}

// This goes by the tray's own cells, and shares no code with the clusters.
test "the cells inside an outline were together in the tray after every stir" {
  var run = archipelago()
  repeat_until(edit run, 8)
  outlined = run.islands.map(
    island => Set.of(
      grid.disc(island.shore.center, 150)
        .filter(place => island.shore.encloses(place))
        .map(place => run.tray.cells[place])
    )
  )

  expect outlined.size >= 2 and outlined.all(cells => cells.size > 1000)
  while run.retreat() is not none {
    for cells in outlined { expect width_of(run, cells) <= 198 }
  }
}

// The longer side of the box around these cells.
fn width_of(run: Run, cells: Set<Place>) -> Int {
  var left = grid.side, right = 0, top = grid.side, bottom = 0
  for place, cell in run.tray.cells {
    if not cells.has(cell) { continue }
    (x, y) = (place % grid.side, place / grid.side)
    (left, right, top, bottom) = (min(left, x), max(right, x), min(top, y), max(bottom, y))
  }

  max(right - left, bottom - top)
}

test "an island that's torn apart is still there to be seen going, until the next stir" {
  var run = Run(
    ring_layout.even_rings(),
    routines.routine_of([Stir { center: grid.middle, radius: 200, degrees: 90 }]),
  )
  repeat_until(edit run, 3)
  run.extend(Turntable {
    label: :b,
    stir: Stir { center: grid.place_at(548, 448), radius: 170, degrees: 360 },
  })

  while run.islands[0].shore.area() >= islands.area_to_last {
    repeat_until(edit run, run.repeats() + 1)
  }

  _ = run.advance()
  expect run.island(0) is none
}

// How many cells are inside more than one outline.
fn cells_outlined_twice(run: Run) -> Int {
  outlined = run.islands.flat_map(
    island => grid.disc(island.shore.center, 150).filter(place => island.shore.encloses(place))
  )
  outlined.size - Set.of(outlined).size
}

test "an island that's found after a Break doesn't overlap an older one" {
  var run = archipelago()
  repeat_until(edit run, 4)
  cay = run.islands.first_where(island => island.name() == "Cay") else panic("there's no Cay")
  run.extend(Turntable { label: :d, stir: breaker.plan_for(run, cay).stir })
  repeat_until(edit run, 8)
  expect ["Inch", "Bank"].all(name => run.islands.any(island => island.name() == name))
  expect cells_outlined_twice(run) == 0
}

fn islands_under_one_turntable(degrees: stirs.Degrees) -> Size {
  stir = Stir { center: grid.middle, radius: grid.tray_radius, degrees }
  var run = Run(ring_layout.even_rings(), routines.routine_of([stir]))
  repeat_until(edit run, 4)
  run.islands.size
}

test islands_under_one_turntable {
  15 => 0
  30 => 0
  35 => 1
}

test "twelve islands are outlined at most, however many there are to find" {
  var run = Run(ring_layout.even_rings(), gallery.pieces[1].routine)
  expect scout.hearts(run.tray.rings, routines.stirs_of(run.routine)).size > 12
  repeat_until(edit run, 3)
  expect run.islands.size == 12
}

test "an island at the rim has no outline beyond the tray" {
  stir = Stir { center: grid.place_at(77, 551), radius: 60, degrees: 75 }
  var run = Run(ring_layout.even_rings(), routines.routine_of([stir]))
  repeat_until(edit run, 3)
  shore = run.islands[0].shore
  inside = grid.disc(shore.center, 100).filter(place => shore.encloses(place))
  expect inside.all(place => grid.distance(place, grid.middle) <= 446.0)
  expect (inside.size - shore.area()).abs() < 100
}

test "when the names come round again, one that's still in use is passed over" {
  var run = archipelago()
  repeat_until(edit run, 4)
  run.found = 20
  run.extend(Turntable { label: :d, stir: breaker.plan_for(run, run.islands[3]).stir })
  repeat_until(edit run, 7)
  expect run.islands.any(island => island.id >= 20)
  expect Set.of(run.islands.map(island => island.name())).size == run.islands.size
}

fn names_of(islands: [Island]) -> List<Text> { islands.map(island => Text(island.name())).sorted() }

fn kept_names(run: Run) -> List<Text> {
  names_of(run.islands.filter(island => island.fate == :kept))
}

test "unstirring to the pour and stirring again brings back the same islands, kept as before" {
  set_time_limit(3m)
  var run = Run(ring_layout.even_rings(), each(gallery.pieces).routine)
  repeat_until(edit run, 3)
  for id in 1..run.islands.size by 2 { run.set_fate(id, :kept) }
  found = names_of(run.islands)

  repeat_until(edit run, 6)
  kept = kept_names(run)
  while run.retreat() is not none {}
  repeat_until(edit run, 3)
  expect names_of(run.islands) == found and kept_names(run) == kept and not kept.is_empty()
}
