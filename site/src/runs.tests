import random
import ./breaker
import ./gallery
import ./helpers/pieces { archipelago, cay, pentagram }
import ./helpers/stirring { advance_to, run_at, run_of }
import ./ring_layout
import ./scout

test "the turntables twist in order, and untwist in the opposite order" {
  var run = run_of(archipelago), letters = ""
  for _ in 0..7 { letters.add(run.advance()?.label?.letter else "-") }
  expect letters == "ABCABCA" and run.repeats() == 2

  letters.clear()
  for _ in 0..2 { letters.add(run.retreat()?.label?.letter else "-") }
  expect letters == "AC" and run.repeats() == 1

  for _ in 0..6 { letters.add(run.retreat()?.label?.letter else "-") }
  expect letters == "ACBACBA-" and run.repeats() == 0
}

test "an empty routine stirs nothing" {
  var run = run_of(archipelago)
  run.restart([])
  expect run.advance() is none and run.repeats() == 0
}

test "every routine in the gallery leaves lasting islands, though none at first" {
  var run = run_at(each(gallery.pieces), :repeats(2))
  expect run.islands.is_empty()

  advance_to(edit run, :repeats(14))
  expect run.islands.size >= 2
}

// This goes by the tray's own cells, and shares no code with the clusters.
test "the cells inside an outline were together in the tray after every stir" {
  var run = run_at(archipelago, :repeats(8))
  outlined = run.islands.map(
    island => Set.of(
      grid.disc(island.shore.center, 150)
        .filter(place => island.shore.encloses(place))
        .map(place => run.tray.cells[place])
    )
  )

  expect outlined.size >= 2 and outlined.all(cells => cells.size > 1000)
  while run.retreat() is not none {
    for cells in outlined { expect width_of(run, cells) <= 198 }
  }
}

// The longer side of the box around these cells.
fn width_of(run: Run, cells: Set<Place>) -> Int {
  var left = grid.side, right = 0, top = grid.side, bottom = 0
  for place, cell in run.tray.cells {
    if not cells.has(cell) { continue }
    (x, y) = (place % grid.side, place / grid.side)
    (left, right, top, bottom) = (min(left, x), max(right, x), min(top, y), max(bottom, y))
  }

  max(right - left, bottom - top)
}

test "an island that's torn apart is still there to be seen going, until the next stir" {
  var run = Run(
    ring_layout.even_rings(),
    routines.routine_of([Stir { center: grid.middle, radius: 200, degrees: 90 }]),
  )
  advance_to(edit run, :repeats(3))
  run.extend(Turntable {
    label: :b,
    stir: Stir { center: grid.place_at(548, 448), radius: 170, degrees: 360 },
  })

  while run.islands[0].shore.area() >= islands.area_to_last {
    advance_to(edit run, :repeats(run.repeats() + 1))
  }

  _ = run.advance()
  expect run.island(0) is none
}

// How many cells are inside more than one outline.
fn cells_outlined_twice(run: Run) -> Int {
  outlined = run.islands.flat_map(
    island => grid.disc(island.shore.center, 150).filter(place => island.shore.encloses(place))
  )
  outlined.size - Set.of(outlined).size
}

test "an island that's found after a Break doesn't overlap an older one" {
  var run = run_at(archipelago, :repeats(4))
  expect run.islands[cay].name() == "Cay"
  run.extend(Turntable { label: :d, stir: breaker.plan_for(run, run.islands[cay]).stir })
  advance_to(edit run, :repeats(8))
  expect ["Inch", "Bank"].all(name => run.islands.any(island => island.name() == name))
  expect cells_outlined_twice(run) == 0
}

fn islands_under_one_turntable(degrees: stirs.Degrees) -> Size {
  stir = Stir { center: grid.middle, radius: grid.tray_radius, degrees }
  var run = Run(ring_layout.even_rings(), routines.routine_of([stir]))
  advance_to(edit run, :repeats(4))
  run.islands.size
}

test islands_under_one_turntable {
  15 => 0
  30 => 0
  35 => 1
}

test "twelve islands are outlined at most, however many there are to find" {
  var run = run_of(pentagram)
  expect scout.hearts(run.tray.rings, routines.stirs_of(run.routine)).size > 12
  advance_to(edit run, :repeats(3))
  expect run.islands.size == 12
}

test "an island at the rim has no outline beyond the tray" {
  stir = Stir { center: grid.place_at(77, 551), radius: 60, degrees: 75 }
  var run = Run(ring_layout.even_rings(), routines.routine_of([stir]))
  advance_to(edit run, :repeats(3))
  shore = run.islands[0].shore
  inside = grid.disc(shore.center, 100).filter(place => shore.encloses(place))
  expect inside.all(place => grid.distance(place, grid.middle) <= 446.0)
  expect (inside.size - shore.area()).abs() < 100
}

test "when the names come round again, one that's still in use is passed over" {
  var run = run_at(archipelago, :repeats(4))
  run.found = 20
  run.extend(Turntable { label: :d, stir: breaker.plan_for(run, run.islands[cay]).stir })
  advance_to(edit run, :repeats(7))
  expect run.islands.any(island => island.id >= 20)
  expect Set.of(run.islands.map(island => island.name())).size == run.islands.size
}

fn names_of(islands: [Island]) -> List<Text> { islands.map(island => Text(island.name())).sorted() }

fn kept_names(run: Run) -> List<Text> {
  names_of(run.islands.filter(island => island.fate == :kept))
}

test "unstirring to the pour and stirring again brings back the same islands, kept as before" {
  set_time_limit(3m)
  var run = run_at(each(gallery.pieces), :repeats(3))
  for id in 1..run.islands.size by 2 { run.set_fate(id, :kept) }
  found = names_of(run.islands)

  advance_to(edit run, :repeats(6))
  kept = kept_names(run)
  while run.retreat() is not none {}
  advance_to(edit run, :repeats(3))
  expect names_of(run.islands) == found and kept_names(run) == kept and not kept.is_empty()
}

// Archipelago, after each character of a script: `>` stirs, `<` unstirs, `+` adds a turntable, and
// a letter removes one. It lists who twisted, with `?` for a removed turntable, and each new count
// of repeats.
fn play(script: Str) -> Text {
  var run = run_of(archipelago), log = ""
  for step in script.chars {
    repeats = run.repeats()
    match step {
      '>' => log.add(run.advance()?.label?.letter else "-")
      '<' => log.add(run.retreat().map(move => move.label?.letter else "?") else "-")
      '+' => add_turntable(edit run, archipelago.routine[1].stir)
      else => run.remove(
        run.routine.find_where(turntable => turntable.label.letter == "{step}")
          else panic("no such")
      )
    }

    if run.repeats() != repeats { log.add("{run.repeats()}") }
  }

  log
}

fn add_turntable(edit run: Run, stir: Stir) {
  if routines.with_stir(run.routine, stir)?.last() is some(added) { run.extend(added) }
}

test play {
  ">B>>>"       => "AC1AC2"
  ">A>>>>"      => "ABC1BC2"
  ">>C>>"       => "AB1AB2"
  ">ABC>+>"     => "A1-A2"
  "ABC>+>"      => "-A1"

  // A new turntable has its own turn, even with the letter and the stir of one that has twisted.
  ">>B+>>"      => "ABCB1"
  ">>>B+<<<<"   => "ABC1C0?A-"
  ">>>B<<>>>"   => "ABC1C0?C1AC2"
  ">>>C<>>"     => "ABC1?AB2"
  ">>>C<<>"     => "ABC1?B0B1"
  ">>>C+<>"     => "ABC1?0C1"
  ">>>ABC<><<<" => "ABC1?-??0-"
}

// A plain model of whose turn it is, in which each turntable has a number that's never used again.
// `repeats` lists who twisted in each repeat, and its last is the one under way.
data Rota { numbers: List<Int>, repeats: List<List<Int>> = [[]] }

fn Rota.waiting(self) -> List<Int> {
  @numbers.filter(number => not @repeats[@repeats.size - 1].has(number))
}

fn Rota.end_repeat_if_due(edit self) {
  if @waiting().is_empty() and @repeats.last() != [] { @repeats.push([]) }
}

// These two give the turntable's position in the routine, if it's still there.
fn Rota.stir(edit self) -> Int? {
  next = try @waiting().first()
  @repeats[@repeats.size - 1].push(next)
  @numbers.find(next)
}

fn Rota.unstir(edit self) -> Int? {
  if @repeats.size > 1 and @repeats.last() == [] { _ = @repeats.pop() }
  @numbers.find(try @repeats[@repeats.size - 1].pop())
}

// These twists are too gentle to leave islands, which saves looking for them.
test "however turntables come and go, each that's there twists once in each repeat, in its order" {
  set_time_limit(5m)
  var run = Run(ring_layout.even_rings(), []), rota = Rota { numbers: [] }
  var rng = random.new(each(1, 2, 3))
  for number in 0..600 {
    match rng.below(12) {
      0 | 1 => if run.routine.size < 5 {
        add_turntable(edit run, Stir { center: grid.middle, radius: 60, degrees: rng.below(3) })
        rota.numbers.push(number)
      }
      2 | 3 => if not run.routine.is_empty() {
        index = Size(rng.below(run.routine.size))
        run.remove(index)
        rota.numbers.remove(index)
      }
      4..=6 => for _ in 0..rng.below(4) {
        label = rota.unstir().map(k => run.routine[k].label)
        expect run.retreat()?.label == label
        rota.end_repeat_if_due()
      }
      else => {
        next = rota.stir().map(k => Move { label: run.routine[k].label, stir: run.routine[k].stir })
        expect run.advance() == next
      }
    }

    rota.end_repeat_if_due()
    expect run.repeats() == rota.repeats.size - 1
    expect run.is_between_repeats() == (rota.repeats.last() == [])
    expect run.rest_of_repeat().size == rota.waiting().size

    record = run.record()
    expect Turns.rebuilt(record.history.size, record.repeat_ends, record.orphans) == run.turns
    expect record.follows_its_routine(run.turns) and record.has_sound_counts()
  }
}
