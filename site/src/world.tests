// What the tests in world/ share, and tests in which a person does a bit of everything.
import random
import ./helpers/pieces { archipelago, four_winds, motu, trefoil }
import ./helpers/stirring { play_to, world_of }
import ./helpers/worlds { is_as_poured, meddle }
import ./picture/outlines { Curve }
import ./placing

fn run_for(edit world: World, seconds: u8) {
  for _ in 0..Int(seconds) * 4 { world.step(0.25) }
}

// The places of the cells that have one of the lagoon's inks.
fn inked(world: World, ink: Int) -> List<Place> {
  color = palettes.packed(palettes.inks(:lagoon)[ink], 0.0)
  grid.disc(grid.middle, 446)
    .filter(place => world.paint[world.run.tray.cells[place]] & 0xffffff == color)
}

// Archipelago with eight islands kept, asking whether Motu should replace the first.
fn world_asking_for_a_stand() -> World {
  var world = world_of(archipelago)
  play_to(edit world, :islands)
  for id in 0..9 { world.keep(id) }
  expect world.chosen == Choice { island: motu, notice: :would_replace(0) }
  world
}

fn do_anything(edit world: World, edit rng: random.Rng) {
  at = shading.vec2(F32(rng.below(1100) - 100), F32(rng.below(1100) - 100))
  island = rng.below(4)
  var routine = copy world.run.routine
  match rng.below(40) {
    0..=3 => world.set_flow(:stirring)
    4 => world.set_flow(if rng.below(2) == 0 { :paused } else { :unstirring })
    5 => world.touch(at)
    6 => world.drag(at)
    7 => world.let_go()
    8 => world.keep(island)
    9 => routine = routines.with_stir(routine, world.break(island) else return) else return
    10 => if rng.below(4) == 0 { routine.truncate(rng.below(3)) }
    11 => routine =
      routines.with_stir(routine, placing.moved(archipelago.routine[0].stir, at)) else return
    12 => if rng.below(4) == 0 { routine.reverse() }
    13 => if routine.size > 1 { routine.remove(rng.below(routine.size)) }
    else => world.step(5.0)
  }

  world.compose(routine)
}

test "whatever a person does, unstirring brings every cell home" {
  set_time_limit(5m)
  var world = world_of(archipelago), rng = random.new(each(1, 2, 3))
  for _ in 0..500 {
    arrangement = world.arrangement
    do_anything(edit world, edit rng)
    if world.arrangement != arrangement { outlines.expect_true_outlines(world.run) }
  }

  world.set_flow(:unstirring)
  while world.flow != :paused { world.step(5.0) }
  expect is_as_poured(world)
}

// Follows some of each outline's cells back to the pour, without the help of the clusters.
fn expect_outlined_cells_were_close(world: World) {
  tray = world.run.tray
  for island in world.run.islands {
    curve = Curve.of(island.shore)
    var heart = island.shore.center
    var places =
      grid.lattice(heart, 110, 5).filter(place => curve.beyond(twists.point_of(place)) < 0.0)
    for stir in reverse tray.history {
      heart = tray.rings.carry(stir.opposite(), heart)
      places = places.map(place => tray.rings.carry(stir.opposite(), place))
      expect places.all(place => grid.distance(place, heart) <= 99.0)
    }
  }
}

test "whatever a person does, outlines stay true and ornaments stay as they were cast" {
  set_time_limit(5m)
  (piece, seed) = each((archipelago, 1), (four_winds, 2), (trefoil, 3))
  var world = world_of(piece)
  var rng = random.new(seed)
  play_to(edit world, :islands)

  var casts = List<Cast>(), outlines_seen = 0, routine_sizes = List<Size>()
  for _ in 0..90 {
    meddle(edit world, edit rng)
    outlines.expect_true_outlines(world.run)
    expect_outlined_cells_were_close(world)
    outlines_seen += world.run.islands.size
    routine_sizes.push(world.run.routine.size)
    expect Set.of(world.run.islands.map(island => island.name())).size == world.run.islands.size

    if world.shelf.next_serial() > casts.size {
      casts.push(world.shelf.cast_on(Stand(casts.size % 8)) else panic("its stand is free"))
    }

    for k in max(casts.size - 8, 0)..casts.size {
      expect world.shelf.cast_on(Stand(k % 8)) == casts[k]
    }
  }

  expect outlines_seen > 100 and not casts.is_empty() and routine_sizes.max() == 6
  expect routine_sizes != routine_sizes.sorted()
}
