import random
import ./gallery
import ./placing
import ./routines
import ./stirs { Stir }
import ./grid

fn first_world() -> World { World(gallery.pieces[0].routine, gallery.pieces[0].pour) }

fn run_for(edit world: World, seconds: u8) {
  for _ in 0..Int(seconds) * 4 { world.step(0.25) }
}

fn is_as_poured(world: World) -> Bool {
  world.run.tray.cells == List.filled_by(grid.cell_count, place => Place(place))
}

test "a pause lets the current stir finish, and starts no other" {
  var world = first_world()
  run_for(edit world, 2)
  world.set_flow(:paused)
  expect world.motion is not none

  run_for(edit world, 10)
  expect world.motion is none and world.run.tray.history.size == 1
}

test "unstirring restores the pour, and stops there" {
  var world = first_world()
  run_for(edit world, 15)
  expect not is_as_poured(world)

  world.set_flow(:unstirring)
  run_for(edit world, 20)
  expect is_as_poured(world) and world.flow == :paused and world.repeats == 0
}

test "left alone, the paint ebbs back to the pour and is stirred again" {
  var world = first_world(), most_repeats = 0
  while not world.step(0.5) { most_repeats = max(most_repeats, world.repeats) }
  expect most_repeats == 14 and is_as_poured(world)

  run_for(edit world, 5)
  expect not is_as_poured(world) and world.run.islands.is_empty()
}

test "with looping off, the stirring goes on" {
  var world = first_world()
  world.loops = false
  for _ in 0..121 { world.step(2.0) }
  expect world.repeats == 20
}

test "one more stir leaves the paint as it is, and joins the repeat that's under way" {
  var world = first_world()
  while world.run.tray.history.size < 4 { world.step(0.25) }
  extra = Stir { center: grid.middle, radius: 100, degrees: 45 }
  world.compose(routines.with_stir(world.run.routine, extra) else panic("the routine is full"))
  expect world.run.tray.history.size == 4

  while world.repeats < 2 { world.step(0.25) }
  expect world.run.tray.history[6] == extra
}

test "any other change starts again, one repeat in" {
  var world = first_world()
  run_for(edit world, 15)
  reversed = world.run.routine.reversed()
  world.compose(reversed)
  expect world.run.tray.history == routines.stirs_of(reversed)
  expect world.repeats == 1 and world.run.islands.is_empty()
}

// The places of the cells that have one of the lagoon's inks.
fn inked(world: World, ink: Int) -> List<Place> {
  color = palettes.packed(palettes.inks(:lagoon)[ink], 0.0)
  grid.disc(grid.middle, 446)
    .filter(place => world.paint[world.run.tray.cells[place]] & 0xffffff == color)
}

test "a tap leaves a round drop, and a drag leaves a trail of the next ink" {
  var world = first_world()
  world.touch(shading.vec2(300.5, 400.5))
  world.let_go()
  expect inked(world, 0) == grid.disc(grid.place_at(300, 400), 15)

  world.touch(shading.vec2(300.5, 600.5))
  world.drag(shading.vec2(600.5, 600.5))
  world.let_go()
  expect 9000 < inked(world, 1).size < 9900
}

test "a drop that falls in the middle of a stir lands under the pointer" {
  var world = first_world()
  run_for(edit world, 2)
  world.step(0.25)
  expect 0.2 < world.twist().done < 0.8

  at = shading.vec2(548.5, 448.5)
  world.touch(at)
  world.let_go()
  seen = inked(world, 0)
    .map(place => world.twist().turned(twists.point_of(place), world.twist().done - 1.0))
  expect seen.size == 709 and seen.all(point => (point - at).length() < 19.0)
}

test "a touch outside the tray drips nothing" {
  var world = first_world()
  world.touch(shading.vec2(each(-50.0, 5.0, 2000.0), 5.0))
  world.let_go()
  expect world.paint == world.pour.paint()
}

test "a slow frame at the start of a stir doesn't make the paint jump" {
  var world = first_world()
  while world.motion is none { world.step(0.25) }
  world.step(0.25)
  expect 0.0 < world.twist().done < 0.01
}

// Two spoons after four repeats, with Holm kept.
fn spoons_with_holm_kept() -> World {
  var world = World(gallery.pieces[6].routine, gallery.pieces[6].pour)
  while world.run.repeats() < 4 { world.step(2.0) }
  world.keep(1)
  world
}

test "a Break that would cost a kept island holds still, and goes ahead only if it's insisted on" {
  var world = spoons_with_holm_kept()
  expect world.doom(0) is none and world.chosen?.warning?.casualties == [1]
  run_for(edit world, 10)
  expect world.run.repeats() == 4 and world.run.islands[0].fate == :wild

  expect world.insist() == breaker.plan(world.run, world.run.islands[0]).stir
  expect world.run.islands[0].fate == :doomed and world.insist() is none
}

test "a warning can't be insisted on once the world has moved on" {
  var world = spoons_with_holm_kept()
  expect world.doom(0) is none
  each(
    world.release_island(),
    world.set_flow(:stirring),
    world.keep(0),
    world.compose(world.run.routine.reversed()),
  )
  expect world.insist() is none
}

fn do_anything(edit world: World, edit rng: random.Rng) {
  at = shading.vec2(F32(rng.below(1100) - 100), F32(rng.below(1100) - 100))
  island = rng.below(4)
  var routine = copy world.run.routine
  match rng.below(40) {
    0..=3 => world.set_flow(:stirring)
    4 => world.set_flow(if rng.below(2) == 0 { :paused } else { :unstirring })
    5 => world.touch(at)
    6 => world.drag(at)
    7 => world.let_go()
    8 => world.keep(island)
    9 => routine = routines.with_stir(routine, world.doom(island) else return) else return
    10 => if rng.below(4) == 0 { routine.truncate(rng.below(3)) }
    11 => routine =
      routines.with_stir(routine, placing.moved(gallery.pieces[0].routine[0].stir, at)) else return
    else => world.step(5.0)
  }

  world.compose(routine)
}

test "whatever a person does, unstirring brings every cell home" {
  set_time_limit(3m)
  var world = first_world(), rng = random.new(each(1, 2, 3))
  for _ in 0..500 { do_anything(edit world, edit rng) }

  world.set_flow(:unstirring)
  while world.flow != :paused { world.step(5.0) }
  expect is_as_poured(world)
}
