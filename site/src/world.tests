import ./gallery
import ./routines
import ./stirs { Stir }
import ./grid

fn first_world() -> World { World(gallery.pieces[0].routine, gallery.pieces[0].pour) }

fn run_for(edit world: World, seconds: u8) {
  for _ in 0..Int(seconds) * 4 { world.step(0.25) }
}

fn is_as_poured(world: World) -> Bool {
  world.run.tray.cells == List.filled_by(grid.cell_count, place => Place(place))
}

test "a pause lets the current stir finish, and starts no other" {
  var world = first_world()
  run_for(edit world, 2)
  world.set_flow(:paused)
  expect world.motion is not none

  run_for(edit world, 10)
  expect world.motion is none and world.run.tray.history.size == 1
}

test "unstirring restores the pour, and stops there" {
  var world = first_world()
  run_for(edit world, 15)
  expect not is_as_poured(world)

  world.set_flow(:unstirring)
  run_for(edit world, 20)
  expect is_as_poured(world) and world.flow == :paused and world.repeats == 0
}

test "left alone, the paint ebbs back to the pour and is stirred again" {
  var world = first_world(), most_repeats = 0
  while not world.step(0.5) { most_repeats = max(most_repeats, world.repeats) }
  expect most_repeats == 14 and is_as_poured(world)

  run_for(edit world, 5)
  expect not is_as_poured(world) and world.run.islands.is_empty()
}

test "with looping off, the stirring goes on" {
  var world = first_world()
  world.loops = false
  for _ in 0..61 { world.step(2.0) }
  expect world.repeats == 20
}

test "one more stir leaves the paint as it is, and joins the repeat that's under way" {
  var world = first_world()
  while world.run.tray.history.size < 4 { world.step(0.25) }
  extra = Stir { center: grid.middle, radius: 100, degrees: 45 }
  world.compose(routines.with_stir(world.run.routine, extra) else panic("the routine is full"))
  expect world.run.tray.history.size == 4

  while world.repeats < 2 { world.step(0.25) }
  expect world.run.tray.history[6] == extra
}

test "any other change starts again, one repeat in" {
  var world = first_world()
  run_for(edit world, 15)
  reversed = world.run.routine.reversed()
  world.compose(reversed)
  expect world.run.tray.history == routines.stirs_of(reversed)
  expect world.repeats == 1 and world.run.islands.is_empty()
}
