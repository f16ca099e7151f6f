import ../helpers/pieces { archipelago }
import ../helpers/stirring { world_of }
import ../helpers/worlds { is_as_poured }

test "a pause lets the current stir finish, and starts no other" {
  var world = world_of(archipelago)
  run_for(edit world, 2)
  world.set_flow(:paused)
  expect world.motion is not none

  run_for(edit world, 10)
  expect world.motion is none and world.run.tray.history.size == 1
}

test "unstirring restores the pour, and stops there" {
  var world = world_of(archipelago)
  run_for(edit world, 15)
  expect not is_as_poured(world)

  world.set_flow(:unstirring)
  run_for(edit world, 20)
  expect is_as_poured(world) and world.flow == :paused and world.repeats == 0
}

test "left alone, the paint ebbs back to the pour and is stirred again" {
  var world = world_of(archipelago), most_repeats = 0
  while not world.step(0.5) { most_repeats = max(most_repeats, world.repeats) }
  expect most_repeats == 14 and is_as_poured(world)

  run_for(edit world, 5)
  expect not is_as_poured(world) and world.run.islands.is_empty()
}

test "with looping off, the stirring goes on" {
  var world = world_of(archipelago)
  world.loops = false
  for _ in 0..121 { world.step(2.0) }
  expect world.repeats == 20
}

test "a slow frame at the start of a stir doesn't make the paint jump" {
  var world = world_of(archipelago)
  while world.motion is none { world.step(0.25) }
  world.step(0.25)
  expect 0.0 < world.twist().done < 0.01
}
