import random
import ../helpers/pieces { archipelago, pentagram }
import ../helpers/stirring { play_to, world_of }
import ../helpers/worlds { meddle }

// All that a person could tell two trays apart by.
fn expect_same_tray(a: World, b: World) {
  expect a.run == b.run and a.pour == b.pour and a.paint == b.paint
}

test "a marbling comes back as it was left, whatever has happened since" {
  set_time_limit(5m)
  var world = world_of(archipelago), rng = random.new(each(1, 2))
  play_to(edit world, :islands)
  for _ in 0..30 { meddle(edit world, edit rng) }
  world.touch(shading.vec2(30.5, 448.5))
  world.let_go()
  world.step(5.0)
  expect world.motion is not none and world.paint != world.pour.paint()

  (marbling, left) = (world.marbling(), copy world)
  world.pour_afresh(pentagram.routine, pentagram.pour)
  for _ in 0..30 { meddle(edit world, edit rng) }
  stands = copy world.shelf
  world.bring_back(marbling)
  expect_same_tray(world, left)
  expect world.marbling() == marbling and world.shelf == stands
  expect world.flow == :paused and world.motion is none and world.repeats == left.run.repeats()
}

test "a marbling comes back with no question open, and no ink still dripping" {
  set_time_limit(3m)
  var world = world_asking_for_a_stand()
  (marbling, expected) = (world.marbling(), copy world)
  if each(false, true) { world.touch(shading.vec2(30.5, 448.5)) }
  world.bring_back(marbling)
  world.drag(shading.vec2(60.5, 448.5))
  run_for(edit world, 2)
  expect world.chosen is none
  expect_same_tray(world, expected)

  // The next stroke has the color that it would have had.
  world.touch(shading.vec2(30.5, 448.5))
  world.let_go()
  expect inked(world, 0).size > 600
}
