import ../helpers/pieces { archipelago }
import ../helpers/stirring { world_of }

test "a tap leaves a round drop, and a drag leaves a trail of the next ink" {
  var world = world_of(archipelago)
  world.touch(shading.vec2(300.5, 400.5))
  world.let_go()
  expect inked(world, 0) == grid.disc(grid.place_at(300, 400), 15)

  world.touch(shading.vec2(300.5, 600.5))
  world.drag(shading.vec2(600.5, 600.5))
  world.let_go()
  expect 9000 < inked(world, 1).size < 9900
}

test "a drop that falls in the middle of a stir lands under the pointer" {
  var world = world_of(archipelago)
  run_for(edit world, 2)
  world.step(0.25)
  expect 0.2 < world.twist().done < 0.8

  at = shading.vec2(548.5, 448.5)
  world.touch(at)
  world.let_go()
  seen = inked(world, 0)
    .map(place => world.twist().turned(twists.point_of(place), world.twist().done - 1.0))
  expect seen.size == 709 and seen.all(point => (point - at).length() < 19.0)
}

test "a touch outside the tray drips nothing" {
  var world = world_of(archipelago)
  world.touch(shading.vec2(each(-50.0, 5.0, 2000.0), 5.0))
  world.let_go()
  expect world.paint == world.pour.paint()
}
