import ../helpers/pieces { motu, pentagram, tombolo }

test "an ornament can't be replaced once the world has moved on" {
  set_time_limit(3m)
  var world = world_asking_for_a_stand()
  routine = world.run.routine
  each(
    world.release_island(),
    world.set_flow(:stirring),
    world.touch(twists.point_of(grid.middle)),
    world.compose(routine.reversed()),
    world.compose(routine[1..].list()),
    world.compose(routine + [Turntable { ..routine[0], label: :d }]),
    world.pour_afresh(routine, pentagram.pour),
  )
  world.replace_ornament(0)
  expect world.shelf.next_serial() == 8 and world.run.island(motu)?.fate != :kept
}

test "a question is withdrawn if another tab replaces its ornament, and not if it replaces another" {
  set_time_limit(3m)
  var world = world_asking_for_a_stand()
  for stand in 0..8 { world.note_stored(Stand(stand)) }
  world.follow_storage(0, world.shelf.cast_on(0) else panic("the stand is free"))
  world.follow_storage(3, shelf.made_up_cast("Theirs", 8))
  expect world.chosen?.notice == :would_replace(0)

  // Even if the newcomer is still the oldest, the yes wasn't for it.
  world.follow_storage(0, shelf.made_up_cast("Theirs", each(0, 9)))
  world.replace_ornament(0)
  expect world.chosen is none and world.shelf.cast_on(0)?.name == "Theirs"
}

test "a yes doesn't answer any question but its own" {
  set_time_limit(3m)
  var world = world_asking_for_a_stand()
  world.replace_ornament(0)
  world.keep(tombolo)
  world.replace_ornament(0)
  expect world.shelf.next_serial() == 9 and world.chosen?.notice == :would_replace(1)
  expect world.break_anyway() is none
    and world.shelf.next_serial() == 9
    and world.run.islands[tombolo].fate == :wild
}
