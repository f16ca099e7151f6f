import ../helpers/pieces { archipelago, holm, skerry }
import ../helpers/stirring { pause_at, play_to, world_at, world_of }
import ../helpers/worlds { add, area_of, is_as_poured, remove, sample_world }
import ../routines { Label }

test "one more stir leaves the paint as it is, and joins the repeat that's under way" {
  var world = world_of(archipelago)
  play_to(edit world, :stirs(4))
  extra = Stir { center: grid.middle, radius: 100, degrees: 45 }
  add(edit world, extra)
  expect world.run.tray.history.size == 4

  while world.repeats < 2 { world.step(0.25) }
  expect world.run.tray.history[6] == extra
}

test "two turntables that are added at once both go into the paint as it is" {
  var world = world_of(archipelago)
  play_to(edit world, :stirs(4))
  extra = Stir { center: grid.middle, radius: 100, degrees: 45 }
  world.compose(routines.routine_of(routines.stirs_of(world.run.routine) + [extra, extra]))
  expect world.run.tray.history.size == 4 and world.run.routine.size == 5
}

test "any other change starts again, one repeat in" {
  var world = world_of(archipelago)
  run_for(edit world, 15)
  reversed = world.run.routine.reversed()
  world.compose(reversed)
  expect world.run.tray.history == routines.stirs_of(reversed)
  expect world.repeats == 1 and world.run.islands.is_empty()
}

test "with a Break's turntable removed, the other islands last" {
  set_time_limit(3m)
  var world = sample_world()
  remove(edit world, :d)
  expect world.repeats == 6 and world.flow == :paused and world.run.islands.size == 10
  expect area_of(world, "Skerry") == 14_204 and world.run.island(skerry)?.fate == :kept
  expect area_of(world, "Holm") == 81 and world.run.island(holm)?.fate == :doomed

  known = world.run.islands.map(island => island.id)
  expect pause_at(edit world, :repeats(7)) == "ABC" and world.run.islands.size == 8
  expect area_of(world, "Tombolo") == 2216 and area_of(world, "Reef") == 6072
  pause_at(edit world, :repeats(8))
  expect world.run.islands.all(island => known.has(island.id))
  pause_at(edit world, :repeats(9))
  expect area_of(world, "Key") == 1825
  pause_at(edit world, :repeats(12))
  expect world.run.islands.size == 9
  expect area_of(world, "Skerry") == 13_393 and area_of(world, "Eyot") == 3922
}

test "a turntable that's removed before its turn doesn't get one" {
  var world = world_at(archipelago, :stirs(13))
  remove(edit world, :b)
  expect pause_at(edit world, :repeats(5)) == "C"
  expect area_of(world, "Skerry") == 14_483 and area_of(world, "Holm") == 7414
  expect pause_at(edit world, :repeats(7)) == "ACAC"
  expect area_of(world, "Key") == 2052 and world.run.islands.size == 12
}

test "removing a turntable after its turn, or in the middle of it, skips no other" {
  var world = world_at(archipelago, :stirs(12))
  world.set_flow(:stirring)
  for _ in 0..3 { world.step(0.25) }
  expect world.motion?.move.label == :a and 0.0 < world.twist().done < 1.0
  if each(false, true) { pause_at(edit world, :stirs(13)) }
  remove(edit world, :a)
  expect world.motion?.move.label is none and world.repeats == 4
  expect pause_at(edit world, :repeats(5)) == "BC"
  expect area_of(world, "Skerry") == 14_264 and area_of(world, "Holm") == 6961
  expect pause_at(edit world, :repeats(6)) == "BC"
  expect area_of(world, "Skerry") == 13_907 and area_of(world, "Holm") == 4002
}

test "removing the last turntable to wait its turn ends the repeat, once the paint is at rest" {
  set_time_limit(3m)
  var world = sample_world()
  pause_at(edit world, :stirs(22))
  world.set_flow(:stirring)
  world.step(0.25)
  is_at_rest = each(false, true)
  if is_at_rest { pause_at(edit world, :stirs(23)) }
  remove(edit world, :d)
  expect world.repeats == (if is_at_rest { 7 } else { 6 }) and world.run.repeats_stirred == 7
  expect pause_at(edit world, :repeats(7)) == ""
  expect world.run.islands.size == 8 and area_of(world, "Skerry") == 13_845
  pause_at(edit world, :repeats(8))
  expect area_of(world, "Key") is none
  pause_at(edit world, :repeats(9))
  expect area_of(world, "Key") == 1825
}

test "a removal that ends the third repeat outlines nothing until the fifth" {
  var world = world_at(archipelago, :stirs(8))
  remove(edit world, :c)
  expect world.repeats == 3 and world.run.next_survey() == 5
}

test "with no turntables left the paint stays, even if it was about to ebb" {
  set_time_limit(3m)
  var world = world_of(archipelago)
  is_ebbing = each(false, true)
  while world.repeats < 14 or (is_ebbing and world.flow != :ebbing) { world.step(0.25) }
  for label in [Label.c, :b, :a] { remove(edit world, label) }
  left = copy world.run
  run_for(edit world, 60)
  expect world.run == left and world.repeats == 14 and world.flow == :stirring
}

test "removing a turntable puts off the next ebb" {
  set_time_limit(3m)
  var world = world_of(archipelago)
  while world.repeats < 13 { world.step(5.0) }
  remove(edit world, :b)
  while world.flow != :ebbing { world.step(5.0) }
  expect world.repeats > 30
}

test "unstirring goes on through a removal, and takes back the removed turntable's stirs too" {
  var world = world_at(archipelago, :stirs(7))
  world.set_flow(:unstirring)
  for _ in 0..each(1, 3, 5) { world.step(5.0) }
  remove(edit world, each(:a, :c))
  run_for(edit world, 20)
  expect is_as_poured(world) and world.flow == :paused and world.repeats == 0
}

test "a turntable that takes the place of one just like it is a change that has to be stored" {
  var world = world_at(archipelago, :stirs(6))
  (routine, version) = (copy world.run.routine, world.version())
  remove(edit world, :c)
  world.compose(routine)
  expect world.version() != version
}
