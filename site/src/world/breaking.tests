import random
import ../helpers/pieces { archipelago, four_winds, holm, skerry, two_spoons }
import ../helpers/stirring { play_to, world_at, world_of }
import ../helpers/worlds { add, remove }
import ../page/reports { Report }
import ../rings { Rings }

// Two spoons after four repeats, with Holm kept.
fn spoons_with_holm_kept() -> World {
  var world = world_of(two_spoons)
  play_to(edit world, :repeats(4))
  world.keep(holm)
  world
}

fn casualties_in(world: World) -> List<Size> {
  if world.chosen?.notice is some(:would_cost(plan)) { plan.casualties } else { [] }
}

test "a Break that would cost a kept island holds still, and goes ahead only by 'Break anyway'" {
  var world = spoons_with_holm_kept()
  expect world.break(skerry) is none and casualties_in(world) == [holm]
  run_for(edit world, 10)
  expect world.run.repeats() == 4 and world.run.islands[skerry].fate == :wild

  expect world.break_anyway() == breaker.plan_for(world.run, world.run.islands[skerry]).stir
  expect world.run.islands[skerry].fate == :doomed and world.break_anyway() is none
}

test "'Break anyway' does nothing once the world has moved on" {
  var world = spoons_with_holm_kept()
  expect world.break(skerry) is none
  each(
    world.release_island(),
    world.set_flow(:stirring),
    world.keep(skerry),
    world.compose(world.run.routine.reversed()),
    remove(edit world, :b),
  )
  expect world.break_anyway() is none
}

test "a Break still asks about a kept island once the paint has ebbed and been stirred again" {
  var world = spoons_with_holm_kept()
  while not world.step(2.0) {}
  play_to(edit world, :repeats(4))
  expect world.break(skerry) is none and casualties_in(world) == [holm]
}

test "on paint that's been unstirred all the way, a Break spares a kept island without asking" {
  var world = world_of(four_winds)
  play_to(edit world, :islands)
  world.keep(holm)
  world.set_flow(:unstirring)
  while world.flow != :paused { world.step(2.0) }

  stir = world.break(skerry)
  expect stir is not none
  add(edit world, stir else panic("no stir"))
  play_to(edit world, :stirs(1))
  expect world.run.island(skerry)?.fate == :doomed

  play_to(edit world, :repeats(6))
  expect world.run.island(skerry) is none and world.run.island(holm)?.fate == :kept
}

// A page test gets a frame after each step, so it can't ask for both in one. That the world hears
// of the turntable first is proved instead, of `add_stir` in page/steps.stet.
test "a Break that's overtaken by an eighth turntable adds no ninth, and turns no island red" {
  var world = world_of(archipelago)
  play_to(edit world, :stirs(13))
  mine = Stir { center: grid.middle, radius: 100, degrees: 45 }
  eight = routines.routine_of(routines.stirs_of(world.run.routine) + List.filled(5, mine))
  world.compose(eight[..7].list())
  var not_overtaken = copy world
  expect not_overtaken.break(holm) is not none

  world.compose(eight)
  expect world.break(holm) is none
    and world.run.routine == eight
    and world.run.islands[holm].fate == :wild
}

// The stirs that Break finds are never added, so Skerry lives on.
test "however it's stirred and unstirred, a red island takes a Break after each five repeats" {
  set_time_limit(5m)
  var world = world_of(two_spoons), rng = random.new(each(1, 2))
  play_to(edit world, :islands)
  expect world.break(skerry) is not none

  var stirred = 0, breaks = 0
  for round in 0..60 {
    // Once, it goes all the way back to the pour.
    world.set_flow(if round == 5 or rng.below(4) == 0 { :unstirring } else { :stirring })
    for _ in 0..(if round == 5 { 50 } else { 2 }) {
      before = world.run.repeats()
      world.step(5.0)
      if world.run.repeats() > before { stirred += 1 }
      expect world.run.island(skerry)?.fate == :doomed
      expect (world.break(skerry) is not none) == (stirred == 5)
      if stirred == 5 { (stirred, breaks) = (0, breaks + 1) }
    }
  }

  expect breaks >= 2
}

// The plain model counts down each red island's repeats. Its Breaks are made up, and its turntables
// are gentle, so that the islands live on.
test "a red island waits just until five repeats have been stirred, or a turntable is removed" {
  set_time_limit(5m)
  var world = world_at(archipelago, :stirs(12)), rng = random.new(each(1, 2))
  var repeats_left = Map<Size, Int>(), cut_short = 0, waited_out = 0
  gentle = Stir { center: grid.middle, radius: 60, degrees: 15 }
  for _ in 0..250 {
    (routine, repeats) = (copy world.run.routine, world.run.repeats())
    match rng.below(32) {
      0..=2 => {
        id = world.run.islands[rng.below(world.run.islands.size)].id
        world.run.set_fate(id, :doomed)
        repeats_left[id] = 5
      }
      3 | 4 => if routine.size < 5 { add(edit world, gentle) }
      5 => if routine.size > 3 {
        remove(edit world, routine[rng.below(routine.size)].label)
        cut_short += repeats_left.size
        repeats_left = Map()
      }
      6 => _ = world.run.retreat()
      7 => world.run = Run.rebuilt(world.run.tray.rings, world.run.record()) else panic("refused")
      else => _ = world.run.advance()
    }

    if world.run.repeats() > repeats {
      waited_out += repeats_left.count((_, left) => left == 1)
      repeats_left = Map.of(repeats_left.keys(), id => (id, repeats_left[id] - 1))
      repeats_left.retain((_, left) => left > 0)
    }

    for island in world.run.islands {
      expect (breaker.obstacle(world.run, island) == :already_breaking)
        == (repeats_left.has(island.id) and not island.is_speck())
    }
  }

  expect cut_short >= 2 and waited_out >= 1
}

// No real island is known to withstand every stir. But with these rings a turntable stirs the far
// side of the grid, so whatever is aimed at an island misses it.
fn world_that_cannot_be_broken() -> World {
  var far_rings = Rings.unsorted()
  for place in 0..grid.cell_count / 2 {
    far_rings.swap(Place(place), Place(place + grid.cell_count / 2))
  }

  routine = routines.routine_of([Stir { center: grid.middle, radius: 100, degrees: 90 }])
  pour = archipelago.pour
  var world = World {
    run: Run(far_rings, routine),
    pour,
    paint: pour.paint(),
    poured: pour.paint(),
  }

  play_to(edit world, :islands)
  world
}

test "a Break that finds no stir adds none, leaves the island as it was, and says so" {
  set_time_limit(3m)
  var world = world_that_cannot_be_broken()
  if each(false, true) { world.keep(skerry) }
  fate = world.run.islands[skerry].fate
  expect world.break(skerry) is none and world.run.islands[skerry].fate == fate

  report = Report.of(world)
  expect report.chosen?.name == "Skerry" and report.notice == :found_no_stir
}
