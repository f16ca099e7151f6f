import random
import ./grid
import ./helpers/pieces {
  archipelago, four_winds, holm, motu, pentagram, skerry, tombolo, trefoil, two_spoons,
}
import ./helpers/stirring { pause_at, play_to, world_at, world_of }
import ./helpers/worlds { add, area_of, is_as_poured, meddle, remove, sample_world }
import ./page/reports { Report }
import ./picture/outlines { Curve }
import ./placing
import ./rings { Rings }
import ./routines { Label }
import ./stirs { Stir }

fn run_for(edit world: World, seconds: u8) {
  for _ in 0..Int(seconds) * 4 { world.step(0.25) }
}

test "a pause lets the current stir finish, and starts no other" {
  var world = world_of(archipelago)
  run_for(edit world, 2)
  world.set_flow(:paused)
  expect world.motion is not none

  run_for(edit world, 10)
  expect world.motion is none and world.run.tray.history.size == 1
}

test "unstirring restores the pour, and stops there" {
  var world = world_of(archipelago)
  run_for(edit world, 15)
  expect not is_as_poured(world)

  world.set_flow(:unstirring)
  run_for(edit world, 20)
  expect is_as_poured(world) and world.flow == :paused and world.repeats == 0
}

test "left alone, the paint ebbs back to the pour and is stirred again" {
  var world = world_of(archipelago), most_repeats = 0
  while not world.step(0.5) { most_repeats = max(most_repeats, world.repeats) }
  expect most_repeats == 14 and is_as_poured(world)

  run_for(edit world, 5)
  expect not is_as_poured(world) and world.run.islands.is_empty()
}

test "with looping off, the stirring goes on" {
  var world = world_of(archipelago)
  world.loops = false
  for _ in 0..121 { world.step(2.0) }
  expect world.repeats == 20
}

test "one more stir leaves the paint as it is, and joins the repeat that's under way" {
  var world = world_of(archipelago)
  play_to(edit world, :stirs(4))
  extra = Stir { center: grid.middle, radius: 100, degrees: 45 }
  add(edit world, extra)
  expect world.run.tray.history.size == 4

  while world.repeats < 2 { world.step(0.25) }
  expect world.run.tray.history[6] == extra
}

test "two turntables that are added at once both go into the paint as it is" {
  var world = world_of(archipelago)
  play_to(edit world, :stirs(4))
  extra = Stir { center: grid.middle, radius: 100, degrees: 45 }
  world.compose(routines.routine_of(routines.stirs_of(world.run.routine) + [extra, extra]))
  expect world.run.tray.history.size == 4 and world.run.routine.size == 5
}

test "any other change starts again, one repeat in" {
  var world = world_of(archipelago)
  run_for(edit world, 15)
  reversed = world.run.routine.reversed()
  world.compose(reversed)
  expect world.run.tray.history == routines.stirs_of(reversed)
  expect world.repeats == 1 and world.run.islands.is_empty()
}

test "with a Break's turntable removed, the other islands last" {
  set_time_limit(3m)
  var world = sample_world()
  remove(edit world, :d)
  expect world.repeats == 6 and world.flow == :paused and world.run.islands.size == 10
  expect area_of(world, "Skerry") == 14_204 and world.run.island(skerry)?.fate == :kept
  expect area_of(world, "Holm") == 81 and world.run.island(holm)?.fate == :doomed

  known = world.run.islands.map(island => island.id)
  expect pause_at(edit world, :repeats(7)) == "ABC" and world.run.islands.size == 8
  expect area_of(world, "Tombolo") == 2216 and area_of(world, "Reef") == 6072
  pause_at(edit world, :repeats(8))
  expect world.run.islands.all(island => known.has(island.id))
  pause_at(edit world, :repeats(9))
  expect area_of(world, "Key") == 1825
  pause_at(edit world, :repeats(12))
  expect world.run.islands.size == 9
  expect area_of(world, "Skerry") == 13_393 and area_of(world, "Eyot") == 3922
}

test "a turntable that's removed before its turn doesn't get one" {
  var world = world_at(archipelago, :stirs(13))
  remove(edit world, :b)
  expect pause_at(edit world, :repeats(5)) == "C"
  expect area_of(world, "Skerry") == 14_483 and area_of(world, "Holm") == 7414
  expect pause_at(edit world, :repeats(7)) == "ACAC"
  expect area_of(world, "Key") == 2052 and world.run.islands.size == 12
}

test "removing a turntable after its turn, or in the middle of it, skips no other" {
  var world = world_at(archipelago, :stirs(12))
  world.set_flow(:stirring)
  for _ in 0..3 { world.step(0.25) }
  expect world.motion?.move.label == :a and 0.0 < world.twist().done < 1.0
  if each(false, true) { pause_at(edit world, :stirs(13)) }
  remove(edit world, :a)
  expect world.motion?.move.label is none and world.repeats == 4
  expect pause_at(edit world, :repeats(5)) == "BC"
  expect area_of(world, "Skerry") == 14_264 and area_of(world, "Holm") == 6961
  expect pause_at(edit world, :repeats(6)) == "BC"
  expect area_of(world, "Skerry") == 13_907 and area_of(world, "Holm") == 4002
}

test "removing the last turntable to wait its turn ends the repeat, once the paint is at rest" {
  set_time_limit(3m)
  var world = sample_world()
  pause_at(edit world, :stirs(22))
  world.set_flow(:stirring)
  world.step(0.25)
  is_at_rest = each(false, true)
  if is_at_rest { pause_at(edit world, :stirs(23)) }
  remove(edit world, :d)
  expect world.repeats == (if is_at_rest { 7 } else { 6 }) and world.run.repeats_stirred == 7
  expect pause_at(edit world, :repeats(7)) == ""
  expect world.run.islands.size == 8 and area_of(world, "Skerry") == 13_845
  pause_at(edit world, :repeats(8))
  expect area_of(world, "Key") is none
  pause_at(edit world, :repeats(9))
  expect area_of(world, "Key") == 1825
}

test "a removal that ends the third repeat outlines nothing until the fifth" {
  var world = world_at(archipelago, :stirs(8))
  remove(edit world, :c)
  expect world.repeats == 3 and world.run.next_survey() == 5
}

test "with no turntables left the paint stays, even if it was about to ebb" {
  set_time_limit(3m)
  var world = world_of(archipelago)
  is_ebbing = each(false, true)
  while world.repeats < 14 or (is_ebbing and world.flow != :ebbing) { world.step(0.25) }
  for label in [Label.c, :b, :a] { remove(edit world, label) }
  left = copy world.run
  run_for(edit world, 60)
  expect world.run == left and world.repeats == 14 and world.flow == :stirring
}

test "removing a turntable puts off the next ebb" {
  set_time_limit(3m)
  var world = world_of(archipelago)
  while world.repeats < 13 { world.step(5.0) }
  remove(edit world, :b)
  while world.flow != :ebbing { world.step(5.0) }
  expect world.repeats > 30
}

test "unstirring goes on through a removal, and takes back the removed turntable's stirs too" {
  var world = world_at(archipelago, :stirs(7))
  world.set_flow(:unstirring)
  for _ in 0..each(1, 3, 5) { world.step(5.0) }
  remove(edit world, each(:a, :c))
  run_for(edit world, 20)
  expect is_as_poured(world) and world.flow == :paused and world.repeats == 0
}

test "a turntable that takes the place of one just like it is a change that has to be stored" {
  var world = world_at(archipelago, :stirs(6))
  (routine, version) = (copy world.run.routine, world.version())
  remove(edit world, :c)
  world.compose(routine)
  expect world.version() != version
}

// The places of the cells that have one of the lagoon's inks.
fn inked(world: World, ink: Int) -> List<Place> {
  color = palettes.packed(palettes.inks(:lagoon)[ink], 0.0)
  grid.disc(grid.middle, 446)
    .filter(place => world.paint[world.run.tray.cells[place]] & 0xffffff == color)
}

test "a tap leaves a round drop, and a drag leaves a trail of the next ink" {
  var world = world_of(archipelago)
  world.touch(shading.vec2(300.5, 400.5))
  world.let_go()
  expect inked(world, 0) == grid.disc(grid.place_at(300, 400), 15)

  world.touch(shading.vec2(300.5, 600.5))
  world.drag(shading.vec2(600.5, 600.5))
  world.let_go()
  expect 9000 < inked(world, 1).size < 9900
}

test "a drop that falls in the middle of a stir lands under the pointer" {
  var world = world_of(archipelago)
  run_for(edit world, 2)
  world.step(0.25)
  expect 0.2 < world.twist().done < 0.8

  at = shading.vec2(548.5, 448.5)
  world.touch(at)
  world.let_go()
  seen = inked(world, 0)
    .map(place => world.twist().turned(twists.point_of(place), world.twist().done - 1.0))
  expect seen.size == 709 and seen.all(point => (point - at).length() < 19.0)
}

test "a touch outside the tray drips nothing" {
  var world = world_of(archipelago)
  world.touch(shading.vec2(each(-50.0, 5.0, 2000.0), 5.0))
  world.let_go()
  expect world.paint == world.pour.paint()
}

test "a slow frame at the start of a stir doesn't make the paint jump" {
  var world = world_of(archipelago)
  while world.motion is none { world.step(0.25) }
  world.step(0.25)
  expect 0.0 < world.twist().done < 0.01
}

// Two spoons after four repeats, with Holm kept.
fn spoons_with_holm_kept() -> World {
  var world = world_of(two_spoons)
  play_to(edit world, :repeats(4))
  world.keep(holm)
  world
}

fn casualties_in(world: World) -> List<Size> {
  if world.chosen?.notice is some(:would_cost(plan)) { plan.casualties } else { [] }
}

test "a Break that would cost a kept island holds still, and goes ahead only by 'Break anyway'" {
  var world = spoons_with_holm_kept()
  expect world.break(skerry) is none and casualties_in(world) == [holm]
  run_for(edit world, 10)
  expect world.run.repeats() == 4 and world.run.islands[skerry].fate == :wild

  expect world.break_anyway() == breaker.plan_for(world.run, world.run.islands[skerry]).stir
  expect world.run.islands[skerry].fate == :doomed and world.break_anyway() is none
}

test "'Break anyway' does nothing once the world has moved on" {
  var world = spoons_with_holm_kept()
  expect world.break(skerry) is none
  each(
    world.release_island(),
    world.set_flow(:stirring),
    world.keep(skerry),
    world.compose(world.run.routine.reversed()),
    remove(edit world, :b),
  )
  expect world.break_anyway() is none
}

// Archipelago with eight islands kept, asking whether Motu should replace the first.
fn world_asking_for_a_stand() -> World {
  var world = world_of(archipelago)
  play_to(edit world, :islands)
  for id in 0..9 { world.keep(id) }
  expect world.chosen == Choice { island: motu, notice: :would_replace(0) }
  world
}

test "an ornament can't be replaced once the world has moved on" {
  set_time_limit(3m)
  var world = world_asking_for_a_stand()
  routine = world.run.routine
  each(
    world.release_island(),
    world.set_flow(:stirring),
    world.touch(twists.point_of(grid.middle)),
    world.compose(routine.reversed()),
    world.compose(routine[1..].list()),
    world.compose(routine + [Turntable { ..routine[0], label: :d }]),
    world.pour_afresh(routine, pentagram.pour),
  )
  world.replace_ornament(0)
  expect world.shelf.next_serial() == 8 and world.run.island(motu)?.fate != :kept
}

test "a question is withdrawn if another tab replaces its ornament, and not if it replaces another" {
  set_time_limit(3m)
  var world = world_asking_for_a_stand()
  for stand in 0..8 { world.note_stored(Stand(stand)) }
  world.follow_storage(0, world.shelf.cast_on(0) else panic("the stand is free"))
  world.follow_storage(3, shelf.made_up_cast("Theirs", 8))
  expect world.chosen?.notice == :would_replace(0)

  // Even if the newcomer is still the oldest, the yes wasn't for it.
  world.follow_storage(0, shelf.made_up_cast("Theirs", each(0, 9)))
  world.replace_ornament(0)
  expect world.chosen is none and world.shelf.cast_on(0)?.name == "Theirs"
}

test "a yes doesn't answer any question but its own" {
  set_time_limit(3m)
  var world = world_asking_for_a_stand()
  world.replace_ornament(0)
  world.keep(tombolo)
  world.replace_ornament(0)
  expect world.shelf.next_serial() == 9 and world.chosen?.notice == :would_replace(1)
  expect world.break_anyway() is none
    and world.shelf.next_serial() == 9
    and world.run.islands[tombolo].fate == :wild
}

test "a Break still asks about a kept island once the paint has ebbed and been stirred again" {
  var world = spoons_with_holm_kept()
  while not world.step(2.0) {}
  play_to(edit world, :repeats(4))
  expect world.break(skerry) is none and casualties_in(world) == [holm]
}

test "on paint that's been unstirred all the way, a Break spares a kept island without asking" {
  var world = world_of(four_winds)
  play_to(edit world, :islands)
  world.keep(holm)
  world.set_flow(:unstirring)
  while world.flow != :paused { world.step(2.0) }

  stir = world.break(skerry)
  expect stir is not none
  add(edit world, stir else panic("no stir"))
  play_to(edit world, :stirs(1))
  expect world.run.island(skerry)?.fate == :doomed

  play_to(edit world, :repeats(6))
  expect world.run.island(skerry) is none and world.run.island(holm)?.fate == :kept
}

// A page test gets a frame after each step, so it can't ask for both in one. That the world hears
// of the turntable first is proved instead, of `add_stir` in page/session.stet.
test "a Break that's overtaken by an eighth turntable adds no ninth, and turns no island red" {
  var world = world_of(archipelago)
  play_to(edit world, :stirs(13))
  mine = Stir { center: grid.middle, radius: 100, degrees: 45 }
  eight = routines.routine_of(routines.stirs_of(world.run.routine) + List.filled(5, mine))
  world.compose(eight[..7].list())
  var not_overtaken = copy world
  expect not_overtaken.break(holm) is not none

  world.compose(eight)
  expect world.break(holm) is none
    and world.run.routine == eight
    and world.run.islands[holm].fate == :wild
}

// The stirs that Break finds are never added, so Skerry lives on.
test "however it's stirred and unstirred, a red island takes a Break after each five repeats" {
  set_time_limit(5m)
  var world = world_of(two_spoons), rng = random.new(each(1, 2))
  play_to(edit world, :islands)
  expect world.break(skerry) is not none

  var stirred = 0, breaks = 0
  for round in 0..60 {
    // Once, it goes all the way back to the pour.
    world.set_flow(if round == 5 or rng.below(4) == 0 { :unstirring } else { :stirring })
    for _ in 0..(if round == 5 { 50 } else { 2 }) {
      before = world.run.repeats()
      world.step(5.0)
      if world.run.repeats() > before { stirred += 1 }
      expect world.run.island(skerry)?.fate == :doomed
      expect (world.break(skerry) is not none) == (stirred == 5)
      if stirred == 5 { (stirred, breaks) = (0, breaks + 1) }
    }
  }

  expect breaks >= 2
}

// The plain model counts down each red island's repeats. Its Breaks are made up, and its turntables
// are gentle, so that the islands live on.
test "a red island waits just until five repeats have been stirred, or a turntable is removed" {
  set_time_limit(5m)
  var world = world_at(archipelago, :stirs(12)), rng = random.new(each(1, 2))
  var repeats_left = Map<Size, Int>(), cut_short = 0, waited_out = 0
  gentle = Stir { center: grid.middle, radius: 60, degrees: 15 }
  for _ in 0..250 {
    (routine, repeats) = (copy world.run.routine, world.run.repeats())
    match rng.below(32) {
      0..=2 => {
        id = world.run.islands[rng.below(world.run.islands.size)].id
        world.run.set_fate(id, :doomed)
        repeats_left[id] = 5
      }
      3 | 4 => if routine.size < 5 { add(edit world, gentle) }
      5 => if routine.size > 3 {
        remove(edit world, routine[rng.below(routine.size)].label)
        cut_short += repeats_left.size
        repeats_left = Map()
      }
      6 => _ = world.run.retreat()
      7 => world.run = Run.rebuilt(world.run.tray.rings, world.run.record()) else panic("refused")
      else => _ = world.run.advance()
    }

    if world.run.repeats() > repeats {
      waited_out += repeats_left.count((_, left) => left == 1)
      repeats_left = Map.of(repeats_left.keys(), id => (id, repeats_left[id] - 1))
      repeats_left.retain((_, left) => left > 0)
    }

    for island in world.run.islands {
      expect (breaker.obstacle(world.run, island) == :already_breaking)
        == (repeats_left.has(island.id) and not island.is_speck())
    }
  }

  expect cut_short >= 2 and waited_out >= 1
}

// No real island is known to withstand every stir. But with these rings a turntable stirs the far
// side of the grid, so whatever is aimed at an island misses it.
fn world_that_cannot_be_broken() -> World {
  var far_rings = Rings.unsorted()
  for place in 0..grid.cell_count / 2 {
    far_rings.swap(Place(place), Place(place + grid.cell_count / 2))
  }

  routine = routines.routine_of([Stir { center: grid.middle, radius: 100, degrees: 90 }])
  pour = archipelago.pour
  var world = World {
    run: Run(far_rings, routine),
    pour,
    paint: pour.paint(),
    poured: pour.paint(),
  }

  play_to(edit world, :islands)
  world
}

test "a Break that finds no stir adds none, leaves the island as it was, and says so" {
  set_time_limit(3m)
  var world = world_that_cannot_be_broken()
  if each(false, true) { world.keep(skerry) }
  fate = world.run.islands[skerry].fate
  expect world.break(skerry) is none and world.run.islands[skerry].fate == fate

  report = Report.of(world)
  expect report.chosen?.name == "Skerry" and report.notice == :found_no_stir
}

fn do_anything(edit world: World, edit rng: random.Rng) {
  at = shading.vec2(F32(rng.below(1100) - 100), F32(rng.below(1100) - 100))
  island = rng.below(4)
  var routine = copy world.run.routine
  match rng.below(40) {
    0..=3 => world.set_flow(:stirring)
    4 => world.set_flow(if rng.below(2) == 0 { :paused } else { :unstirring })
    5 => world.touch(at)
    6 => world.drag(at)
    7 => world.let_go()
    8 => world.keep(island)
    9 => routine = routines.with_stir(routine, world.break(island) else return) else return
    10 => if rng.below(4) == 0 { routine.truncate(rng.below(3)) }
    11 => routine =
      routines.with_stir(routine, placing.moved(archipelago.routine[0].stir, at)) else return
    12 => if rng.below(4) == 0 { routine.reverse() }
    13 => if routine.size > 1 { routine.remove(rng.below(routine.size)) }
    else => world.step(5.0)
  }

  world.compose(routine)
}

test "whatever a person does, unstirring brings every cell home" {
  set_time_limit(5m)
  var world = world_of(archipelago), rng = random.new(each(1, 2, 3))
  for _ in 0..500 {
    arrangement = world.arrangement
    do_anything(edit world, edit rng)
    if world.arrangement != arrangement { outlines.expect_true_outlines(world.run) }
  }

  world.set_flow(:unstirring)
  while world.flow != :paused { world.step(5.0) }
  expect is_as_poured(world)
}

// Follows some of each outline's cells back to the pour, without the help of the clusters.
fn expect_outlined_cells_were_close(world: World) {
  tray = world.run.tray
  for island in world.run.islands {
    curve = Curve.of(island.shore)
    var heart = island.shore.center
    var places =
      grid.lattice(heart, 110, 5).filter(place => curve.beyond(twists.point_of(place)) < 0.0)
    for stir in reverse tray.history {
      heart = tray.rings.carry(stir.opposite(), heart)
      places = places.map(place => tray.rings.carry(stir.opposite(), place))
      expect places.all(place => grid.distance(place, heart) <= 99.0)
    }
  }
}

test "whatever a person does, outlines stay true and ornaments stay as they were cast" {
  set_time_limit(5m)
  (piece, seed) = each((archipelago, 1), (four_winds, 2), (trefoil, 3))
  var world = world_of(piece)
  var rng = random.new(seed)
  play_to(edit world, :islands)

  var casts = List<Cast>(), outlines_seen = 0, routine_sizes = List<Size>()
  for _ in 0..90 {
    meddle(edit world, edit rng)
    outlines.expect_true_outlines(world.run)
    expect_outlined_cells_were_close(world)
    outlines_seen += world.run.islands.size
    routine_sizes.push(world.run.routine.size)
    expect Set.of(world.run.islands.map(island => island.name())).size == world.run.islands.size

    if world.shelf.next_serial() > casts.size {
      casts.push(world.shelf.cast_on(Stand(casts.size % 8)) else panic("its stand is free"))
    }

    for k in max(casts.size - 8, 0)..casts.size {
      expect world.shelf.cast_on(Stand(k % 8)) == casts[k]
    }
  }

  expect outlines_seen > 100 and not casts.is_empty() and routine_sizes.max() == 6
  expect routine_sizes != routine_sizes.sorted()
}

// All that a person could tell two trays apart by.
fn expect_same_tray(a: World, b: World) {
  expect a.run == b.run and a.pour == b.pour and a.paint == b.paint
}

test "a marbling comes back as it was left, whatever has happened since" {
  set_time_limit(5m)
  var world = world_of(archipelago), rng = random.new(each(1, 2))
  play_to(edit world, :islands)
  for _ in 0..30 { meddle(edit world, edit rng) }
  world.touch(shading.vec2(30.5, 448.5))
  world.let_go()
  world.step(5.0)
  expect world.motion is not none and world.paint != world.pour.paint()

  (marbling, left) = (world.marbling(), copy world)
  world.pour_afresh(pentagram.routine, pentagram.pour)
  for _ in 0..30 { meddle(edit world, edit rng) }
  stands = copy world.shelf
  world.bring_back(marbling)
  expect_same_tray(world, left)
  expect world.marbling() == marbling and world.shelf == stands
  expect world.flow == :paused and world.motion is none and world.repeats == left.run.repeats()
}

test "a marbling comes back with no question open, and no ink still dripping" {
  set_time_limit(3m)
  var world = world_asking_for_a_stand()
  (marbling, expected) = (world.marbling(), copy world)
  if each(false, true) { world.touch(shading.vec2(30.5, 448.5)) }
  world.bring_back(marbling)
  world.drag(shading.vec2(60.5, 448.5))
  run_for(edit world, 2)
  expect world.chosen is none
  expect_same_tray(world, expected)

  // The next stroke has the color that it would have had.
  world.touch(shading.vec2(30.5, 448.5))
  world.let_go()
  expect inked(world, 0).size > 600
}
