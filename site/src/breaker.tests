import ./gallery
import ./helpers/pieces {
  archipelago, compass, four_winds, holm, moon_and_tide, pentagram, skerry, trefoil, two_spoons,
}
import ./helpers/stirring { advance_to, run_at }
import ./routines { Turntable }

pub fn plan_for(run: Run, target: Island) -> Plan {
  plan(run, target) else panic("no stir was found for {target.name()}")
}

test "one more stir destroys an island that would have lasted" {
  set_time_limit(3m)
  piece = each(gallery.pieces)
  start = 4 * piece.routine.size + 1
  var run = run_at(piece, :stirs(start))
  target = run.islands[0]
  breaker = plan_for(run, target).stir

  var spared = copy run
  advance_to(edit spared, :stirs(start + 5 * spared.routine.size))
  expect spared.islands.any(island => island.id == target.id)

  run.extend(Turntable { label: :h, stir: breaker })
  advance_to(edit run, :stirs(start + 5 * run.routine.size))
  expect run.islands.all(island => island.id != target.id)
}

test "an island that's kept survives the breaking of its neighbor" {
  var run = run_at(four_winds, :stirs(12))
  for island in 1..4 { run.set_fate(island, :kept) }
  run.extend(Turntable { label: :h, stir: plan_for(run, run.islands[0]).stir })
  advance_to(edit run, :stirs(42))
  expect run.islands.filter(island => island.id < 4).map(island => island.id) == [1, 2, 3]
}

// Stirs the run itself through ten repeats, and counts those that each island comes through.
fn lives_in(take run: Run) -> Map<Size, Int> {
  var lives = Map.of(run.islands, island => (island.id, 0))
  start = run.repeats()
  for repeat in 1..=10 {
    advance_to(edit run, :repeats(start + repeat))
    _ = run.advance()
    for island in run.islands { lives[island.id] = repeat }
  }

  lives
}

// Carries out a plan, and expects just what it foretold: the target goes, and the casualties are
// the kept islands that go sooner than they do with no Break.
fn expect_as_planned(edit run: Run, target: Size, planned: Plan) {
  kept = run.islands.filter(island => island.fate == :kept).map(island => island.id)
  unbroken = lives_in(run)
  run.extend(Turntable { label: :h, stir: planned.stir })
  broken = lives_in(run)
  expect broken[target] < 5
  expect kept.filter(id => broken[id] < unbroken[id]) == planned.casualties
}

test "a kept island is spared where the first choice of stir would have broken it" {
  set_time_limit(3m)
  (piece, target, kept) = each(
    (archipelago, 1, 6),
    (pentagram, 1, 2),
    (trefoil, 8, 9),
    (moon_and_tide, 0, 1),
    (compass, 10, 11),
  )
  var run = run_at(piece, :repeats(4))
  run.set_fate(Size(kept), :kept)
  first_choice = best_first(run, run.islands[target])[0]
  expect outlasts(run, run.islands[target], first_choice, 5)
    or not outlasts(run, run.islands[kept], first_choice, 10)

  planned = plan_for(run, run.islands[target])
  expect planned.casualties.is_empty()
  expect_as_planned(edit run, Size(target), planned)
}

test "with every other island kept, a plan names just those that will be lost" {
  set_time_limit(3m)
  var run = run_at(each(gallery.pieces), :repeats(4))
  _ = run.advance()
  for id in 1..run.islands.size { run.set_fate(id, :kept) }
  planned = plan_for(run, run.islands[0])
  expect_as_planned(edit run, 0, planned)
}

test "a plan foretells what happens in a repeat whose first turntables have been removed" {
  set_time_limit(3m)
  var run = run_at(archipelago, :stirs(13))
  for _ in 0..each(1, 2) { run.remove(0) }
  for id in 1..run.islands.size { run.set_fate(id, :kept) }
  planned = plan_for(run, run.islands[0])
  expect_as_planned(edit run, 0, planned)
}

// In the last two of Archipelago's, Reef is a speck already.
test "among kept islands that are wearing away, a plan names just those that it hastens" {
  set_time_limit(5m)
  (piece, stirs, target) = each(
    (archipelago, 19, 0),
    (archipelago, 19, 9),
    (archipelago, 36, 8),
    (archipelago, 40, 1),
    (archipelago, 42, 2),
    (trefoil, 61, 0),
  )
  var run = run_at(piece, :stirs(stirs))
  for id in 0..12 {
    if id != target { run.set_fate(id, :kept) }
  }

  expect lives_in(run).any((id, life) => id != target and life < 10)
  planned = plan_for(run, run.island(Size(target)) else panic("the target has gone"))
  expect_as_planned(edit run, Size(target), planned)
}

// Its islands change places in each repeat, so a stir that's aimed at one soon meets the other.
test "in Two spoons, a kept Skerry is spared, and a kept Holm is named as a casualty" {
  var run = run_at(two_spoons, :repeats(4))
  (target, kept, casualties) = each((holm, skerry, 0), (skerry, holm, 1))
  run.set_fate(Size(kept), :kept)
  planned = plan_for(run, run.islands[target])
  expect planned.casualties.size == casualties
  expect_as_planned(edit run, Size(target), planned)
}
