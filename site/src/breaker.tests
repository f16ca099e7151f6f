import ./gallery
import ./ring_layout
import ./routines { Turntable }

fn stir_times(edit run: Run, stirs: Int) {
  for _ in 0..stirs { _ = run.advance() }
}

pub fn plan_for(run: Run, target: Island) -> Plan {
  plan(run, target) else panic("no stir was found for {target.name()}")
}

test "one more stir destroys an island that would have lasted" {
  set_time_limit(3m)
  routine = each(gallery.pieces).routine
  var run = Run(ring_layout.even_rings(), routine)
  stir_times(edit run, 4 * routine.size + 1)
  target = run.islands[0]
  breaker = plan_for(run, target).stir

  var spared = copy run
  stir_times(edit spared, 5 * routine.size)
  expect spared.islands.any(island => island.id == target.id)

  run.extend(Turntable { label: :h, stir: breaker })
  stir_times(edit run, 5 * (routine.size + 1))
  expect run.islands.all(island => island.id != target.id)
}

test "an island that's kept survives the breaking of its neighbor" {
  var run = Run(ring_layout.even_rings(), gallery.pieces[2].routine)
  stir_times(edit run, 12)
  for island in 1..4 { run.set_fate(island, :kept) }
  run.extend(Turntable { label: :h, stir: plan_for(run, run.islands[0]).stir })
  stir_times(edit run, 30)
  expect run.islands.filter(island => island.id < 4).map(island => island.id) == [1, 2, 3]
}

fn after_four_repeats(piece: Int) -> Run {
  var run = Run(ring_layout.even_rings(), gallery.pieces[piece].routine)
  stir_times(edit run, 4 * run.routine.size)
  run
}

// Stirs the run itself through ten repeats, and counts those that each island comes through.
fn lives_in(take run: Run) -> Map<Size, Int> {
  var lives = Map.of(run.islands, island => (island.id, 0))
  start = run.repeats()
  for repeat in 1..=10 {
    while run.repeats() < start + repeat { _ = run.advance() }
    _ = run.advance()
    for island in run.islands { lives[island.id] = repeat }
  }

  lives
}

// Carries out a plan, and expects just what it foretold: the target goes, and the casualties are
// the kept islands that go sooner than they do with no Break.
fn expect_as_planned(edit run: Run, target: Size, planned: Plan) {
  kept = run.islands.filter(island => island.fate == :kept).map(island => island.id)
  unbroken = lives_in(run)
  run.extend(Turntable { label: :h, stir: planned.stir })
  broken = lives_in(run)
  expect broken[target] < 5
  expect kept.filter(id => broken[id] < unbroken[id]) == planned.casualties
}

test "a kept island is spared where the first choice of stir would have broken it" {
  set_time_limit(3m)
  (piece, target, kept) = each((0, 1, 6), (1, 1, 2), (3, 8, 9), (4, 0, 1), (5, 10, 11))
  var run = after_four_repeats(piece)
  run.set_fate(Size(kept), :kept)
  first_choice = best_first(run, run.islands[target])[0]
  expect outlasts(run, run.islands[target], first_choice, 5)
    or not outlasts(run, run.islands[kept], first_choice, 10)

  planned = plan_for(run, run.islands[target])
  expect planned.casualties.is_empty()
  expect_as_planned(edit run, Size(target), planned)
}

test "with every other island kept, a plan names just those that will be lost" {
  set_time_limit(3m)
  var run = after_four_repeats(each(0..gallery.pieces.size))
  stir_times(edit run, 1)
  for id in 1..run.islands.size { run.set_fate(id, :kept) }
  planned = plan_for(run, run.islands[0])
  expect_as_planned(edit run, 0, planned)
}

test "a plan foretells what happens in a repeat whose first turntables have been removed" {
  set_time_limit(3m)
  var run = after_four_repeats(0)
  stir_times(edit run, 1)
  for _ in 0..each(1, 2) { run.remove(0) }
  for id in 1..run.islands.size { run.set_fate(id, :kept) }
  planned = plan_for(run, run.islands[0])
  expect_as_planned(edit run, 0, planned)
}

// In the last two of Archipelago's, Reef is a speck already.
test "among kept islands that are wearing away, a plan names just those that it hastens" {
  set_time_limit(5m)
  (piece, stirs, target) =
    each((0, 19, 0), (0, 19, 9), (0, 36, 8), (0, 40, 1), (0, 42, 2), (3, 61, 0))
  var run = Run(ring_layout.even_rings(), gallery.pieces[piece].routine)
  stir_times(edit run, stirs)
  for id in 0..12 {
    if id != target { run.set_fate(id, :kept) }
  }

  expect lives_in(run).any((id, life) => id != target and life < 10)
  planned = plan_for(run, run.island(Size(target)) else panic("the target has gone"))
  expect_as_planned(edit run, Size(target), planned)
}

// Its islands change places in each repeat, so a stir that's aimed at one soon meets the other.
test "in Two spoons, a kept Skerry is spared, and a kept Holm is named as a casualty" {
  var run = after_four_repeats(6)
  (target, kept, casualties) = each((1, 0, 0), (0, 1, 1))
  run.set_fate(Size(kept), :kept)
  planned = plan_for(run, run.islands[target])
  expect planned.casualties.size == casualties
  expect_as_planned(edit run, Size(target), planned)
}
