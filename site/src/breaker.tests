import ./gallery
import ./ring_layout
import ./routines { Turntable }

fn stir_times(edit run: Run, stirs: Int) {
  for _ in 0..stirs { _ = run.advance() }
}

test "one more stir destroys an island that would have lasted" {
  set_time_limit(3m)
  routine = each(gallery.pieces).routine
  var run = Run(ring_layout.even_rings(), routine)
  stir_times(edit run, 4 * routine.size + 1)
  target = run.islands[0]
  breaker = stir_to_break(run, target)

  var spared = copy run
  stir_times(edit spared, 5 * routine.size)
  expect spared.islands.any(island => island.id == target.id)

  run.extend(Turntable { label: :h, stir: breaker })
  stir_times(edit run, 5 * (routine.size + 1))
  expect run.islands.all(island => island.id != target.id)
}

test "an island that's kept survives the breaking of its neighbor" {
  var run = Run(ring_layout.even_rings(), gallery.pieces[2].routine)
  stir_times(edit run, 12)
  for island in 1..4 { run.set_fate(island, :kept) }
  run.extend(Turntable { label: :h, stir: stir_to_break(run, run.islands[0]) })
  stir_times(edit run, 30)
  expect run.islands.filter(island => island.id < 4).map(island => island.id) == [1, 2, 3]
}
