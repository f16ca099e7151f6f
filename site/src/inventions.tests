import ./helpers/stirring { advance_to }
import ./ring_layout
import ./runs { Run }

test "an invented routine fits the tray, and leaves islands" {
  rings = ring_layout.even_rings()
  var run = Run(rings, invent(rings, each(0..8)))
  expect run.routine.all(turntable => placing.is_under_tray(turntable.stir))

  advance_to(edit run, :repeats(4))
  expect not run.islands.is_empty()
}
