import ../gallery
import ../grid
import ../ring_layout
import ../runs { Run }

test "the curve that's drawn has only the island's own cells inside it" {
  var run = Run(ring_layout.even_rings(), each(gallery.pieces).routine)
  while run.repeats() < 6 { _ = run.advance() }
  expect not run.islands.is_empty()
  for island in run.islands {
    (curve, members) = (Curve.of(island.shore), Set.of(island.cluster.members))
    inside = grid.disc(island.shore.center, 120)
      .filter(place => curve.beyond(twists.point_of(place)) < 0.0)
    expect inside.all(place => members.has(place))
    expect (inside.size - island.shore.area()).abs() < 100
  }
}
