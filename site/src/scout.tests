import ./ring_layout

test "a lone turntable has one island, at its center" {
  center = grid.place_at(400, 500)
  found = hearts(ring_layout.even_rings(), [Stir { center, radius: 250, degrees: 200 }])
  expect found.size == 1 and grid.distance(found[0], center) < 10.0
}

test "paint that's never stirred has no islands" {
  expect hearts(ring_layout.even_rings(), []).is_empty()
}

test "gentle twists are too gentle unless their turntables overlap" {
  left = Stir { center: grid.place_at(300, 448), radius: 100, degrees: 20 }
  expect is_too_gentle([left, Stir { ..left, center: grid.place_at(600, 448) }])
  expect not is_too_gentle([left, Stir { ..left, center: grid.place_at(400, 448) }])
  expect not is_too_gentle([])
}
