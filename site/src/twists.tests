import ./ring_layout

test "the motion that's shown ends where the cells really go" {
  rings = ring_layout.even_rings()
  stir = Stir {
    center: grid.place_at(400, 470),
    radius: 300,
    degrees: 150,
    is_clockwise: each(true, false),
  }

  twist = Twist.of(stir, 0.0)
  var total: F32 = 0.0
  for k in 0..400 {
    place = grid.place_at(220 + k % 20 * 19, 290 + k / 20 * 19)
    total += (twist.after(point_of(place)) - point_of(rings.carry(stir, place))).length()
  }

  expect total / 400.0 < 1.5
}
