import ./stirs { Stir }

test "every ring of a turntable lies within four cells of its circle" {
  layout = even_rings()
  for ring, places in layout.places[..tray_radius] {
    expect places.all(place => (grid.distance(place, middle) - F64(ring)).abs() < 4.0)
  }
}

test "on average, a seat is within two thirds of a cell of where an even circle would have it" {
  errors = Errors.of(even_rings())
  var total = 0.0
  for place, across in errors.across { total += F64(across.hypot(errors.down[place])) }
  expect total / (pi * F64(tray_radius * tray_radius)) < 0.67
}

test "a quarter turn takes paint near the center from the right to below, or to above" {
  layout = even_rings()
  stir = Stir { center: grid.place_at(300, 500), radius: 200, degrees: 90 }
  right = grid.place_at(310, 500)
  expect grid.distance(layout.carry(stir, right), grid.place_at(300, 510)) < 1.5
  expect grid.distance(layout.carry(stir.opposite(), right), grid.place_at(300, 490)) < 1.5
}

test "a stir moves nothing beyond its turntable" {
  layout = even_rings()
  stir = Stir { center: grid.place_at(300, 500), radius: 200, degrees: 360 }
  for place in 0..grid.cell_count {
    if grid.distance(Place(place), stir.center) > 200.0 {
      expect layout.carry(stir, Place(place)) == place
    }
  }
}
