import ./stirs { Stir }

test "every ring of a turntable lies within four cells of its circle" {
  layout = even_rings()
  for ring, places in layout.places[..tray_radius] {
    expect places.all(place => (grid.distance(place, middle) - F64(ring)).abs() < 4.0)
  }
}

test "the rings are as tight as the proof that a stir never wraps needs them to be" {
  expect even_rings().are_tight()
}

test "on average, a seat is within two thirds of a cell of where an even circle would have it" {
  errors = Errors.of(even_rings())
  var total = 0.0
  for place, across in errors.across { total += F64(across.hypot(errors.down[place])) }
  expect total / (pi * F64(tray_radius * tray_radius)) < 0.67
}

test "a quarter turn takes paint near the center from the right to below, or to above" {
  layout = even_rings()
  stir = Stir { center: grid.place_at(300, 500), radius: 200, degrees: 90 }
  right = grid.place_at(310, 500)
  expect grid.distance(layout.carry(stir, right), grid.place_at(300, 510)) < 1.5
  expect grid.distance(layout.carry(stir.opposite(), right), grid.place_at(300, 490)) < 1.5
}

test "a stir moves nothing beyond its turntable" {
  layout = even_rings()
  stir = Stir { center: grid.place_at(300, 500), radius: 200, degrees: 360 }
  for place in 0..grid.cell_count {
    if grid.distance(Place(place), stir.center) > 200.0 {
      expect layout.carry(stir, Place(place)) == place
    }
  }
}

// A smaller twist takes no more steps, and a stir is the same wherever its center is.
test "no turntable of any size moves a ring that reaches beyond it" {
  layout = even_rings()
  furthest = layout.places.map(places => places.map(place => grid.distance(place, middle)).max())
  for radius in stirs.least_radius..=tray_radius {
    for ring in 0..radius {
      steps = stirs.steps(radius, stirs.most_degrees, ring, layout.places[ring].size)
      expect steps == 0 or (furthest[ring] else 0.0) <= F64(radius)
    }
  }
}

test "a stir at the very rim moves nothing outside the tray" {
  layout = even_rings()
  (x, y, radius) =
    each((62, 448, 60), (834, 448, 60), (448, 62, 60), (448, 834, 60), (448, 448, 446))
  stir = Stir { center: grid.place_at(x, y), radius, degrees: 360 }
  for place in 0..grid.cell_count {
    if grid.distance(Place(place), middle) > F64(tray_radius) {
      expect layout.carry(stir, Place(place)) == place
    }
  }
}
