fn central(radius: Radius, degrees: Degrees) -> Stir {
  Stir { center: grid.middle, radius, degrees }
}

test "paint is well stirred only within three quarters of a turntable's radius" {
  routine = [central(200, 360)]
  expect is_well_stirred(routine, grid.place_at(448 + 149, 448))
  expect not is_well_stirred(routine, grid.place_at(448 + 150, 448))
  expect not is_well_stirred(routine, grid.place_at(448 - 90, 448 + 120))
}

test "paint is well stirred only by more than 30 degrees in all, whichever way they turn" {
  expect not is_well_stirred([], grid.middle)
  expect not is_well_stirred([central(200, 30)], grid.middle)
  expect is_well_stirred([central(200, 31)], grid.middle)

  gentle_pair = [central(200, 15), central(100, 20).opposite()]
  expect is_well_stirred(gentle_pair, grid.middle)
  expect not is_well_stirred(gentle_pair, grid.place_at(448, 548))
}
