import shading { vec2 }
import ./gallery

const central = Stir { center: middle, radius: 200, degrees: 90 }

// This measures in floats, and shares nothing with `fits`.
pub fn is_under_tray(stir: Stir) -> Bool {
  grid.distance(stir.center, middle) <= F64(tray_radius - stir.radius)
}

test "every turntable in the gallery is under the tray" {
  expect gallery.pieces.all(piece => piece.routine.all(turntable => is_under_tray(turntable.stir)))
}

test "a turntable stays under the tray, wherever it's dragged" (x: i16, y: i16, radius: Radius) {
  point = vec2(F32(x), F32(y)) / 16.0 + vec2(448.0, 448.0)
  dragged = moved(central, point)
  expect is_under_tray(dragged) and is_under_tray(stretched(dragged, vec2(F32(y), F32(x))))
  expect is_under_tray(resized(dragged, radius)) and resized(dragged, radius).radius == radius
}

test "a turntable goes where it's put, and shrinks only if it has to" {
  expect moved(central, vec2(548.5, 400.5)) == Stir { ..central, center: grid.place_at(548, 400) }
  expect moved(central, vec2(748.5, 448.5)).radius == 146
  expect stretched(central, vec2(448.5, 148.5)).radius == 300
}
