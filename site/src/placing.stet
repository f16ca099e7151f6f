// Moves and resizes turntables, keeping them under the tray.
import shading { Vec2 }
import ./grid { Place, middle, tray_radius }
import ./stirs { Radius, Stir, least_radius }
import ./twists

// The turntable at the nearest place to a point. Near the rim it shrinks to fit.
pub fn moved(stir: Stir, to: Vec2) -> Stir {
  center = within(to, tray_radius - least_radius)
  Stir { ..stir, center, radius: min(stir.radius, room_at(center)) }
}

// The turntable at another size. If it grows past the rim, that pushes it inward.
pub fn resized(stir: Stir, radius: Radius) -> Stir {
  if radius <= room_at(stir.center) { return Stir { ..stir, radius } }
  Stir { ..stir, center: within(twists.point_of(stir.center), tray_radius - radius), radius }
}

// The turntable with its edge as near to a point as there's room for.
pub fn stretched(stir: Stir, to: Vec2) -> Stir {
  wanted = (to - twists.point_of(stir.center)).length().to_int_clamped(least_radius, tray_radius)
  Stir { ..stir, radius: min(wanted, room_at(stir.center)) }
}

pub fn fits(stir: Stir) -> Bool {
  grid.distance(stir.center, middle) <= F64(tray_radius - stir.radius)
}

fn room_at(center: Place) -> Radius {
  (F64(tray_radius) - grid.distance(center, middle)).to_int_clamped(least_radius, tray_radius)
}

// The place near a point that's no more than `limit` from the middle. It rounds toward the middle.
fn within(point: Vec2, limit: Int) -> Place {
  arm = (point - twists.point_of(middle)).to_f64()
  short = arm * min(F64(limit) / max(arm.length(), 1.0), 1.0)
  (right, down) = (short.x.to_int_clamped(-limit, limit), short.y.to_int_clamped(-limit, limit))
  grid.place_at(grid.side / 2 + right, grid.side / 2 + down)
}
