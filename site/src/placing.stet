// Moves and resizes turntables, keeping them under the tray.
import shading { Vec2 }
import ./grid { Place, middle, tray_radius }
import ./stirs { Radius, Stir, fits, least_radius }
import ./twists

// The turntable at the nearest place to a point. Near the rim it shrinks to fit.
pub fn moved(stir: Stir, to: Vec2) -> Stir {
  claim never panics

  center = center_near(to, least_radius)
  Stir { ..stir, center, radius: min(stir.radius, room_at(center)) }
}

// The turntable at another size. If it grows past the rim, that pushes it inward.
pub fn resized(stir: Stir, radius: Radius) -> Stir {
  claim never panics
  claim result.radius == radius

  if radius <= room_at(stir.center) { return Stir { ..stir, radius } }
  Stir { ..stir, center: center_near(twists.point_of(stir.center), radius), radius }
}

// The turntable with its edge as near to a point as there's room for.
pub fn stretched(stir: Stir, to: Vec2) -> Stir {
  claim never panics

  wanted = (to - twists.point_of(stir.center)).length().to_int_clamped(least_radius, tray_radius)
  Stir { ..stir, radius: min(wanted, room_at(stir.center)) }
}

// The largest radius that fits around a center.
fn room_at(center: Place) -> Radius {
  proved require fits(center, least_radius)
  claim every radius: Radius { fits(center, radius) == (radius <= result) }

  squared = grid.squared_distance(center, middle)
  root = squared.isqrt()
  Radius(tray_radius - (if root * root == squared { root } else { root + 1 }))
}

// The place near a point where a turntable of this radius fits. It rounds toward the middle.
fn center_near(point: Vec2, radius: Radius) -> Place {
  claim fits(result, radius)

  limit = tray_radius - radius
  arm = (point - twists.point_of(middle)).to_f64()
  short = arm * min(F64(limit) / max(arm.length(), 1.0), 1.0)
  right = short.x.to_int_clamped(-limit, limit)

  // However the floats have rounded, this keeps the place within the limit.
  most_down = (limit * limit - right * right).isqrt()
  down = short.y.to_int_clamped(-most_down, most_down)
  grid.place_at(grid.side / 2 + right, grid.side / 2 + down)
}
