// A stir as it's seen while it's under way. The tray's cells jump from one arrangement to the next,
// and a Twist is the smooth motion that's shown between the two.
import shading { Vec2, direction, saturate, smoothstep, vec2 }
import ./grid { Place }
import ./stirs { Stir }

// `angle` is the whole turn at the center, in radians, and `done` runs from 0.0 to 1.0.
pub data Twist { center: Vec2, radius: F32, angle: F32, done: F32 }

pub const at_rest = Twist { center: Vec2.zero(), radius: 1.0, angle: 0.0, done: 1.0 }

// Pictures are measured in cells, and this is the point in the middle of one.
pub fn point_of(place: Place) -> Vec2 {
  vec2(F32(grid.column(place)) + 0.5, F32(grid.row(place)) + 0.5)
}

// `progress` is the share of the stir's time that has passed. Thick paint starts and stops slowly.
pub fn Twist.of(stir: Stir, progress: F32) -> Twist {
  angle = F32(stir.degrees).to_radians()
  Twist {
    center: point_of(stir.center),
    radius: F32(stir.radius),
    angle: if stir.is_clockwise { angle } else { -angle },
    done: smoothstep(0.0, 1.0, progress),
  }
}

// Where a share of the whole stir takes a point. A negative share goes backward.
pub fn Twist.turned(self, at: Vec2, share: F32) -> Vec2 {
  arm = at - @center
  grip = saturate(1.0 - arm.length_squared() / (@radius * @radius))
  @center + arm.rotate(direction(@angle * share * grip * grip))
}

// Where the paint that's now at this point was when the stir began.
pub fn Twist.before(self, at: Vec2) -> Vec2 { @turned(at, -@done) }

// Where it will be when the stir ends.
pub fn Twist.after(self, at: Vec2) -> Vec2 { @turned(at, 1.0 - @done) }
