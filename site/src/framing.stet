// How the world is fitted to the window. The tray is in the middle of a square, and that square is
// as large as the canvas allows.
import shading { Camera2d, Vec2, vec2 }
import ./grid
import ./twists

// The square's width, in cells.
const span: F32 = 990.0

pub const middle = twists.point_of(grid.middle)

pub fn camera(width: F32, height: F32) -> Camera2d {
  size = vec2(width, height) * span / max(min(width, height), 1.0)
  Camera2d { top_left: middle - size / 2.0, size }
}

// The point of the world that's at a pixel of a canvas.
pub fn point_under(pixel: Vec2, width: F32, height: F32) -> Vec2 {
  middle + (pixel - vec2(width, height) / 2.0) * span / max(min(width, height), 1.0)
}

// How far across the square a point is and how far down, for placing an element over it.
pub fn percent_of_square(point: Vec2) -> Vec2 { (point - middle) * 100.0 / span + 50.0 }

expect camera(200.0, 100.0) == Camera2d { top_left: vec2(-541.5, -46.5), size: vec2(1980.0, 990.0) }
expect point_under(vec2(0.0, 100.0), 200.0, 100.0) == vec2(-541.5, 943.5)
expect percent_of_square(vec2(-46.5, 448.5)) == vec2(0.0, 50.0)
