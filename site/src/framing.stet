// How the world is fitted to the window. The tray is in the middle of a square, and that square is
// as large as the canvas allows.
import shading { Camera2d, vec2 }
import ./grid
import ./twists

// The square's width, in cells.
pub const span: F32 = 990.0

pub fn camera(width: F32, height: F32) -> Camera2d {
  size = vec2(width, height) * span / max(min(width, height), 1.0)
  Camera2d { top_left: twists.point_of(grid.middle) - size / 2.0, size }
}

expect camera(200.0, 100.0) == Camera2d { top_left: vec2(-541.5, -46.5), size: vec2(1980.0, 990.0) }
