// The one lamp that lights everything, from above the top left corner.
import shading { Rgb, Vec2, Vec3, rgb, saturate, vec2, vec3 }

// The way across the picture toward the lamp.
pub const toward = vec2(-0.6, -0.8)

// A glossy surface of this color, which rises by `slope` for each unit right and down.
pub fn gloss(color: Rgb, slope: Vec2) -> Rgb {
  normal = Vec3.of(-slope, 1.0).normalize_or_zero()
  diffuse = saturate(normal.dot(vec3(-0.36, -0.48, 0.8)))
  glint = saturate(normal.dot(vec3(-0.27, -0.36, 0.893))).pow(70.0)
  color * (0.2 + diffuse) + rgb(1.0, 0.97, 0.9) * (glint * 0.38)
}

// Polished brass that rises by `slope`.
pub fn brass(slope: Vec2) -> Rgb {
  facing = -slope.dot(toward) / (1.0 + slope.length_squared()).sqrt()
  sheen = saturate(1.0 - (facing - 0.45).abs() * 1.5).powi(4)
  rgb(0.42, 0.24, 0.06) * (0.5 + facing * 0.42) + rgb(1.0, 0.76, 0.36) * (sheen * 0.7)
}
