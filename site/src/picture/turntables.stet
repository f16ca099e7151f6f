// The turntables, which show through the paint as dashed rings.
import gpu
import graphics { RenderPass }
import math { tau }
import shading { Quad, Rgb, Rgba, Vec2, black, fract, mix, sign, smoothstep }
import ../stirs { Stir }
import ../twists

// `spin` is how far the ring has turned, in radians. `glow` runs from 0.0 to 1.0.
pub data Ring { center: Vec2, radius: F32, way: F32, color: Rgb, spin: F32, glow: F32 }

// `done` is how much of its stir the turntable has made.
pub fn Ring.of(stir: Stir, color: u32, done: F32, glow: F32) -> Ring {
  way: F32 = if stir.is_clockwise { 1.0 } else { -1.0 }
  radius = F32(stir.radius)

  // It turns a whole number of dashes, so that it ends looking as it began.
  dashes = dash_count(radius)
  spin = way * done * (F32(stir.degrees) / 360.0 * dashes * 0.3).ceil() / dashes * tau
  Ring { center: twists.point_of(stir.center), radius, way, color: shading.srgb(color), spin, glow }
}

fn dash_count(radius: F32) -> F32 { (radius / 4.5).round() }

fn Ring.quad(self) -> Quad { Quad.square(@center, @radius + 8.0) }

// Each dash is a dart that points the way the turntable goes. The color is premultiplied.
fn Ring.color_at(self, at: Vec2, blur: F32) -> Rgba? {
  arm = at - @center
  off = (arm.length() - (@radius - 5.0)).abs()
  if off > 10.0 { return none }

  along = fract((arm.y.atan2(arm.x) - @spin) * @way / tau * dash_count(@radius))
  half_width = mix(1.9, 4.2, @glow) * smoothstep(0.75, 0.1, along) * smoothstep(0.03, 0.1, along)
  dart = smoothstep(blur * 0.6, -blur * 0.6, off - half_width) * smoothstep(0.0, 0.5, half_width)
  groove = smoothstep(mix(4.5, 9.0, @glow), 1.0, off) * mix(0.55, 0.85, @glow)
  black.with_alpha(groove).mix(@color.opaque(), dart * mix(0.75, 1.0, @glow))
}

pub fn draw(edit pass: RenderPass, rings: [Ring], blur: F32) {
  pass.draw_quads(
    gpu.Buffer.of(rings),
    :premultiplied,
    ring => ring.quad(),
    (pixel, ring) => ring.color_at(pixel.position_2d(), blur),
  )
}
