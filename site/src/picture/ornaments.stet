// The ornaments, each in a beaded brass setting.
import gpu
import graphics { Fragment, RenderPass, Sampler, Texture }
import shading { Quad, Rgb, Rgba, Vec2, black, mix, smoothstep, vec2 }
import ../shelf { Ornament, cast_width, stand_count }
import ./lamp
import ./outlines { Curve }

const flight_seconds: F32 = 1.1
const setting_width: F32 = 7.0

// All the casts in one texture, each below the last.
pub fn casts_of(ornaments: [Ornament?]) -> Texture {
  sampler = Sampler { repeats: false, mipmaps: false }
  graphics.create_texture(pixels_of(ornaments), cast_width, sampler: sampler)
}

fn pixels_of(ornaments: [Ornament?]) -> List<u32> {
  ornaments.flat_map(
    ornament => ornament?.cast.paint else List.filled(cast_width * cast_width, u32(0))
  )
}

// An ornament as it's drawn: with its heart at `at`, `scale` times its size in the tray, and
// `height` cells above the bench.
data Jewel { curve: Curve, stand: F32, at: Vec2, scale: F32, height: F32 }

// A new ornament rises from the tray, and flies to its stand.
fn Jewel.of(ornament: Ornament, stand: Int) -> Jewel {
  curve = Curve.of(ornament.cast.shore)
  (offset, radius) = curve.bounds()
  flown = smoothstep(0.0, flight_seconds, F32(ornament.age))
  arc = flown * (1.0 - flown) * 4.0
  scale = min((shelf.stand_radius - setting_width) / radius, 1.6)
  Jewel {
    curve,
    stand: F32(stand),
    at: curve.center.mix(shelf.center_of(stand) - offset * scale, flown),
    scale: mix(1.0, scale, flown) + arc * 0.6,
    height: 5.0 + arc * 30.0,
  }
}

fn Jewel.quad(self) -> Quad { Quad.square(@at, F32(cast_width) * 0.5 * @scale + 60.0) }

fn Jewel.beyond(self, at: Vec2) -> F32 { @curve.beyond(@curve.center + (at - @at) / @scale) }

// The color is premultiplied.
fn Jewel.color_at(self, pixel: Fragment, casts: Texture, blur: F32) -> Rgba {
  at = pixel.position_2d()
  change = pixel.derivative(here => @beyond(here.position_2d())) / blur
  (outward, steepness) = (change.normalize_or_zero(), max(change.length(), 0.001))
  beyond = @beyond(at) / steepness
  shadow =
    smoothstep(setting_width + 4.0 + @height, -2.0, @beyond(at + lamp.toward * @height) / steepness)

  // The paint is set under a low dome of glass.
  dome = outward * -(0.75 * smoothstep(-1.0, 0.1, @beyond(at)).powi(2))
  black.with_alpha(shadow * 0.8)
    .mix(
      setting_at(at - @at, outward, beyond).opaque(),
      smoothstep(blur, -blur, beyond - setting_width),
    )
    .mix(lamp.gloss(casts.sample(@uv_at(at)).rgb(), dome).opaque(), smoothstep(blur, -blur, beyond))
}

// Where the paint for a point is in the texture of casts.
fn Jewel.uv_at(self, at: Vec2) -> Vec2 {
  uv = (at - @at) / (@scale * F32(cast_width)) + 0.5
  vec2(uv.x, (uv.y + @stand) / F32(stand_count))
}

fn setting_at(arm: Vec2, outward: Vec2, beyond: F32) -> Rgb {
  across = beyond / setting_width * 2.0 - 1.0
  bead = (arm.y.atan2(arm.x) * 36.0).sin()
  lamp.brass(outward * -(across * 1.2) + outward.perpendicular() * (bead * 0.6)) * 1.35
}

pub fn draw(edit pass: RenderPass, ornaments: [Ornament?], casts: Texture, blur: F32) {
  var jewels = List<Jewel>()
  for stand, standing in ornaments {
    if standing is some(ornament) { jewels.push(Jewel.of(ornament, stand)) }
  }

  pass.draw_quads(
    gpu.Buffer.of(jewels),
    :premultiplied,
    jewel => jewel.quad(),
    (pixel, jewel) => jewel.color_at(pixel, casts, blur),
  )
}
