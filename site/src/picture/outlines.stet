// The islands' outlines, which ride on the paint as it turns.
import gpu
import graphics { Fragment, RenderPass, Texture }
import math { pi, tau }
import shading { Quad, Rgb, Rgba, Vec2, black, direction, fract, mix, rgb, smoothstep }
import ../clusters
import ../islands { Fate, Island }
import ../shores { Shore, sector_count }
import ../twists { Twist }
import ./lamp
import ./surface

// A shore as a shader reads it.
pub data Curve { center: Vec2, radii: [F32; sector_count] }

pub fn Curve.of(shore: Shore) -> Curve {
  var radii = [F32(0); sector_count]
  for sector, squared in shore.squared_radii { radii[sector] = F32(squared).sqrt() }
  Curve { center: twists.point_of(shore.center), radii }
}

// This is -1.0 at the center and 0.0 on the curve, and goes on growing outside it.
pub fn Curve.beyond(self, at: Vec2) -> F32 {
  arm = at - @center
  sectors = (arm.y.atan2(arm.x) + pi) / tau * F32(sector_count) + F32(sector_count) - 0.5
  first = sectors.to_int_clamped(0, 2 * sector_count)
  radius = mix(@radii[first % sector_count], @radii[(first + 1) % sector_count], fract(sectors))
  arm.length() / max(radius, 1.0) - 1.0
}

// A circle around the curve: the way from the curve's center to its own, and its radius.
pub fn Curve.bounds(self) -> (Vec2, F32) {
  points = List.filled_by(
    sector_count,
    k => direction((F32(k) + 0.5) / F32(sector_count) * tau - pi) * @radii[k],
  )
  var low = Vec2.zero(), high = Vec2.zero()
  for point in points { (low, high) = (low.min(point), high.max(point)) }

  offset = low.mix(high, 0.5)
  (offset, max(points.map(point => (point - offset).length()).max() else 0.0, 1.0))
}

// The shore before the current stir and after it. An island that's new has only the second.
pub data Outline { before: Curve, after: Curve, is_new: Bool, color: Rgb, half_width: F32 }

table color_of(fate: Fate) -> Rgb {
  :wild   => rgb(1.0, 0.98, 0.94)
  :kept   => rgb(1.0, 0.62, 0.08)
  :doomed => rgb(1.0, 0.08, 0.06)
}

pub fn Outline.of(island: Island, is_pointed: Bool) -> Outline {
  Outline {
    before: Curve.of(island.last_shore else island.shore),
    after: Curve.of(island.shore),
    is_new: island.last_shore is none,
    color: color_of(island.fate),
    half_width: if is_pointed { 3.2 } else if island.fate == :wild { 1.3 } else { 2.2 },
  }
}

fn Outline.quad(self, twist: Twist) -> Quad {
  Quad.square(twist.turned(@after.center, twist.done - 1.0), F32(clusters.reach) * 1.5)
}

fn Outline.beyond(self, at: Vec2, twist: Twist) -> F32 {
  after = @after.beyond(twist.after(at))
  if @is_new { after } else { mix(@before.beyond(twist.before(at)), after, twist.done) }
}

// The island's paint in full light, a line just inside its shore, and a shadow outside.
// The color is premultiplied. `blur` is the width of one pixel.
fn Outline.color_at(self, pixel: Fragment, flat: Texture, twist: Twist, blur: F32) -> Rgba {
  at = pixel.position_2d()
  change = pixel.derivative(here => @beyond(here.position_2d(), twist)) / blur

  // Dividing by how fast it changes turns `beyond` into a distance in cells.
  beyond = @beyond(at, twist) / max(change.length(), 0.001)
  away_from_lamp = -change.normalize_or_zero().dot(lamp.toward)
  shadow = smoothstep(13.0 + away_from_lamp * 7.0, -4.0, beyond)
  half_width = max(@half_width, blur * 0.8)
  line = smoothstep(blur * 0.7, -blur * 0.7, (beyond + half_width).abs() - half_width)
  color = black.with_alpha(shadow * 0.85)
    .mix(surface.color_at(flat, at).opaque(), smoothstep(0.0, -2.0, beyond))
    .mix(@color.opaque(), line)
  color * (if @is_new { twist.done } else { 1.0 })
}

pub fn draw(edit pass: RenderPass, outlines: [Outline], flat: Texture, twist: Twist, blur: F32) {
  pass.draw_quads(
    gpu.Buffer.of(outlines),
    :premultiplied,
    outline => outline.quad(twist),
    (pixel, outline) => outline.color_at(pixel, flat, twist, blur),
  )
}
