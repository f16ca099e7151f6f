// The workbench, and the tray's brass rim.
import math { tau }
import shading { Rgb, Vec2, noise, rgb, saturate, smoothstep, vec2 }
import ../framing { middle }
import ../grid
import ../shelf
import ./lamp

pub const inner_radius = F32(grid.tray_radius)
const rim_width: F32 = 20.0
const stand_centers: List<Vec2> = List.filled_by(shelf.stand_count, shelf.center_of)

// Dark slate, with a pool of lamplight on it and the tray's shadow.
pub fn slate_at(at: Vec2) -> Rgb {
  grain = noise(at * vec2(0.006, 0.05)) * 0.3 + noise(at * 0.6) * 0.16
  pool = (-(at - middle - lamp.toward * 260.0).length_squared() / 600_000.0).exp()
  shadow = smoothstep(-10.0, 70.0, (at - middle + lamp.toward * 22.0).length() - inner_radius)
  rgb(0.022, 0.025, 0.036)
    * ((0.75 + grain) * (0.3 + pool * 1.5) * (0.25 + shadow * 0.75) * stands_at(at))
}

// The ornaments' stands are shallow hollows, each lit on the side that faces the lamp.
fn stands_at(at: Vec2) -> F32 {
  var light: F32 = 1.0
  for center in stand_centers {
    arm = at - center
    wall = smoothstep(5.0, 0.0, (arm.length() - shelf.stand_radius * 0.7).abs())
    light -= wall * arm.normalize_or_zero().dot(lamp.toward) * 0.5
  }

  light
}

// The rim is a rounded bead, engraved every five degrees.
pub fn rim_at(at: Vec2) -> Rgb {
  arm = at - middle
  across = saturate((arm.length() - inner_radius) / rim_width) * 2.0 - 1.0
  outward = arm.normalize_or_zero()
  between_marks = (shading.fract(arm.y.atan2(arm.x) / tau * 72.0 + 0.5) - 0.5).abs()
  mark = smoothstep(0.035, 0.012, between_marks) * smoothstep(0.5, 0.35, across.abs())
  lamp.brass(outward * -(across * 0.5 + across.powi(3) * 1.3)) * (1.0 - mark * 0.7)
}

// Puts the rim and the bench around the paint. `blur` is the width of one pixel.
pub fn around(paint: Rgb, at: Vec2, blur: F32) -> Rgb {
  beyond = (at - middle).length() - inner_radius
  shade = smoothstep(4.0, -22.0, (at - middle + lamp.toward * 8.0).length() - inner_radius)
  shaded = paint * (0.35 + shade * 0.65)
  if beyond < -blur { return shaded }

  shaded
    .mix(rim_at(at), smoothstep(-blur, blur, beyond))
    .mix(slate_at(at), smoothstep(-blur, blur, beyond - rim_width))
}
