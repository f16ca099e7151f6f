// The patterns that fresh paint is poured in.
import math { pi }
import shading
import ./grid { Place, side }
import ./palettes { Palette, Pigment, pigment_count }

pub table Pattern | label: Str {
  pebbles         | "Pebbles"
  ribbons         | "Ribbons"
  ripples         | "Ripples"
}

pub data Pour { pattern: Pattern, palette: Palette, seed: u16 = 0 }

// `thickness` runs from 0.0 to 1.0.
data Dab { pigment: Pigment, thickness: F64 }

const ground = Dab { pigment: 0, thickness: 0.0 }

// The packed paint of every cell, listed by the cell's home.
pub fn Pour.paint(self) -> List<u32> {
  pebbles = scatter_pebbles(@seed)
  List.filled_by(grid.cell_count, home => {
    (x, y) = (F64(grid.column(Place(home))), F64(grid.row(Place(home))))
    dab = match @pattern {
      :pebbles => among_pebbles(pebbles, x, y)
      :ribbons => in_bands(y + (x / 47.0).sin() * 11.0, @seed)
      :ripples => in_bands(distance_from_middle(x, y) * 1.6, @seed)
    }

    palettes.packed(@palette.colors[dab.pigment], dab.thickness)
  })
}

fn chance(seed: u16, draw: Int) -> F64 { F64(shading.random(Int(seed) * 10_000 + draw)) }

// Picks from the pigments other than the ground, as `lightness` goes from 0.0 to 1.0.
fn pigment_for(lightness: F64) -> Pigment {
  (1.0 + lightness * F64(pigment_count - 1)).to_int_clamped(1, pigment_count - 1)
}

// ## Pebbles

const pebble_spacing = 64

// There's a spare row of pebbles beyond each edge, so that every cell has nine around it.
const pebbles_across = side / pebble_spacing + 2

// A pebble is a drop of one pigment, with a drop of another in its eye.
data Pebble { x: F64, y: F64, weight: F64, body: Pigment, eye: Pigment, eye_radius: F64 }

// One side of the tray is lighter than the other, which shows how far the paint has traveled long
// after the pebbles themselves are gone.
fn scatter_pebbles(seed: u16) -> List<Pebble> {
  List.filled_by(pebbles_across * pebbles_across, k => {
    x = (F64(k % pebbles_across) - 0.85 + chance(seed, k * 6) * 0.7) * F64(pebble_spacing)
    y = (F64(k / pebbles_across) - 0.85 + chance(seed, k * 6 + 1) * 0.7) * F64(pebble_spacing)
    lightness = ((x + y) / F64(side) - 1.0) * -0.5 + chance(seed, k * 6 + 2).powi(2) * 0.6 + 0.15
    body = pigment_for(lightness)
    Pebble {
      x,
      y,
      weight: 0.3 + chance(seed, k * 6 + 3).powi(2) * 3.0,
      body,
      eye: (body + 3) % pigment_count,
      eye_radius: chance(seed, k * 6 + 4) * 24.0 - 6.0,
    }
  })
}

// Each pebble presses on the paint around it, and fills the part where it presses hardest by far.
// That squeezes the pebbles against each other, and leaves veins of the ground between them.
fn among_pebbles(pebbles: [Pebble], x: F64, y: F64) -> Dab {
  corner = (y / F64(pebble_spacing)).to_int_clamped(0, pebbles_across - 3) * pebbles_across
    + (x / F64(pebble_spacing)).to_int_clamped(0, pebbles_across - 3)
  var nearest = corner, most = 0.0, total = 0.0
  for down in 0..3 {
    for across in 0..3 {
      k = corner + down * pebbles_across + across
      pressure = pebbles[k].pressure_at(x, y)
      total += pressure
      if pressure > most { (nearest, most) = (k, pressure) }
    }
  }

  pebble = pebbles[nearest]
  depth = (most / total - 0.6) / 0.4
  if depth < 0.0 { return ground }

  beyond_eye = pebble.squared_distance(x, y).sqrt() - pebble.eye_radius
  if beyond_eye < 0.0 and pebble.eye_radius > 4.0 {
    return Dab { pigment: pebble.eye, thickness: 0.7 + min(-beyond_eye / 8.0, 1.0).sqrt() * 0.3 }
  }

  Dab { pigment: pebble.body, thickness: depth.sqrt() * 0.7 }
}

fn Pebble.squared_distance(self, x: F64, y: F64) -> F64 {
  (x - @x) * (x - @x) + (y - @y) * (y - @y)
}

fn Pebble.pressure_at(self, x: F64, y: F64) -> F64 {
  far = @squared_distance(x, y) + 1.0
  @weight / (far * far * far)
}

// ## Ribbons and ripples

const band_width = 42.0

fn distance_from_middle(x: F64, y: F64) -> F64 {
  (across, down) = (x - F64(side / 2), y - F64(side / 2))
  (across * across + down * down).sqrt()
}

// The bands darken across the tray, and every third one is lighter than its neighbors.
fn in_bands(along: F64, seed: u16) -> Dab {
  band = (along / band_width + 1.0).to_int_clamped(0, side)
  within = along / band_width + 1.0 - F64(band)
  if within > 0.86 { return ground }

  accent = if (band + Int(seed)) % 3 == 0 { 0.45 } else { chance(seed, band) * 0.2 }
  Dab {
    pigment: pigment_for(0.62 - along / F64(side) * 0.8 + accent),
    thickness: (within / 0.86 * pi).sin().sqrt() * 0.8,
  }
}

test "a pour has the ground and most of the other pigments" {
  pattern = each(Pattern.all)
  colors = Set.of(Pour { pattern, palette: :fern }.paint().map(paint => paint & 0xffffff))
  expect colors.has(palettes.packed(Palette.fern.colors[0], 0.0))
    and 6 <= colors.size <= pigment_count
}
