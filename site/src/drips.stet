// Ink that's dripped on the tray. It colors the cells that it lands on, and doesn't move any, so
// unstirring draws a drop out into threads as the rest of the pattern comes back.
import shading { Vec2 }
import ./grid { Place }
import ./palettes
import ./stirs { Stir }
import ./tray { Tray }

const first_radius: F32 = 15.0
const widest_radius: F32 = 38.0
const spread_per_second: F32 = 22.0

// `at` is where ink last fell, and `goal` is where the pointer is now.
pub type Dropper { ink: u32, at: Vec2, pub goal: Vec2, radius: F32 = first_radius }

pub fn Dropper.new(ink: u32, at: Vec2) -> Dropper { Dropper { ink, at, goal: at } }

// Leaves a trail up to the goal. A dropper that's held still makes a spreading pool.
// The tray is ahead of what's seen, and `unseen` is the part of a stir that it's ahead by.
pub fn Dropper.drip(edit self, edit paint: List<u32>, tray: Tray, unseen: Stir?, seconds: F32) {
  traveled = (@goal - @at).length()
  drops = (traveled / 4.0).to_int_clamped(0, 400) + 1
  for k in 1..=drops {
    center = place_under(@at.mix(@goal, F32(k) / F32(drops))) else continue
    @drop(edit paint, tray, unseen, center)
  }

  @radius =
    (@radius + seconds * spread_per_second - traveled * 0.2).clamp(first_radius, widest_radius)
  @at = @goal
}

fn Dropper.drop(self, edit paint: List<u32>, tray: Tray, unseen: Stir?, center: Place) {
  for place in grid.disc(center, @radius.to_int_clamped(0, 100)) {
    cell = tray.cells[if unseen is some(stir) { tray.rings.carry(stir, place) } else { place }]
    thickness = max(1.0 - (grid.distance(place, center) / F64(@radius)).powi(2), 0.0).sqrt()
    fresh = palettes.packed(@ink, thickness)

    // Where drops of one ink overlap, the thicker is kept, so that they run together.
    is_same_ink = paint[cell] & 0xffffff == fresh & 0xffffff
    paint[cell] = if is_same_ink { max(paint[cell], fresh) } else { fresh }
  }
}

// The place at a point, if that's in the tray.
pub fn place_under(point: Vec2) -> Place? {
  place = grid.place_at(try point.x.to_int(0, grid.side - 1), try point.y.to_int(0, grid.side - 1))
  if grid.is_in_tray(place) { place } else { none }
}
