// One twist of one turntable.
import ./grid { Coordinate, Place }

pub const least_radius = 60
pub const most_degrees = 360

pub type Radius = Int where least_radius <= it <= grid.tray_radius
pub type RingSize = Int where 0 <= it <= grid.cell_count
pub type Degrees = Int where 0 <= it <= most_degrees

// The paint at the center turns by `degrees`. The paint further out lags behind, and from `radius`
// outward it stays still.
pub data Stir { center: Place, radius: Radius, degrees: Degrees, is_clockwise: Bool = true }
  where fits(center, radius)

// Whether a turntable is wholly under the tray. No code can make a Stir that isn't.
pub fn fits(center: Place, radius: Radius) -> Bool {
  room = grid.tray_radius - radius
  grid.squared_distance(center, grid.middle) <= room * room
}

pub fn Stir.opposite(self) -> Stir { Stir { ..self, is_clockwise: not @is_clockwise } }

// Twists that add up to no more than this in a repeat leave nearly all the paint together.
pub const gentle_degrees = 30

// Paint that's hardly stirred stays together too, but it isn't an island. A turntable has little
// grip on the outer quarter of its radius, so it doesn't count there.
pub fn is_well_stirred(routine: [Stir], place: Place) -> Bool {
  routine.sum(stir => if stir.grips(place) { stir.degrees } else { 0 }) > gentle_degrees
}

fn Stir.grips(self, place: Place) -> Bool {
  16 * grid.squared_distance(place, @center) < 9 * @radius * @radius
}

// Fractions are counted in this many parts, so that every machine finds the same steps.
const parts = 16_384

// How many whole steps the twist moves a ring of `size` cells that's `ring` cells from the center.
pub fn steps(radius: Radius, degrees: Degrees, ring: Coordinate, size: RingSize) -> Size {
  if ring >= radius { return 0 }
  grip = parts - parts * ring * ring / (radius * radius)
  full_turn = 360 * parts * parts
  (size * degrees * grip * grip + full_turn / 2) / full_turn
}

expect steps(200, 90, 2, 12) == 3
expect steps(200, 360, 100, 640) == 360  // Halfway out, paint turns 9/16 as far.
expect steps(200, 360, 200, 1256) == 0
