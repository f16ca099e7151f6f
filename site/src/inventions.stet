// Makes up routines, for a person who wants a surprise.
import math { tau }
import random
import shading
import ./framing
import ./grid
import ./placing
import ./rings { Rings }
import ./routines { Routine }
import ./scout
import ./stirs { Degrees, Stir }

const most_tries = 6
const enough_islands = 3

// Tries a few routines, and takes the first that promises enough islands, or else the best.
pub fn invent(rings: Rings, seed: Int) -> Routine {
  var rng = random.new(seed), best = List<Stir>(), most_islands = -1
  for _ in 0..most_tries {
    stirs = wreath(edit rng)
    islands = scout.hearts(rings, stirs).size
    if islands > most_islands { (best, most_islands) = (stirs, islands) }
    if islands >= enough_islands { break }
  }

  routines.routine_of(best)
}

// Equal turntables in a circle, each touching the rim, and sometimes one under the whole tray.
fn wreath(edit rng: random.Rng) -> List<Stir> {
  count = 2 + rng.below(4)
  distance = F32(110 + rng.below(130))
  first_angle = F32(rng.float() * tau)
  alternates = count % 2 == 0 and rng.below(2) == 0
  widest = Stir {
    center: grid.middle,
    radius: grid.tray_radius,
    degrees: Degrees(70 + 5 * rng.below(20)),
  }

  var stirs = List.filled_by(
    count,
    k => placing.moved(
      Stir { ..widest, is_clockwise: not alternates or k % 2 == 0 },
      framing.middle + shading.direction(first_angle + F32(k) / F32(count) * tau) * distance,
    ),
  )

  rng.shuffle(edit stirs)
  if count <= 3 and rng.below(2) == 0 { stirs.push(widest) }
  stirs
}
