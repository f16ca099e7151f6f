// Chooses the one more stir that will break an island up, by trying many on a few of its cells.
import shading
import ./clusters
import ./forecasts { Forecast }
import ./grid { Place }
import ./islands { Island }
import ./placing
import ./rings { Rings }
import ./routines
import ./runs { Run }
import ./stirs { Degrees, Radius, Stir }
import ./twists

const repeats_ahead = 3
const sample_spacing = 11

// Sparing the ornaments matters nearly as much as breaking the target, and sparing the other
// islands only settles what's otherwise close.
const target_weight = 1.0
const ornament_weight = 0.5
const bystander_weight = 0.03

// The best stir to add to the end of the run's routine.
pub fn stir_to_break(run: Run, target: Island) -> Stir {
  rings = run.tray.rings
  var spot = target.cluster.heart
  for stir in run.rest_of_repeat() { spot = rings.carry(stir, spot) }

  trials = run.islands.map(island => Trial.of(island, island.id == target.id))
  candidates_near(spot).min_by(candidate => {
    future = run.rest_of_repeat()
      + [candidate]
      + (routines.stirs_of(run.routine) + [candidate]).repeat(repeats_ahead)
    trials.sum(trial => trial.cost(rings, future))
  }) else panic("there are always candidates")
}

// Turntables of a few sizes whose most shearing ring crosses the spot, with the gentlest first.
fn candidates_near(spot: Place) -> List<Stir> {
  var candidates = List<Stir>()
  for (radius, degrees) in [(110, 200), (110, 360), (170, 200), (170, 360), (260, 360)] {
    for side in 0..12 {
      center = twists.point_of(spot) + shading.direction(F32(side) * 0.5236) * (F32(radius) * 0.6)
      stir = Stir {
        center: grid.middle,
        radius: Radius(radius),
        degrees: Degrees(degrees),
        is_clockwise: side % 2 == 0,
      }

      candidates.push(placing.moved(stir, center))
    }
  }

  candidates
}

// A sample of an island's cells. The weight is the cost of their all staying together.
data Trial { leaders: List<Place>, samples: List<Place>, weight: F64 }

// Flinging out the target's heart isn't enough if the rest stays whole, so it has several leaders.
fn Trial.of(island: Island, is_target: Bool) -> Trial {
  heart = island.cluster.heart
  spacing = if is_target { sample_spacing } else { 2 * sample_spacing }
  samples =
    grid.lattice(heart, clusters.reach, spacing).filter(place => island.shore.encloses(place))
  if not is_target {
    weight = if island.fate == :kept { ornament_weight } else { bystander_weight }
    return Trial { leaders: [heart], samples, weight: -weight }
  }

  others = List.filled_by(min(samples.size, 3), k => samples[(2 * k + 1) * samples.size / 6])
  Trial { leaders: [heart] + others, samples, weight: target_weight }
}

fn Trial.cost(self, rings: Rings, future: [Stir]) -> F64 {
  most_together = @leaders
      .map(leader => Forecast(rings, future, leader).companions(rings, @samples).size)
      .max()
    else 0
  @weight * F64(most_together) / F64(max(@samples.size, 1))
}
