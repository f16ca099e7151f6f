// Chooses the one more stir that will break an island up, by trying many on a few of its cells.
import shading
import ./clusters
import ./forecasts { Forecast }
import ./grid { Place }
import ./islands { Island, repeats_to_break }
import ./placing
import ./rings { Rings }
import ./routines
import ./runs { Run }
import ./shores { Shore }
import ./stirs { Degrees, Radius, Stir }
import ./twists

const repeats_ahead = 3
const sample_spacing = 11

// Sparing the ornaments matters nearly as much as breaking the target, and sparing the other
// islands only settles what's otherwise close.
const target_weight = 1.0
const ornament_weight = 0.5
const bystander_weight = 0.03

// Samples can mislead, so this many of the best candidates may be tried on whole islands.
const most_rehearsals = 8

// A kept island is watched for this many repeats.
const repeats_to_spare = 10

// Why an island can't be broken just now.
pub type Obstacle = too_small | already_breaking | routine_full

pub fn obstacle(run: Run, target: Island) -> Obstacle? {
  if target.is_speck() { return :too_small }
  if run.routine.size >= routines.most_turntables { return :routine_full }
  if target.is_waiting(run.repeats_stirred) { return :already_breaking }
  none
}

// `casualties` are the ids of the other kept islands whose lives the stir would shorten.
pub data Plan { stir: Stir, casualties: List<Size> }

// Whether the plan names just those kept islands that would go at an earlier repeat than without
// its stir, within ten repeats, other than its target.
pub spec fn Plan.is_candid(self, run: Run, target: Island) -> Bool {
  every island in run.islands {
    if island.fate == :kept and island.id != target.id {
      if lifespan(run, island, [@stir], 10) returns with_stir
          and lifespan(run, island, [], 10) returns without {
        @casualties.has(island.id) == (with_stir < without)
      }
    } else {
      not @casualties.has(island.id)
    }
  }
}

// Whether a stir does away with its target within five repeats.
pub spec fn destroys(run: Run, target: Size, stir: Stir) -> Bool {
  every island in run.islands {
    if island.id == target and lifespan(run, island, [stir], 5) returns life { life < 5 }
  }
}

// Whether a stir leaves every kept island but its target as long a life, within ten repeats.
pub spec fn spares_others(run: Run, target: Size, stir: Stir) -> Bool {
  every island in run.islands {
    if island.fate == :kept
        and island.id != target
        and lifespan(run, island, [stir], 10) returns with_stir
        and lifespan(run, island, [], 10) returns without {
      with_stir >= without
    }
  }
}

// The best stir to add to the end of the run's routine. It prefers one that breaks the target and
// spares the kept islands, and then one that breaks it. It's none if no rehearsed stir breaks it.
pub fn plan(run: Run, target: Island) -> Plan? {
  claim if result is some(found) {
    found.is_candid(run, target)
      and found.casualties.is_empty() == spares_others(run, target.id, found.stir)
  }

  claim if result is some(found) and lifespan(run, target, [found.stir], 5) returns life {
    life < 5
  }

  ranked = best_first(run, target)
  var fallback: Plan? = none
  for stir in ranked[..most_rehearsals] {
    if fallback is some(known) and loses_any(run, stir, known.casualties) { continue }
    if outlasts(run, target, stir, repeats_to_break) { continue }

    rehearsed = rehearse(run, target, stir)
    if rehearsed.casualties.is_empty() { return rehearsed }
    if fallback is none { fallback = rehearsed }
  }

  fallback
}

// Islands that one stir didn't spare are the likeliest to rule out the next, so this saves time.
fn loses_any(run: Run, stir: Stir, ids: [Size]) -> Bool {
  run.islands.any(island => ids.has(island.id) and is_cut_short(run, island, stir))
}

fn rehearse(run: Run, target: Island, stir: Stir) -> Plan {
  claim result.is_candid(run, target)
  claim result.casualties.is_empty() == spares_others(run, target.id, result.stir)

  lost = run.islands.filter(
    island => island.fate == :kept and island.id != target.id and is_cut_short(run, island, stir)
  )
  Plan { stir, casualties: lost.map(island => island.id) }
}

fn outlasts(run: Run, island: Island, added: Stir, repeats: Size) -> Bool {
  lifespan(run, island, [added], repeats) == repeats
}

// Most kept islands last to the end, and then needn't be followed a second time.
fn is_cut_short(run: Run, island: Island, added: Stir) -> Bool {
  life = lifespan(run, island, [added], repeats_to_spare)
  life < repeats_to_spare and life < lifespan(run, island, [], repeats_to_spare)
}

// How many of the next repeats an island would come through with these stirs added to the routine,
// counting any repeat that's under way. It follows every cell, just as the run would.
pub fn lifespan(run: Run, island: Island, added: [Stir], repeats: Size) -> Size {
  claim result <= repeats

  if run.has_worn_away(island) { return 0 }

  var cluster = island.cluster
  for repeat in 0..repeats {
    stirs = if repeat == 0 { run.rest_of_repeat() } else { routines.stirs_of(run.routine) }
    for stir in stirs + added { cluster = cluster.carried(run.tray.rings, stir) }
    if Shore.of(cluster).area() < islands.area_to_last { return repeat }
  }

  repeats
}

fn best_first(run: Run, target: Island) -> List<Stir> {
  rings = run.tray.rings
  var spot = target.cluster.heart
  for stir in run.rest_of_repeat() { spot = rings.carry(stir, spot) }

  trials = run.islands.map(island => Trial.of(island, island.id == target.id))
  scored = candidates_near(spot).map(candidate => {
    future = run.rest_of_repeat()
      + [candidate]
      + (routines.stirs_of(run.routine) + [candidate]).repeat(repeats_ahead)
    (trials.sum(trial => trial.cost(rings, future)), candidate)
  })

  scored.sorted_by(((cost, _)) => cost).map(((_, candidate)) => candidate)
}

// Turntables of a few sizes whose most shearing ring crosses the spot, with the gentlest first.
fn candidates_near(spot: Place) -> List<Stir> {
  var candidates = List<Stir>()
  for (radius, degrees) in [(110, 200), (110, 360), (170, 200), (170, 360), (260, 360)] {
    for side in 0..12 {
      center = twists.point_of(spot) + shading.direction(F32(side) * 0.5236) * (F32(radius) * 0.6)
      stir = Stir {
        center: grid.middle,
        radius: Radius(radius),
        degrees: Degrees(degrees),
        is_clockwise: side % 2 == 0,
      }

      candidates.push(placing.moved(stir, center))
    }
  }

  candidates
}

// A sample of an island's cells. The weight is the cost of their all staying together.
data Trial { leaders: List<Place>, samples: List<Place>, weight: F64 }

// Flinging out the target's heart isn't enough if the rest stays whole, so it has several leaders.
fn Trial.of(island: Island, is_target: Bool) -> Trial {
  heart = island.cluster.heart
  spacing = if is_target { sample_spacing } else { 2 * sample_spacing }
  samples =
    grid.lattice(heart, clusters.reach, spacing).filter(place => island.shore.encloses(place))
  if not is_target {
    weight = if island.fate == :kept { ornament_weight } else { bystander_weight }
    return Trial { leaders: [heart], samples, weight: -weight }
  }

  others = List.filled_by(min(samples.size, 3), k => samples[(2 * k + 1) * samples.size / 6])
  Trial { leaders: [heart] + others, samples, weight: target_weight }
}

fn Trial.cost(self, rings: Rings, future: [Stir]) -> F64 {
  most_together = @leaders
      .map(leader => Forecast(rings, future, leader).companions(rings, @samples).size)
      .max()
    else 0
  @weight * F64(most_together) / F64(max(@samples.size, 1))
}
