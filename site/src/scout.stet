// Guesses where a routine's islands will be. Nothing rests on its being right, since a guess only
// becomes an island once its cells have been followed through the tray's whole history.
import ./clusters { reach }
import ./forecasts { Forecast }
import ./grid { Place }
import ./rings { Rings }
import ./stirs { Stir, is_well_stirred }

const stirs_ahead = 40
const probe_spacing = 18

// A sample stands for the square of cells around it.
const sample_spacing = 9
const least_samples = 20

// The places of likely hearts at the start of a repeat, with those of the largest islands first.
pub fn hearts(rings: Rings, routine: [Stir]) -> List<Place> {
  claim every heart in result { is_well_stirred(routine, heart) }

  stirs = forecasts.repeated(routine, stirs_ahead)
  var guesses = List<Guess>(), seen = Set<Place>()
  for probe in calm_probes(rings, routine, stirs) {
    if seen.has(probe) { continue }
    guess = settle(rings, stirs, probe)
    is_new = guess.samples.count(sample => guesses.any(other => other.samples.has(sample))) * 8
      < guess.samples.size
    for sample in guess.samples { seen.add(sample) }
    if is_new and guess.samples.size >= least_samples and is_well_stirred(routine, guess.heart) {
      guesses.push(guess)
    }
  }

  guesses.sorted_by(guess => -guess.samples.size).map(guess => guess.heart)
}

// Whether a routine has stirs, but they leave no paint well enough stirred to look for islands in.
pub fn is_too_gentle(routine: [Stir]) -> Bool {
  not routine.is_empty() and probes(routine).is_empty()
}

fn probes(routine: [Stir]) -> List<Place> {
  grid.lattice(grid.middle, grid.tray_radius, probe_spacing)
    .filter(probe => is_well_stirred(routine, probe))
}

// Places across the tray whose neighbors will stay near them, with the calmest first.
fn calm_probes(rings: Rings, routine: [Stir], stirs: [Stir]) -> List<Place> {
  probes(routine)
    .filter_map(probe => (try spread_around(rings, stirs, probe), probe))
    .sorted_by(((spread, _)) => spread)
    .map(((_, probe)) => probe)
}

fn spread_around(rings: Rings, stirs: [Stir], probe: Place) -> Int? {
  forecast = Forecast(rings, stirs, probe)
  var spread = 0
  for (right, down) in [(12, 0), (0, 12), (-12, 0), (0, -12)] {
    spread += try forecast.widest_gap(rings, try grid.beside(probe, right, down))
  }

  spread
}

// `samples` are those that will stay close to the heart.
data Guess { heart: Place, samples: List<Place> }

// Moves a heart to the middle of the cells that stay with it, a few times over.
fn settle(rings: Rings, stirs: [Stir], start: Place) -> Guess {
  var guess = guess_at(rings, stirs, start)
  for _ in 0..4 {
    guess = guess_at(rings, stirs, centroid(guess.samples) else break)
  }

  guess
}

fn guess_at(rings: Rings, stirs: [Stir], heart: Place) -> Guess {
  nearby = grid.lattice(heart, reach, sample_spacing)
  Guess { heart, samples: Forecast(rings, stirs, heart).companions(rings, nearby) }
}

fn centroid(places: [Place]) -> Place? {
  if places.is_empty() { return none }
  grid.place_at(places.sum(grid.column) / places.size, places.sum(grid.row) / places.size)
}
