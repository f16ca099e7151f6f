// Looks ahead along a routine, by following a few cells without stirring the tray.
import ./clusters { are_close }
import ./grid { Place }
import ./rings { Rings }
import ./stirs { Stir }

// The stirs to come, and where the cell at `start` will be after each.
pub type Forecast { stirs: List<Stir>, path: List<Place> }

pub fn Forecast.new(rings: Rings, stirs: [Stir], start: Place) -> Forecast {
  var path = List<Place>(), place = start
  for stir in stirs {
    place = rings.carry(stir, place)
    path.push(place)
  }

  Forecast { stirs, path }
}

// The furthest that the cell at `start` will get from the forecast's own, squared. It's none if the
// two won't stay close.
pub fn Forecast.widest_gap(self, rings: Rings, start: Place) -> Int? {
  var place = start, widest = 0
  for k, stir in @stirs {
    place = rings.carry(stir, place)
    if not are_close(place, @path[k]) { return none }
    widest = max(widest, grid.squared_distance(place, @path[k]))
  }

  widest
}

// Those of these cells that will stay close.
pub fn Forecast.companions(self, rings: Rings, starts: [Place]) -> List<Place> {
  starts.filter(start => @widest_gap(rings, start) is not none)
}

// Whole repeats of a routine's stirs, with at least `count` stirs in all.
pub fn repeated(stirs: [Stir], count: Size) -> List<Stir> {
  if stirs.is_empty() { return [] }
  List.filled_by(count.ceil_div(stirs.size) * stirs.size, k => stirs[k % stirs.size])
}
