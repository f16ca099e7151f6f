// The rings of cells around a turntable's center, and how a stir carries a cell along its ring.
// Every turntable uses the same rings, which are laid out once around the middle of the grid.
import ./grid { Coordinate, Place, cell_count, middle }
import ./stirs { Stir }

// No place is as many cells from the middle as the grid is wide.
const ring_count = grid.side

// `places[ring]` lists a ring's places in order. `ring_of` and `seat_of` look a place up in it.
pub type Rings { pub readonly places: List<List<Place>>, ring_of: List<i32>, seat_of: List<i32> }
  where places.size == ring_count and ring_of.size == cell_count and seat_of.size == cell_count
  // Each place has exactly one seat in one ring.
  claim every place in 0..cell_count {
    0 <= @ring_of[place] < ring_count
      and 0 <= @seat_of[place] < @places[@ring_of[place]].size
      and @places[@ring_of[place]][@seat_of[place]] == place
  }
  claim every seats in @places { seats.size <= cell_count }
  claim every ring, seats in @places {
    every seat, place in seats { @ring_of[place] == ring and @seat_of[place] == seat }
  }

// Puts each place in the ring that's nearest to it, in no useful order.
pub fn Rings.unsorted() -> Rings {
  var places = List.filled(ring_count, List<Place>()), ring_of = List<i32>(), seat_of = List<i32>()
  for place in 0..cell_count {
    invariant places.size == ring_count and ring_of.size == place and seat_of.size == place
    invariant every seats in places { seats.size <= place }
    invariant every ring, seats in places {
      every seat, done in seats {
        done < place and ring_of[done] == ring and seat_of[done] == seat
      }
    }

    ring = grid.distance(Place(place), middle).round().to_int_clamped(0, ring_count - 1)
    ring_of.push(i32(ring))
    seat_of.push(i32(places[ring].size))
    places[ring].push(Place(place))
  }

  Rings { places, ring_of, seat_of }
}

// Has two places exchange seats. It's the only way to change the rings, so no layout can lose a
// place or seat it twice.
pub fn Rings.swap(edit self, a: Place, b: Place) {
  @places[@ring_of[a]][@seat_of[a]] = b
  @places[@ring_of[b]][@seat_of[b]] = a
  @ring_of.swap(a, b)
  @seat_of.swap(a, b)
}

// Where a stir takes the cell that's at this place.
pub fn Rings.carry(self, stir: Stir, place: Place) -> Place {
  claim never panics

  spot = grid.slid(place, stir.center, middle)
  ring = @ring_of[spot]
  if ring >= stir.radius { return place }

  seat = along(@seat_of[spot], @shift(stir, ring), @places[ring].size)
  grid.slid(@places[ring][seat], middle, stir.center)
}

// Moves the item at each place to where the stir carries it. It goes a ring at a time, which is
// many times quicker than calling `carry` for every place.
pub fn Rings.rearranged(self, stir: Stir, items: [Place]) -> List<Place> {
  require items.size == cell_count
  claim result.size == cell_count
  claim every place in 0..cell_count {
    result[place] == items[@carry(stir.opposite(), Place(place))]
  }

  var moved: List<Place> = items
  for ring in 0..stir.radius {
    spots = @places[ring]
    shift = @shift(stir.opposite(), ring)
    for seat, spot in spots {
      invariant every place in 0..cell_count {
        moved[place]
          == items[
            if @comes_before(grid.slid(Place(place), stir.center, middle), ring, seat) {
              @carry(stir.opposite(), Place(place))
            } else {
              Place(place)
            }
          ]
      }

      source = spots[along(seat, shift, spots.size)]
      moved[grid.slid(spot, middle, stir.center)] = items[grid.slid(source, middle, stir.center)]
    }
  }

  moved
}

spec fn Rings.comes_before(self, spot: Place, ring: Int, seat: Int) -> Bool {
  @ring_of[spot] < ring or (@ring_of[spot] == ring and @seat_of[spot] < seat)
}

// How many seats a stir moves the cells of a ring clockwise, leaving out any whole laps.
fn Rings.shift(self, stir: Stir, ring: Coordinate) -> Int {
  size = @places[ring].size
  steps = stirs.steps(stir.radius, stir.degrees, ring, size) % max(size, 1)
  if stir.is_clockwise { steps } else { -steps }
}

// The seat that's less than one lap on from another, in either direction.
fn along(seat: Int, steps: Int, size: Size) -> Int {
  moved = seat + steps
  if moved < 0 { moved + size } else if moved >= size { moved - size } else { moved }
}

// The opposite stir brings every cell back, and so no two cells are ever carried to one place.
pub proof fn carries_back(rings: Rings, stir: Stir, place: Place) {
  claim rings.carry(stir.opposite(), rings.carry(stir, place)) == place
  claim rings.carry(stir, rings.carry(stir.opposite(), place)) == place
}

// A stir keeps each cell on its ring, and moves the whole ring along by one whole number of seats.
pub proof fn shifts_whole_rings(rings: Rings, stir: Stir, ring: Coordinate, seat: Size) {
  require seat < rings.places[ring].size

  spec spots = rings.places[ring]
  spec steps = stirs.steps(stir.radius, stir.degrees, ring, spots.size)
  spec to = (if stir.is_clockwise { seat + steps } else { seat - steps }).floor_mod(spots.size)
  claim rings.carry(stir, grid.slid(spots[seat], middle, stir.center))
    == grid.slid(spots[to], middle, stir.center)

  laps_dont_count(seat, steps, spots.size)
}

// Whether every place is less than three cells outside its ring's circle. The layout strays further
// while it's being smoothed, so this isn't a claim of the type, and a test checks the finished one.
pub fn Rings.are_tight(self) -> Bool {
  cell_count.all_below(place => is_within_ring(Place(place), Coordinate(@ring_of[place])))
}

fn is_within_ring(place: Place, ring: Coordinate) -> Bool {
  grid.squared_distance(place, middle) < (ring + 3) * (ring + 3)
}

// A stir never wraps around the grid's edge. It only moves a cell that's less than two cells past
// its turntable's rim, and it leaves that cell there too.
pub proof fn stays_on_its_turntable(rings: Rings, stir: Stir, place: Place) {
  require rings.are_tight()

  spec to = rings.carry(stir, place)
  spec limit = stir.radius + 2
  claim to == place
    or (grid.squared_distance(place, stir.center) < limit * limit
      and grid.squared_distance(to, stir.center) < limit * limit)

  if rings.carry(stir, place) == place { return }
  is_moved_by(rings, stir, place)

  // The opposite stir moves the cell back from where it landed.
  carries_back(rings, stir, place)
  is_moved_by(rings, stir.opposite(), rings.carry(stir, place))
}

proof fn is_moved_by(rings: Rings, stir: Stir, place: Place) {
  require rings.are_tight() and rings.carry(stir, place) != place
  claim grid.squared_distance(place, stir.center) < (stir.radius + 2) * (stir.radius + 2)

  spot = grid.slid(place, stir.center, middle)
  slides_whole(stir, spot, rings.ring_of[spot])
}

// A turntable is under the tray, so its rings slide from the middle to its center with no wrapping.
proof fn slides_whole(stir: Stir, spot: Place, ring: Coordinate) {
  require ring < stir.radius and is_within_ring(spot, ring)
  claim grid.squared_distance(grid.slid(spot, middle, stir.center), stir.center)
    == grid.squared_distance(spot, middle)
  claim grid.squared_distance(spot, middle) < (stir.radius + 2) * (stir.radius + 2)

  grid.within_square(spot, middle, stir.radius + 2)
  grid.within_square(stir.center, middle, grid.tray_radius - stir.radius + 1)
  spec to = grid.slid(spot, middle, stir.center)

  // The place is as far across from the center as it was from the middle, so it's on the right row.
  prove grid.column(to) - grid.column(stir.center) == grid.column(spot) - grid.column(middle)
}

proof fn laps_dont_count(seat: Size, steps: Size, size: Size) {
  require seat < size
  claim along(seat, steps % size, size) == (seat + steps).floor_mod(size)
  claim along(seat, -(steps % size), size) == (seat - steps).floor_mod(size)
}
