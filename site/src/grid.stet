// The square grid of cells that the round tray is cut from.

pub const side = 896
pub const cell_count = side * side

// The tray is a circle of this radius around `middle`.
pub const tray_radius = side / 2 - 2

// Places are numbered in rows from the top left. They're i32s so that a list of them is compact.
pub type Place = i32 where 0 <= it < cell_count
pub type Coordinate = Int where 0 <= it < side

pub const middle: Place = place_at(side / 2, side / 2)

pub fn place_at(x: Coordinate, y: Coordinate) -> Place { Place(y * side + x) }

pub fn column(place: Place) -> Coordinate { place % side }

pub fn row(place: Place) -> Coordinate { place / side }

// The place that's so far to the right of another and so far below it, unless that's off the grid.
pub fn beside(place: Place, right: Int, down: Int) -> Place? {
  place_at(try Coordinate.of(column(place) + right), try Coordinate.of(row(place) + down))
}

pub fn squared_distance(a: Place, b: Place) -> Int {
  (across, down) = (column(a) - column(b), row(a) - row(b))
  across * across + down * down
}

pub fn is_in_tray(place: Place) -> Bool {
  squared_distance(place, middle) <= tray_radius * tray_radius
}

pub fn distance(a: Place, b: Place) -> F64 { F64(squared_distance(a, b)).sqrt() }

// The angle from one place to another, in radians clockwise from the right, from -pi to pi.
pub fn bearing(from: Place, to: Place) -> F64 {
  F64(row(to) - row(from)).atan2(F64(column(to) - column(from)))
}

// All the places that are no further than `radius` from a center.
pub fn disc(center: Place, radius: Coordinate) -> List<Place> {
  claim every place: Place {
    result.has(place) == (squared_distance(place, center) <= radius * radius)
  }

  // The disc fits in the square that's searched.
  prove every place: Place {
    squared_distance(place, center) > radius * radius
      or (-radius <= column(place) - column(center) <= radius
        and -radius <= row(place) - row(center) <= radius)
  }

  (left, right) = (max(column(center) - radius, 0), min(column(center) + radius + 1, side))
  (top, bottom) = (max(row(center) - radius, 0), min(row(center) + radius + 1, side))
  var inside = List<Place>()
  for y in top..bottom {
    for x in left..right {
      invariant every place: Place {
        inside.has(place)
          == (place < y * side + x and squared_distance(place, center) <= radius * radius)
      }

      if squared_distance(place_at(x, y), center) <= radius * radius { inside.push(place_at(x, y)) }
    }
  }

  inside
}

// The places in a disc whose column and row are both multiples of `spacing`.
pub fn lattice(center: Place, radius: Coordinate, spacing: Coordinate) -> List<Place> {
  require spacing > 0

  left = max(column(center) - radius, 0).ceil_div(spacing) * spacing
  top = max(row(center) - radius, 0).ceil_div(spacing) * spacing
  var points = List<Place>()
  for y in top..min(row(center) + radius + 1, side) by spacing {
    for x in left..min(column(center) + radius + 1, side) by spacing { points.push(place_at(x, y)) }
  }

  points.filter(point => squared_distance(point, center) <= radius * radius)
}

// A 1 for each of these places, and a 0 for the rest of the grid.
pub fn marks_for(places: [Place]) -> List<u8> {
  claim result.size == cell_count
  claim every place: Place { (result[place] == 1) == places.has(place) }

  var marks = List.filled(cell_count, u8(0))
  for place in places { marks[place] = 1 }

  marks
}

// Where a place goes if the whole grid slides so that `from` lands on `to`. What slides off one
// edge comes back at the other, so no two places ever land together.
pub fn slid(place: Place, from: Place, to: Place) -> Place {
  moved = Int(place) - from + to
  Place(
    if moved < 0 {
      moved + cell_count
    } else if moved >= cell_count {
      moved - cell_count
    } else {
      moved
    }
  )
}

pub proof fn within_square(a: Place, b: Place, limit: Coordinate) {
  require squared_distance(a, b) < limit * limit
  claim -limit < column(a) - column(b) < limit and -limit < row(a) - row(b) < limit
}

expect squared_distance(place_at(10, 20), place_at(13, 16)) == 25
expect slid(place_at(12, 21), place_at(10, 20), place_at(100, 50)) == place_at(102, 51)
expect beside(place_at(0, 5), 2, -1) == place_at(2, 4)
expect beside(place_at(0, 5), -1, 0) is none
expect disc(middle, 2).size == 13 and disc(place_at(0, 0), 1) == [0, 1, side]
expect lattice(place_at(12, 10), 9, 10) == [place_at(10, 10), place_at(20, 10)]
