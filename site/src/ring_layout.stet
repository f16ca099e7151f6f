// Lays out the rings so that a twist is as near to a true rotation as a square grid allows.
// Any layout gives exact stirs, but a ragged one frays the paint like sand.
import math { pi, tau }
import ./grid { Place, middle, side, tray_radius }
import ./rings { Rings }

const smoothing_passes = 4

pub fn even_rings() -> Rings {
  var layout = Rings.unsorted()
  for ring in 0..tray_radius { sort_clockwise(edit layout, ring) }

  var errors = Errors.of(layout)
  for _ in 0..smoothing_passes { smooth(edit layout, edit errors) }
  layout
}

fn sort_clockwise(edit layout: Rings, ring: Int) {
  by_bearing = layout.places[ring].map(place => (grid.bearing(middle, place), place))
  for seat, (_, place) in by_bearing.sorted_by(((bearing, _)) => bearing) {
    layout.swap(place, layout.places[ring][seat])
  }
}

// How far each place is from where its seat would be if its ring were an evenly spaced circle.
type Errors { across: List<F32>, down: List<F32> }

fn Errors.of(layout: Rings) -> Errors {
  var across = List.filled(grid.cell_count, F32(0)), down = List.filled(grid.cell_count, F32(0))
  for ring, places in layout.places[..tray_radius] {
    for seat, place in places {
      angle = F64(seat + 1) / F64(places.size) * tau - pi
      across[place] = F32(F64(side / 2 - grid.column(place)) + F64(ring) * angle.cos())
      down[place] = F32(F64(side / 2 - grid.row(place)) + F64(ring) * angle.sin())
    }
  }

  Errors { across, down }
}

// Has neighbors exchange seats wherever that lessens the sum of their squared errors.
fn smooth(edit layout: Rings, edit errors: Errors) {
  for y in 0..side - 1 {
    for x in 1..side - 1 {
      place = grid.place_at(x, y)
      errors.swap_if_better(edit layout, place, grid.place_at(x + 1, y), 1, 0)
      errors.swap_if_better(edit layout, place, grid.place_at(x - 1, y + 1), -1, 1)
      errors.swap_if_better(edit layout, place, grid.place_at(x, y + 1), 0, 1)
      errors.swap_if_better(edit layout, place, grid.place_at(x + 1, y + 1), 1, 1)
    }
  }
}

// `right` and `down` are the step from a to b.
inline fn Errors.swap_if_better(
  edit self,
  edit layout: Rings,
  a: Place,
  b: Place,
  right: F32,
  down: F32,
) {
  pull = (@across[a] - @across[b]) * right + (@down[a] - @down[b]) * down
  if pull <= right * right + down * down { return }

  (@across[a], @across[b]) = (@across[b] + right, @across[a] - right)
  (@down[a], @down[b]) = (@down[b] + down, @down[a] - down)
  layout.swap(a, b)
}
