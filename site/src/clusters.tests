import ./ring_layout

const left = Stir { center: grid.place_at(288, 448), radius: 285, degrees: 180 }

const right = Stir {
  center: grid.place_at(608, 448),
  radius: 285,
  degrees: 180,
  is_clockwise: false,
}

// Finds a cluster's cells the slow way, by looking up where every cell of the tray has got to.
fn close_throughout(edit tray: Tray, heart: Place, stirs: [Stir]) -> List<Place> {
  var is_close = List.filled_by(grid.cell_count, cell => grid.distance(Place(cell), heart) <= 99.0)
  for stir in stirs {
    tray.stir(stir)
    heart_place = Place(tray.cells.find(heart) else panic("the heart is lost"))
    for place, cell in tray.cells {
      if grid.distance(Place(place), heart_place) > 99.0 { is_close[cell] = false }
    }
  }

  tray.cells.filter(cell => is_close[cell]).sorted()
}

test "a cluster has just the cells that were close after every stir" {
  var tray = Tray(ring_layout.even_rings())
  heart = each(grid.place_at(280, 440), grid.place_at(450, 300), grid.place_at(20, 448))
  expected = close_throughout(edit tray, heart, [left, right, left, right, left, right])

  place = Place(tray.cells.find(heart) else panic("the heart is lost"))
  cluster = Cluster.around(tray, place)
  expect cluster.heart == place
  expect cluster.members.map(member => tray.cells[member]).sorted() == expected
}

test "cells that strayed don't count again when a later stir brings them back" {
  var tray = Tray(ring_layout.even_rings())
  tray.stir(left)
  tray.stir(left.opposite())
  place = grid.place_at(480, 448)
  expect Cluster.around(tray, place).members.size < grid.disc(place, reach).size / 2
}
