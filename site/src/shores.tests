fn round_cluster(radius: grid.Coordinate) -> Cluster {
  Cluster { heart: grid.middle, members: grid.disc(grid.middle, radius) }
}

fn from_middle(right: Int, down: Int) -> Place {
  grid.beside(grid.middle, right, down) else panic("off the grid")
}

test "a round cluster's shore goes to its edge" {
  shore = Shore.of(round_cluster(50))
  expect grid.disc(grid.middle, 49).all(place => shore.encloses(place))
  expect 7800 < shore.area() < 7950
}

test "one stray cell dents the shore on its own side only" {
  var cluster = round_cluster(50)
  cluster.members.retain(member => member != from_middle(0, 30))
  shore = Shore.of(cluster)
  expect not shore.encloses(from_middle(0, 30)) and shore.encloses(from_middle(0, 29))
  expect shore.encloses(from_middle(0, -49)) and shore.encloses(from_middle(49, 0))
}

test "a cluster with no cells encloses nothing" {
  shore = Shore.of(Cluster { heart: grid.middle, members: [] })
  expect not grid.disc(grid.middle, 120).any(place => shore.encloses(place))
}
