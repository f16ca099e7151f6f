// A cluster is the cells that have stayed close to one cell, its heart, ever since the pour.
import ./grid { Place }
import ./rings { Rings, carries_back }
import ./stirs { Stir }
import ./tray { Tray, finds_home, home_of, place_of }

// How far a cell may be from the heart and still be close, which is a ninth of the tray's width.
pub const reach = 99

pub fn are_close(a: Place, b: Place) -> Bool { grid.squared_distance(a, b) <= reach * reach }

// Whether the cells that are now at these two places were close when they were poured, and after
// each of these stirs.
pub spec fn stayed_close(rings: Rings, history: [Stir], a: Place, b: Place) -> Bool {
  last = history.last() else return are_close(a, b)
  back = last.opposite()
  are_close(a, b)
    and stayed_close(rings, history[..history.size - 1], rings.carry(back, a), rings.carry(back, b))
}

// These are the places where the cells are now.
pub data Cluster { heart: Place, members: List<Place> }

pub spec fn Cluster.is_intact(self, rings: Rings, history: [Stir]) -> Bool {
  every member in @members { stayed_close(rings, history, member, @heart) }
}

pub spec fn Cluster.is_apart_from(self, other: Cluster) -> Bool {
  every member in @members { not other.members.has(member) }
}

// Finds the cluster around the cell that's now at this place, by following it from the pour.
pub fn Cluster.around(tray: Tray, place: Place) -> Cluster {
  claim result.heart == place and result.members.has(place)
  claim result.is_intact(tray.rings, tray.history)

  home = tray.cells[place]
  proof finds_home(tray.rings, tray.history, home, place)
  var cluster = Cluster { heart: home, members: grid.disc(home, reach) }
  for made, stir in tray.history {
    // It's intact for the stirs that have been followed so far.
    invariant cluster.is_intact(tray.rings, tray.history[..made])
    invariant cluster.heart == place_of(tray.rings, tray.history[..made], home)
    invariant cluster.members.has(cluster.heart)

    proof stays_intact(cluster, tray.rings, tray.history[..made], stir)
    cluster = cluster.carried(tray.rings, stir)
  }

  cluster
}

// Checks a cluster that has come from elsewhere, by following its cells back to the pour.
pub fn Cluster.has_stayed_together(self, rings: Rings, history: [Stir]) -> Bool {
  claim result == @is_intact(rings, history)

  var earlier = copy self, left = history.size
  while earlier.is_close_now() {
    invariant earlier.is_intact(rings, history[..left]) == @is_intact(rings, history)

    if left == 0 { return true }
    earlier = earlier.before_last(rings, history[..left])
    left -= 1
  }

  false
}

fn Cluster.is_close_now(self) -> Bool { @members.all(member => are_close(member, @heart)) }

// Where the cells were before the last of these stirs. Unlike `carried`, this drops none.
fn Cluster.before_last(self, rings: Rings, history: [Stir]) -> Cluster {
  proved require not history.is_empty() and @is_close_now()
  claim result.is_intact(rings, history[..history.size - 1]) == @is_intact(rings, history)

  back = history[history.size - 1].opposite()
  Cluster {
    heart: rings.carry(back, @heart),
    members: @members.map(member => rings.carry(back, member)),
  }
}

// Gives up the cells that are nearer to another of these hearts, which leaves room for their
// clusters, and the cells that are taken already.
pub fn Cluster.cede(edit self, hearts: [Place], taken: [Place]) {
  claim @heart == old @heart
  claim every member in @members { (old @members).has(member) and not taken.has(member) }
  claim if (old @members).has(@heart) and not taken.has(@heart) { @members.has(@heart) }

  (heart, is_taken) = (@heart, grid.marks_for(taken))
  @members.retain(
    member => is_taken[member] != 1
      and hearts.all(
        other => grid.squared_distance(member, heart) <= grid.squared_distance(member, other)
      )
  )
}

// The cluster after a stir, without the cells that have strayed.
pub fn Cluster.carried(self, rings: Rings, stir: Stir) -> Cluster {
  claim result.heart == rings.carry(stir, @heart)
  claim every place: Place {
    result.members.has(place)
      == (@members.has(rings.carry(stir.opposite(), place)) and are_close(place, result.heart))
  }

  heart = rings.carry(stir, @heart)
  var members = @members.map(member => rings.carry(stir, member))
  members.retain(member => are_close(member, heart))
  Cluster { heart, members }
}

pub proof fn stays_intact(cluster: Cluster, rings: Rings, history: [Stir], stir: Stir) {
  require cluster.is_intact(rings, history)
  claim if cluster.carried(rings, stir) returns after { after.is_intact(rings, history + [stir]) }
}

// Taking back the latest stir leaves a cluster intact too.
pub proof fn stays_intact_backward(cluster: Cluster, rings: Rings, history: [Stir], stir: Stir) {
  require cluster.is_intact(rings, history + [stir])
  claim if cluster.carried(rings, stir.opposite()) returns before {
    before.is_intact(rings, history)
  }

  // Each place that's in the earlier cluster is one that the stir carried a member from.
  prove every place: Place {
    if cluster.members.has(rings.carry(stir, place)) {
      stayed_close(rings, history, place, rings.carry(stir.opposite(), cluster.heart))
    }
  } by {
    carries_back(rings, stir, place)
  }
}

// This reads `stayed_close` forward: the two cells were close after the first so many stirs.
pub proof fn was_close(rings: Rings, history: [Stir], a: Place, b: Place, stirs: Size) {
  require stirs <= history.size and stayed_close(rings, history, a, b)
  claim are_close(
    place_of(rings, history[..stirs], home_of(rings, history, a)),
    place_of(rings, history[..stirs], home_of(rings, history, b)),
  )

  if stirs == history.size {
    finds_home(rings, history, home_of(rings, history, a), a)
    finds_home(rings, history, home_of(rings, history, b), b)
  } else {
    back = history[history.size - 1].opposite()
    was_close(rings, history[..history.size - 1], rings.carry(back, a), rings.carry(back, b), stirs)
  }
}

pub proof fn close_to_one_cell(a: Place, b: Place, heart: Place) {
  require are_close(a, heart) and are_close(b, heart)
  claim grid.squared_distance(a, b) <= 4 * reach * reach
}
