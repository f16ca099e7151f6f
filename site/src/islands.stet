// An island is a cluster that's large enough to have a name and an outline.
import ./clusters { Cluster }
import ./grid
import ./rings { Rings }
import ./shores { Shore }
import ./stirs { Stir }

// It takes more cells to become an island than to stay one, so that none flickers in and out.
pub const area_to_be_found = 1500
pub const area_to_last = 600

const names: [Str; _] = [
  "Skerry", "Holm", "Eyot", "Cay", "Atoll", "Inch", "Calf", "Stack", "Motu", "Tombolo", "Reef",
  "Key", "Bank", "Shoal", "Crannog", "Hallig", "Ait", "Ness", "Spit", "Tor",
]

// What the person wants for an island. It doesn't change how the island's cells move.
pub type Fate = wild | kept | doomed

// `last_shore` is from before the latest stir, so that a picture can go smoothly from one to the
// other. `fated_at` is how many repeats had ever been stirred when its fate was last set. For a
// doomed island that starts the wait for another Break, and it's none if the wait has been called
// off.
pub type Island {
  pub readonly id: Size,
  pub readonly cluster: Cluster,
  pub readonly shore: Shore,
  pub readonly last_shore: Shore? = none,
  pub fate: Fate = :wild,
  pub fated_at: Size? = 0,
}
  // The outline has nothing in it but the island's own cells.
  claim every place: grid.Place { not @shore.may_show(place) or @cluster.members.has(place) }
  claim @shore.center == @cluster.heart
  // It follows from the cluster alone.
  claim @shore == Shore.of(@cluster)
  // It stops at the tray's rim.
  claim every place: grid.Place {
    not @shore.may_show(place) or place == @shore.center or grid.is_in_tray(place)
  }

pub fn Island.new(id: Size, take cluster: Cluster) -> Island {
  proved require cluster.members.has(cluster.heart)
  claim result.id == id and result.cluster == cluster

  Island { id, shore: Shore.of(cluster), cluster }
}

pub fn Island.name(self) -> Str { name_for(@id) }

pub fn Island.is_speck(self) -> Bool { @shore.area() < area_to_last }

pub fn share_a_name(id: Size, other_id: Size) -> Bool { name_for(id) == name_for(other_id) }

fn name_for(id: Size) -> Str { names[id % names.size] }

// An id or a name means just one island, and no cell belongs to two.
pub spec fn are_distinct(all: [Island]) -> Bool {
  every i, a in all {
    every j, b in all { i == j or are_apart(a, b) }
  }
}

pub spec fn are_apart(a: Island, b: Island) -> Bool {
  a.id != b.id and a.name() != b.name() and a.cluster.is_apart_from(b.cluster)
}

pub fn Island.carried(self, rings: Rings, stir: Stir) -> Island {
  claim result.id == @id and result.fate == @fate and result.last_shore == @shore
  claim result.cluster == @cluster.carried(rings, stir)

  cluster = @cluster.carried(rings, stir)
  Island { ..self, shore: Shore.of(cluster), last_shore: @shore, cluster }
}

// Whether these are the same islands with the same outlines and fates, whatever they're waiting
// for.
pub spec fn are_alike(all: [Island], others: [Island]) -> Bool {
  all.size == others.size and every k, island in all {
    other = others[k]
    (island.id, island.cluster, island.shore, island.last_shore, island.fate)
      == (other.id, other.cluster, other.shore, other.last_shore, other.fate)
  }
}

// What's stored of an island. Its outline follows from its cluster.
pub data IslandRecord { id: Size, cluster: Cluster, fate: Fate, fated_at: Size? }

pub fn Island.record(self) -> IslandRecord {
  IslandRecord { id: @id, cluster: @cluster, fate: @fate, fated_at: @fated_at }
}

pub fn Island.rebuilt(record: IslandRecord) -> Island? {
  claim if result is some(island) { island.record() == record }

  if not record.cluster.members.has(record.cluster.heart) { return none }
  Island { ..Island(record.id, record.cluster), fate: record.fate, fated_at: record.fated_at }
}
