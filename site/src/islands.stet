// An island is a cluster that's large enough to have a name and an outline.
import ./clusters { Cluster }
import ./grid
import ./rings { Rings }
import ./shores { Shore }
import ./stirs { Stir }

part waits

// It takes more cells to become an island than to stay one, so that none flickers in and out.
pub const area_to_be_found = 1500
pub const area_to_last = 600

const names: [Str; _] = [
  "Skerry", "Holm", "Eyot", "Cay", "Atoll", "Inch", "Calf", "Stack", "Motu", "Tombolo", "Reef",
  "Key", "Bank", "Shoal", "Crannog", "Hallig", "Ait", "Ness", "Spit", "Tor",
]

// What the person wants for an island. It's wild and white until Keep gilds it, or Break dooms it
// and turns it red. That doesn't change how the island's cells move.
pub type Fate = wild | kept | doomed

// `last_shore` is from before the latest stir, so that a picture can go smoothly from one to the
// other.
pub type Island {
  pub readonly id: Size,
  pub readonly cluster: Cluster,
  pub readonly shore: Shore,
  pub readonly last_shore: Shore? = none,
  pub readonly fate: Fate = :wild,

  // When its wait for another Break began, if it has one. waits.stet has the rule.
  pub readonly waiting_since: Size? = none,

  // When it was gilded. Nothing goes by this, but it's part of what's stored.
  kept_at: Size? = 0,
}
  // Only a red island waits.
  claim @waiting_since is none or @fate == :doomed
  // The outline has nothing in it but the island's own cells.
  claim every place: grid.Place { not @shore.may_show(place) or @cluster.members.has(place) }
  claim @shore.center == @cluster.heart
  // It follows from the cluster alone.
  claim @shore == Shore.of(@cluster)
  // It stops at the tray's rim.
  claim every place: grid.Place {
    not @shore.may_show(place) or place == @shore.center or grid.is_in_tray(place)
  }

pub fn Island.new(id: Size, take cluster: Cluster) -> Island {
  proved require cluster.members.has(cluster.heart)
  claim result.id == id and result.cluster == cluster

  Island { id, shore: Shore.of(cluster), cluster }
}

pub fn Island.name(self) -> Str { name_for(@id) }

pub fn Island.is_speck(self) -> Bool { @shore.area() < area_to_last }

pub fn share_a_name(id: Size, other_id: Size) -> Bool { name_for(id) == name_for(other_id) }

fn name_for(id: Size) -> Str { names[id % names.size] }

// An id or a name means just one island, and no cell belongs to two.
pub spec fn are_distinct(all: [Island]) -> Bool {
  every i, a in all {
    every j, b in all { i == j or are_apart(a, b) }
  }
}

pub spec fn are_apart(a: Island, b: Island) -> Bool {
  a.id != b.id and a.name() != b.name() and a.cluster.is_apart_from(b.cluster)
}

pub fn Island.carried(self, rings: Rings, stir: Stir) -> Island {
  claim result.id == @id and result.fate == @fate and result.last_shore == @shore
  claim result.cluster == @cluster.carried(rings, stir)

  cluster = @cluster.carried(rings, stir)
  Island { ..self, shore: Shore.of(cluster), last_shore: @shore, cluster }
}

// What's stored of an island. Its outline follows from its cluster. `fated_at` is a red island's
// `waiting_since`, and any other's `kept_at`.
pub data IslandRecord { id: Size, cluster: Cluster, fate: Fate, fated_at: Size? }

pub fn Island.record(self) -> IslandRecord {
  fated_at = if @fate == :doomed { @waiting_since } else { @kept_at }
  IslandRecord { id: @id, cluster: @cluster, fate: @fate, fated_at }
}

pub fn Island.rebuilt(record: IslandRecord) -> Island? {
  claim if result is some(island) { island.record() == record }

  if not record.cluster.members.has(record.cluster.heart) { return none }
  var island = Island { ..Island(record.id, record.cluster), fate: record.fate }
  if record.fate == :doomed {
    island.waiting_since = record.fated_at
  } else {
    island.kept_at = record.fated_at
  }

  island
}
