// A shore is a smooth outline around a cluster's heart, with none but the cluster's cells inside.
import math { pi, tau }
import ./clusters { Cluster, reach }
import ./grid { Place }

// The directions from the center are divided into sectors, clockwise from the left.
pub const sector_count = 64

type Sector = Int where 0 <= it < sector_count

type SquaredRadius = Int where 0 <= it <= reach * reach

pub data Shore { center: Place, squared_radii: [SquaredRadius; sector_count] }

fn sector_of(center: Place, place: Place) -> Sector {
  ((grid.bearing(center, place) + pi) / tau * F64(sector_count)).to_int_clamped(0, sector_count - 1)
}

pub fn Shore.encloses(self, place: Place) -> Bool {
  grid.squared_distance(place, @center) < @squared_radii[sector_of(@center, place)]
}

// The curve that's drawn starts at the center, and blends each sector's radius with those beside
// it. So it may take in a little more than the shore encloses, but never more than this.
pub fn Shore.may_show(self, place: Place) -> Bool {
  claim result or not @encloses(place)

  (sector, gap) = (sector_of(@center, place), grid.squared_distance(place, @center))
  place == @center
    or gap < @squared_radii[previous(sector)]
    or gap < @squared_radii[sector]
    or gap < @squared_radii[next(sector)]
}

fn previous(sector: Sector) -> Sector { (sector + sector_count - 1) % sector_count }

fn next(sector: Sector) -> Sector { (sector + 1) % sector_count }

// About how many cells are inside.
pub fn Shore.area(self) -> Int {
  claim never panics

  (F64(@squared_radii.sum()) * pi / F64(sector_count)).to_int_clamped()
}

// The grid's cells beyond the rim never move, so they may be members, but they aren't paint.
pub spec fn is_ashore(cluster: Cluster, place: Place) -> Bool {
  cluster.members.has(place) and grid.is_in_tray(place)
}

pub fn Shore.of(cluster: Cluster) -> Shore {
  claim result.center == cluster.heart
  claim every place: Place { not result.encloses(place) or is_ashore(cluster, place) }
  claim every place: Place {
    not result.may_show(place) or place == cluster.heart or is_ashore(cluster, place)
  }

  widest = widest_shore(cluster).squared_radii
  var shore = Shore { center: cluster.heart, squared_radii: [0; sector_count] }
  for sector, radius in smoothed(widest.map(squared => F64(squared).sqrt())) {
    // No radius gets past a stranger in its own sector or those beside it, so no blend of two can.
    invariant every k in 0..sector_count {
      shore.squared_radii[k] <= min(widest[k], min(widest[previous(k)], widest[next(k)]))
    }

    limit = min(widest[sector], min(widest[previous(sector)], widest[next(sector)]))
    shore.squared_radii[sector] = (radius * radius).to_int_clamped(0, limit)
  }

  shore
}

// In each sector, this goes out as far as the nearest cell that isn't a member, or else the rim.
fn widest_shore(cluster: Cluster) -> Shore {
  claim result.center == cluster.heart
  claim every place: Place { not result.encloses(place) or is_ashore(cluster, place) }

  marks = grid.marks_for(cluster.members)
  nearby = grid.disc(cluster.heart, reach)
  var shore = Shore { center: cluster.heart, squared_radii: [reach * reach; sector_count] }
  for done, place in nearby {
    // Each stranger that has been seen is shut out, and the shore only ever draws in.
    invariant every seen in nearby[..done] {
      (marks[seen] == 1 and grid.is_in_tray(seen)) or not shore.encloses(seen)
    }

    if marks[place] == 1 and grid.is_in_tray(place) { continue }
    sector = sector_of(cluster.heart, place)
    shore.squared_radii[sector] =
      min(shore.squared_radii[sector], grid.squared_distance(place, cluster.heart))
  }

  shore
}

// Rounds off a ragged outline from the inside. Each radius is first cut to the least of those near
// it, so that averaging can't take it past its own limit, or past the next sector's.
fn smoothed(radii: [F64]) -> List<F64> {
  claim result.size == sector_count

  least = List.filled_by(sector_count, sector => within(radii, sector, 3).min() else 0.0)
  softer = List.filled_by(sector_count, sector => within(least, sector, 1).sum() / 3.0)
  List.filled_by(sector_count, sector => within(softer, sector, 1).sum() / 3.0)
}

// The radii that are no more than `spread` sectors to either side of one.
fn within(radii: [F64], sector: Int, spread: Size) -> List<F64> {
  List.filled_by(2 * spread + 1, k => radii[(sector + k - spread).floor_mod(sector_count)])
}
