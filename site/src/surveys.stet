// Looks for new islands in the tray. The scout guesses where their hearts are, and this follows the
// cells around each guess back to the pour.
import ./clusters { Cluster }
import ./grid { Place }
import ./islands { Island, are_apart, are_distinct, share_a_name }
import ./scout
import ./stirs { Stir, is_well_stirred }
import ./tray { Tray }

pub const most_islands = 12

// Adds the islands that it finds to those that are known. Each gets the first free id from `found`
// on, and moves that along.
pub fn add_islands(edit known: List<Island>, edit found: Size, tray: Tray, routine: [Stir]) {
  proved require are_distinct(known) and known.size <= most_islands
  claim are_distinct(known) and known.size <= most_islands
  claim every island in old known { known.has(island) }
  claim every island in known {
    (old known).has(island)
      or (island.fate == :wild
        and island.shore.area() >= islands.area_to_be_found
        and island.cluster.is_intact(tray.rings, tray.history)
        and is_well_stirred(routine, island.cluster.heart))
  }

  guesses = scout.hearts(tray.rings, routine)
    .filter(heart => not known.any(island => island.cluster.members.has(heart)))
  hearts = guesses + known.map(island => island.cluster.heart)
  for heart in guesses {
    if known.size >= most_islands { break }
    island = island_around(heart, hearts, tray, known, found) else continue
    found = island.id + 1
    known.push(island)
  }
}

fn island_around(
  heart: Place,
  all_hearts: [Place],
  tray: Tray,
  known: [Island],
  least_id: Size,
) -> Island? {
  claim if result is some(island) {
    island.cluster.heart == heart
      and island.fate == :wild
      and island.shore.area() >= islands.area_to_be_found
      and island.cluster.is_intact(tray.rings, tray.history)
      and every other in known { are_apart(island, other) and are_apart(other, island) }
  }

  taken = known.flat_map(other => other.cluster.members)
  if taken.has(heart) { return none }

  var cluster = Cluster.around(tray, heart)
  cluster.cede(all_hearts, taken)

  // There are more names than islands, so one is always free.
  var id = least_id
  while known.any(other => share_a_name(other.id, id)) { id += 1 }

  island = Island(id, cluster)
  if island.shore.area() < islands.area_to_be_found { none } else { island }
}
