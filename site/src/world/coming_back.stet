// Taking the marbling off the tray, for Undo or for storage, and bringing it back.
part of world

// If a stir is under way, this is as that stir will leave it.
pub fn World.marbling(self) -> Marbling {
  Marbling { run: @run, pour: @pour, ink: Ink.between(@poured, @paint), strokes: @strokes }
}

// The same marbling, as it's stored.
pub fn World.record(self) -> MarblingRecord {
  MarblingRecord {
    run: @run.record(),
    pour: @pour,
    ink: Ink.between(@poured, @paint),
    strokes: @strokes,
  }
}

// This changes whenever the marbling does, and is much quicker to compare.
pub data Version { arrangement: Int, painting: Int, composition: Int, fates: List<Fate> }

pub fn World.version(self) -> Version {
  Version {
    arrangement: @arrangement,
    painting: @painting,
    composition: @composition,
    fates: @run.islands.map(island => island.fate),
  }
}

// Puts a marbling on the tray, paused, and ends any stroke of ink.
pub fn World.bring_back(edit self, take marbling: Marbling) {
  claim @flow == :paused and @motion is none and @chosen is none

  marbling.run.share_rings(@run)
  Marbling { run, pour, ink, strokes } = take marbling
  @set_flow(:paused)
  if pour != @pour { (@pour, @poured) = (pour, pour.paint()) }
  (@run, @paint, @strokes) = (run, ink.over(@poured), strokes)
  (@motion, @repeats, @dropper) = (none, @run.repeats(), none)
  @arrangement += 1
  @painting += 1
}

// ## A marbling that comes back is the one that was left

// Whether two worlds have the same paint in the same places and the same islands, and all else that
// decides how they stir, unstir and drip.
spec fn World.has_marbling_of(self, other: World) -> Bool {
  @run.record() == other.run.record()
    and @run.tray.cells == other.run.tray.cells
    and (every k, island in @run.islands { island.shore == other.run.islands[k].shore })
    and (@pour, @paint, @strokes) == (other.pour, other.paint, other.strokes)
}

// Undo and Redo do this, whatever has become of the world in between.
pub fn comes_back_from_memory(left: World, edit later: World) {
  claim later.has_marbling_of(left) and later.run == left.run

  later.bring_back(left.marbling())
}

// A reload and the album do this. It returns false if the record is refused.
pub fn comes_back_from_storage(left: World, edit later: World) -> Bool {
  claim if result { later.has_marbling_of(left) }

  record = sealing.unseal<MarblingRecord>(sealing.seal(left.record())) else return false
  prove record == left.record()
  prove record.run == left.run.record()
  marbling = Marbling.rebuilt(left.run.tray.rings, record) else return false
  prove marbling.run.record() == left.run.record()
  later.bring_back(marbling)
  true
}
