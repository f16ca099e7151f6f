// Keep, and its question about the ornament that it would replace.
part of world

// Makes an ornament of an island. If every stand is taken, it holds still and asks instead.
pub fn World.keep(edit self, id: Size) {
  claim if (old @run).island(id) is some(island)
      and island.fate != :kept
      and island.shore.area() >= 600 {
    if (old @shelf).next_to_go() is none {
      @has_just_cast(island, old @shelf)
    } else {
      identical(@shelf, old @shelf)
        and @run == old @run
        and @chosen?.island == id
        and @chosen?.notice is some(:would_replace(_))
    }
  } else {
    identical(@shelf, old @shelf)
  }

  island = @run.island(id) else return
  if island.fate == :kept or island.is_speck() { return }
  if @shelf.next_to_go() is some(stand) {
    @chosen = Choice { island: id, notice: :would_replace(stand) }
  } else {
    @make_ornament(id)
  }
}

// Goes ahead with the Keep that asked. A yes names its stand, so it can't answer a later question.
pub fn World.replace_ornament(edit self, stand: Stand) {
  claim @shelf.still_has(old @shelf, stand)
  claim if old @chosen is some(asked) and asked.notice == :would_replace(stand) {
    (old @run).island(asked.island) is some(island)
      and @has_just_cast(island, old @shelf)
      and @chosen is none
  } else {
    identical(self, old self)
  }

  choice = @chosen else return
  if choice.notice == :would_replace(stand) { @make_ornament(choice.island) }
}

// Puts a cast of an island on the shelf, and marks the island as one to spare.
fn World.make_ornament(edit self, id: Size) {
  proved require @run.island(id) is some(found) and not found.is_speck()

  island = @run.island(id) else panic("the island has gone")
  @shelf.add(Cast.of(island, @repeats, @run.tray, @paint, serial: @shelf.next_serial()))
  @run.set_fate(id, :kept)
  @chosen = none
}

// Whether the shelf has a true copy of the island as its newest ornament, and no other change.
spec fn World.has_just_cast(self, island: Island, earlier: Shelf) -> Bool {
  @shelf.cast_on(earlier.next_stand()) is some(cast)
    and cast.is_copy_of(island, @run.tray, @paint)
    and cast.serial == earlier.next_serial()
    and every stand: Stand {
      stand == earlier.next_stand() or @shelf.cast_on(stand) == earlier.cast_on(stand)
    }
}

// Takes in an ornament from storage, and withdraws a question that it puts out of date.
pub fn World.follow_storage(edit self, stand: Stand, take cast: Cast) {
  // So a yes can only be for the very ornament that was asked about.
  claim if @chosen?.notice is some(:would_replace(asked)) {
    @chosen == old @chosen and @shelf.cast_on(asked) == (old @shelf).cast_on(asked)
  }

  changes = @shelf.changes
  @shelf.follow_storage(stand, cast)
  if @shelf.changes != changes and @chosen?.notice is some(:would_replace(asked)) {
    if asked == stand or @shelf.next_to_go() != asked { @chosen = none }
  }
}

pub fn World.note_stored(edit self, stand: Stand) { @shelf.note_stored(stand) }
