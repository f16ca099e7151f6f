// The tray, which says which cell of paint is at each place. A cell is known by its home, which is
// the place where it was poured.
import ./grid { Place, cell_count }
import ./rings { Rings, carries_back }
import ./stirs { Stir }

// `history` has the stirs that have been made since the paint was poured, and not taken back. The
// rings are large, and copies of a tray share them.
pub type Tray {
  pub readonly rings: Frozen<Rings>,
  pub readonly cells: List<Place>,
  pub readonly history: List<Stir> = [],
} where cells.size == cell_count
  // The history alone says where every cell is.
  claim every place in 0..cell_count { @cells[place] == home_of(@rings, @history, Place(place)) }

// Where the cell that's now at this place was before all of these stirs.
pub spec fn home_of(rings: Rings, history: [Stir], place: Place) -> Place {
  last = history.last() else return place
  home_of(rings, history[..history.size - 1], rings.carry(last.opposite(), place))
}

// Where all of these stirs take a cell.
pub spec fn place_of(rings: Rings, history: [Stir], home: Place) -> Place {
  last = history.last() else return home
  rings.carry(last, place_of(rings, history[..history.size - 1], home))
}

// Where the cell that's now at this place was after the first so many stirs.
pub spec fn Tray.earlier_place(self, place: Place, stirs: Size) -> Place {
  require stirs <= @history.size

  place_of(@rings, @history[..stirs], @cells[place])
}

pub fn Tray.new(take rings: Rings) -> Tray {
  claim result.history.is_empty()

  Tray { rings: Frozen.of(rings), cells: all_at_home() }
}

pub fn Tray.after(take rings: Rings, history: [Stir]) -> Tray {
  claim result.rings == rings and result.history == history

  var tray = Tray(rings)
  for stir in history { tray.stir(stir) }
  tray
}

// Saves the memory of a second copy of the same rings.
pub fn Tray.share_rings(edit self, other: Tray) {
  claim self == old self

  if @rings == other.rings { @rings = other.rings }
}

fn all_at_home() -> List<Place> { List.filled_by(cell_count, place => Place(place)) }

// Puts every cell back at its home, for fresh paint.
pub fn Tray.reset(edit self) {
  claim @history.is_empty()

  (@cells, @history) = (all_at_home(), [])
}

pub fn Tray.stir(edit self, stir: Stir) {
  claim @history == old @history + [stir] and @rings == old @rings
  claim every place in 0..cell_count {
    @cells[@rings.carry(stir, Place(place))] == (old @cells)[place]
  }

  @cells = @rings.rearranged(stir, @cells)
  @history.push(stir)
}

// Takes back the latest stir by making the opposite one, which it returns.
pub fn Tray.unstir(edit self) -> Stir? {
  claim result == (old @history).last().map(stir => stir.opposite())
  claim @history == (old @history)[..max(old @history.size - 1, 0)] and @rings == old @rings

  opposite = (try @history.pop()).opposite()
  @cells = @rings.rearranged(opposite, @cells)
  opposite
}

// No paint is ever lost or doubled: every cell is somewhere in the tray, and in only one place.
pub proof fn holds_each_cell_once(tray: Tray, cell: Place, place: Place) {
  claim (tray.cells[place] == cell) == (place == place_of(tray.rings, tray.history, cell))

  finds_home(tray.rings, tray.history, cell, place)
}

pub proof fn finds_home(rings: Rings, history: [Stir], cell: Place, place: Place) {
  claim (home_of(rings, history, place) == cell) == (place == place_of(rings, history, cell))

  last = history.last() else return
  earlier = history[..history.size - 1]
  finds_home(rings, earlier, cell, rings.carry(last.opposite(), place))

  // The last stir and its opposite undo each other, so the same is true one stir later.
  carries_back(rings, last, place)
}

// A stir and then its opposite leave every cell where it was.
pub fn opposite_restores(take tray: Tray, stir: Stir) -> Bool {
  claim result

  before = tray.cells
  tray.stir(stir)
  tray.stir(stir.opposite())
  tray.cells == before
}
