// One run of a routine, from the pouring of the paint onward.
import ./rings { Rings }
import ./routines { Routine, Turntable }
import ./tray { Tray }

// `repeat_ends` has the size of the tray's history at the end of each repeat. The repeats needn't
// be equally long, since a stir can be added to the routine along the way.
pub type Run {
  pub readonly tray: Tray,
  pub readonly routine: Routine,
  repeat_ends: List<Size> = [],
}

pub fn Run.new(take rings: Rings, take routine: Routine) -> Run {
  Run { tray: Tray(rings), routine }
}

pub fn Run.repeats(self) -> Size { @repeat_ends.size }

// How many stirs of the current repeat have been made.
fn Run.turn(self) -> Int { @tray.history.size - (@repeat_ends.last() else 0) }

// Starts again with every cell at its home.
pub fn Run.restart(edit self, take routine: Routine) {
  @tray.reset()
  (@routine, @repeat_ends) = (routine, [])
}

// Makes the routine's next stir, unless the routine is empty.
pub fn Run.advance(edit self) -> Turntable? {
  next: Turntable = try @routine.get(@turn())
  @tray.stir(next.stir)
  if @turn() == @routine.size { @repeat_ends.push(@tray.history.size) }
  next
}

// Takes back the latest stir, unless the paint is fresh. The result has the opposite stir.
pub fn Run.retreat(edit self) -> Turntable? {
  opposite = try @tray.unstir()
  if @turn() < 0 { _ = @repeat_ends.pop() }
  Turntable { label: @routine[@turn()].label, stir: opposite }
}
