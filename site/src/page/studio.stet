// What the person has chosen. The world follows these choices, a frame later.
import extra/sortable
import ../gallery { Piece }
import ../palettes { Palette }
import ../pours { Pattern, Pour }
import ../routines { Label, Routine }
import ../scout
import ../stirs { Stir }
import ../world { Pace }

pub var routine: Routine = gallery.pieces[0].routine
pub var pour: Pour = gallery.pieces[0].pour
pub var pace = Pace.steady
pub var loops = true
pub var shows_turntables = true

// The turntable that the pointer is on.
pub var pointed: Label? = none

// The gallery's piece that's on the tray, unless the person has changed it.
pub live piece = gallery.pieces.find_where(candidate => candidate.routine == @routine)

// Until the person chooses something, each ebb leads on to the gallery's next piece.
pub var is_touring = true

pub fn open_piece(index: Size) {
  begin_step()
  set_out(gallery.pieces[index])
}

fn set_out(chosen: Piece) {
  @routine = chosen.routine
  pour_next(chosen.pour.pattern, chosen.pour.palette)
}

pub fn start_with(take chosen: Routine) {
  pour_fresh(@pour.pattern, @pour.palette)
  @routine = chosen
}

pub fn continue_tour() {
  if @is_touring {
    set_out(gallery.pieces[((@piece else 0) + 1) % gallery.pieces.size])
  }
}

pub fn end_tour() { @is_touring = false }

pub fn pour_fresh(pattern: Pattern, palette: Palette) {
  begin_step()
  pour_next(pattern, palette)
}

// No two pours in a row have the same seed, which is how the world knows to start again.
fn pour_next(pattern: Pattern, palette: Palette) {
  @pour = Pour { pattern, palette, seed: @pour.seed +% 1 }
}

// Takes up the routine and the pour of a marbling that has come back to the tray.
pub fn adopt(take its_routine: Routine, its_pour: Pour) {
  (@routine, @pour) = (its_routine, its_pour)
  settle()
}

pub fn set_pace(chosen: Pace) { @pace = chosen }

pub fn set_loops(chosen: Bool) { @loops = chosen }

pub fn set_shows_turntables(chosen: Bool) { @shows_turntables = chosen }

pub fn point_to(label: Label?) { @pointed = label }

// ## Steps

// The routine and the pour from just before each step that the world has yet to follow.
var step_starts = List<(Routine, Pour)>()

// Whether the latest step is a drag that's still under way.
var is_adjusting = false

pub fn take_step_starts() -> List<(Routine, Pour)> { replace(edit @step_starts, []) }

fn begin_step() {
  @step_starts.push((@routine, @pour))
  settle()
}

pub fn end_drag() { @is_adjusting = false }

pub fn settle() { (@is_adjusting, @is_touring) = (false, false) }

// ## Changing the routine

pub live is_full = @routine.size >= routines.most_turntables

pub live is_too_gentle = scout.is_too_gentle(routines.stirs_of(@routine))

// Changes a turntable for now. All the changes up to the next `settle` are one step to undo, and so
// are those of a key that's held down.
pub fn adjust(label: Label, stir: Stir, is_key_repeat: Bool = false) {
  index = @routine.find_where(turntable => turntable.label == label) else return
  if @routine[index].stir == stir { return }
  if not (@is_adjusting or is_key_repeat) { begin_step() }
  @routine[index].stir = stir
  @is_adjusting = true
}

fn change_routine(take changed: Routine) {
  if changed != @routine { begin_step() }
  @routine = changed
  settle()
}

pub fn add(stir: Stir) {
  change_routine(routines.with_stir(@routine, stir) else return)
}

// A Break's step began before its island turned red, so this doesn't begin another.
pub fn add_for_break(stir: Stir) {
  @routine = routines.with_stir(@routine, stir) else return
  settle()
}

pub fn remove(label: Label) {
  change_routine(@routine.filter(turntable => turntable.label != label))
  @pointed = none
}

pub fn reorder(move: sortable.Move<Label>) {
  var moved = copy @routine
  move.apply(edit moved, turntable => turntable.label)
  change_routine(moved)
}
