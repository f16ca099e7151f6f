// What the person has chosen. The world follows these choices, a frame later.
import extra/sortable
import ../gallery { Piece }
import ../palettes { Palette }
import ../pours { Pattern, Pour }
import ../routines { Label, Routine }
import ../scout
import ../stirs { Stir }
import ../world { Pace }
import ./steps

pub var routine: Routine = gallery.pieces[0].routine
pub var pour: Pour = gallery.pieces[0].pour
pub var pace = Pace.steady
pub var loops = true
pub var shows_turntables = true

// The turntable that the pointer is on.
pub var pointed: Label? = none

// The gallery's piece that's on the tray, unless the person has changed it.
pub live piece = gallery.pieces.find_where(candidate => candidate.routine == @routine)

// Until the person chooses something, each ebb leads on to the gallery's next piece.
pub var is_touring = true

pub fn open_piece(index: Size) {
  steps.begin()
  set_out(gallery.pieces[index])
}

fn set_out(chosen: Piece) {
  @routine = chosen.routine
  pour_next(chosen.pour.pattern, chosen.pour.palette)
}

pub fn start_with(take chosen: Routine) {
  pour_fresh(@pour.pattern, @pour.palette)
  @routine = chosen
}

pub fn continue_tour() {
  if @is_touring {
    set_out(gallery.pieces[((@piece else 0) + 1) % gallery.pieces.size])
  }
}

pub fn end_tour() { @is_touring = false }

pub fn pour_fresh(pattern: Pattern, palette: Palette) {
  steps.begin()
  pour_next(pattern, palette)
}

// No two pours in a row have the same seed, which is how the world knows to start again.
fn pour_next(pattern: Pattern, palette: Palette) {
  @pour = Pour { pattern, palette, seed: @pour.seed +% 1 }
}

// Takes up the routine and the pour of the world, after a Break or once a marbling has come back.
pub fn adopt(take its_routine: Routine, its_pour: Pour) {
  (@routine, @pour) = (its_routine, its_pour)
  steps.end_drag_and_tour()
}

pub fn set_pace(chosen: Pace) { @pace = chosen }

pub fn set_loops(chosen: Bool) { @loops = chosen }

pub fn set_shows_turntables(chosen: Bool) { @shows_turntables = chosen }

pub fn point_to(label: Label?) { @pointed = label }

// ## Changing the routine

pub live is_full = @routine.size >= routines.most_turntables

pub live is_too_gentle = scout.is_too_gentle(routines.stirs_of(@routine))

// Changes a turntable as part of a drag, which the caller has to end by `steps.end_drag` or
// `steps.end_drag_and_tour`.
pub fn adjust(label: Label, stir: Stir, is_key_repeat: Bool = false) {
  index = @routine.find_where(turntable => turntable.label == label) else return
  if @routine[index].stir == stir { return }
  steps.begin_or_go_on(is_key_repeat)
  @routine[index].stir = stir
}

fn change_routine(take changed: Routine) {
  if changed != @routine { steps.begin() }
  @routine = changed
  steps.end_drag_and_tour()
}

pub fn add(stir: Stir) {
  change_routine(routines.with_stir(@routine, stir) else return)
}

pub fn remove(label: Label) {
  change_routine(@routine.filter(turntable => turntable.label != label))
  @pointed = none
}

pub fn reorder(move: sortable.Move<Label>) {
  var moved = copy @routine
  move.apply(edit moved, turntable => turntable.label)
  change_routine(moved)
}
