// What the person has chosen. The world follows these choices, a frame later.
import extra/sortable
import extra/undo { History }
import ../gallery
import ../palettes { Palette }
import ../pours { Pattern, Pour }
import ../routines { Label, Routine }
import ../scout
import ../stirs { Stir }
import ../world { Pace }

pub var routine: Routine = gallery.pieces[0].routine
pub var pour: Pour = gallery.pieces[0].pour
pub var pace = Pace.steady
pub var loops = true
pub var shows_turntables = true

// The turntable that the pointer is on.
pub var pointed: Label? = none

// The gallery's piece that's on the tray, unless the person has changed it.
pub live piece = gallery.pieces.find_where(candidate => candidate.routine == @routine)

// Until the person chooses something, each ebb leads on to the gallery's next piece.
var is_touring = true

pub fn open_piece(index: Size) {
  @routine = gallery.pieces[index].routine
  settle()
  pour_fresh(gallery.pieces[index].pour.pattern, gallery.pieces[index].pour.palette)
}

pub fn start_with(take chosen: Routine) {
  @routine = chosen
  settle()
  pour_fresh(@pour.pattern, @pour.palette)
}

pub fn continue_tour() {
  if not @is_touring { return }
  open_piece(((@piece else 0) + 1) % gallery.pieces.size)
  @history.clear()
  @is_touring = true
}

pub fn end_tour() { @is_touring = false }

// No two pours in a row have the same seed, which is how the world knows to start again.
pub fn pour_fresh(pattern: Pattern, palette: Palette) {
  @pour = Pour { pattern, palette, seed: @pour.seed +% 1 }
  @is_touring = false
}

pub fn set_pace(chosen: Pace) { @pace = chosen }

pub fn set_loops(chosen: Bool) { @loops = chosen }

pub fn set_shows_turntables(chosen: Bool) { @shows_turntables = chosen }

pub fn point_to(label: Label?) { @pointed = label }

// ## Changing the routine

var history = History<Routine>.new()

// The routine as it was before the drag that's under way.
var settled: Routine = gallery.pieces[0].routine

pub live is_full = @routine.size >= routines.most_turntables

pub live is_too_gentle = scout.is_too_gentle(routines.stirs_of(@routine))
pub live can_undo = @history.can_undo()
pub live can_redo = @history.can_redo()

// Changes a turntable for now. All the changes up to the next `settle` are one step to undo.
pub fn adjust(label: Label, stir: Stir) {
  if edit @routine.first_where(turntable => turntable.label == label) is some(found) {
    found.stir = stir
  }
}

pub fn settle() {
  if @routine != @settled { @history.record(replace(edit @settled, @routine)) }
  @is_touring = false
}

pub fn add(stir: Stir) {
  @routine = routines.with_stir(@routine, stir) else return
  settle()
}

pub fn remove(label: Label) {
  @routine.retain(turntable => turntable.label != label)
  @pointed = none
  settle()
}

pub fn reorder(move: sortable.Move<Label>) {
  move.apply(edit @routine, turntable => turntable.label)
  settle()
}

pub fn undo() {
  settle()
  @history.undo(edit @routine)
  @settled = @routine
}

pub fn redo() {
  settle()
  @history.redo(edit @routine)
  @settled = @routine
}
