// What the person has chosen. The world follows these choices, a frame later.
import ../gallery
import ../palettes { Palette }
import ../pours { Pattern, Pour }
import ../routines { Routine }
import ../world { Pace }

// The gallery's piece that's on the tray.
pub var piece: Size = 0
pub var routine: Routine = gallery.pieces[0].routine
pub var pour: Pour = gallery.pieces[0].pour
pub var pace = Pace.steady
pub var loops = true

// Until the person chooses something, each ebb leads on to the gallery's next piece.
var is_touring = true

pub fn open_piece(index: Size) {
  @piece = index
  @routine = gallery.pieces[index].routine
  pour_fresh(gallery.pieces[index].pour.pattern, gallery.pieces[index].pour.palette)
}

pub fn continue_tour() {
  if not @is_touring { return }
  open_piece((@piece + 1) % gallery.pieces.size)
  @is_touring = true
}

// No two pours in a row have the same seed, which is how the world knows to start again.
pub fn pour_fresh(pattern: Pattern, palette: Palette) {
  @pour = Pour { pattern, palette, seed: @pour.seed +% 1 }
  @is_touring = false
}

pub fn set_pace(chosen: Pace) { @pace = chosen }

pub fn set_loops(chosen: Bool) { @loops = chosen }
