// The ways to begin: with a routine from the gallery, an invented one, or none.
import icons { Icon }
import ../gallery
import ./hand
import ./session
import ./studio

fn start_empty() {
  studio.start_with([])
  if not hand.is_placing { hand.toggle_placing() }
}

// A closed list would choose the piece whose name begins with what's typed. Space opens it.
fn ignore_typing(event: KeyEvent) {
  is_character = event.key.char_count() == 1 and event.key != " "
  if is_character and not (event.ctrl or event.meta or event.alt) { event.prevent_default() }
}

pub view GalleryPicker() {
  <div class="picker">
    <select
      aria-label="Gallery"
      value={studio.piece}
      on.keydown={ignore_typing(event)}
      on.change={if value is some(index) { studio.open_piece(index) }}
    >
      if studio.piece is none { <option value="">{gallery.own_name}</option> }
      for index, piece in gallery.pieces key index {
        <option value={index}>{piece.name}</option>
      }
    </select>
    <button
      class="icon"
      aria-label="Invent a routine"
      data-tip="Invent a routine"
      on.click={session.send(:invent)}
    >
      <Icon name={icons.dices}/>
    </button>
    <button
      class="icon"
      aria-label="Start with no turntables"
      data-tip="Start with no turntables"
      on.click={start_empty()}
    >
      <Icon name={icons.eraser}/>
    </button>
  </div>
}
