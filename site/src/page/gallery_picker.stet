// The ways to begin: with a routine from the gallery, an invented one, or none.
import icons { Icon }
import ../gallery
import ./hand
import ./session
import ./studio

fn start_empty() {
  studio.start_with([])
  if not hand.is_placing { hand.toggle_placing() }
}

pub view GalleryPicker() {
  <div class="picker">
    <select
      aria-label="Gallery"
      value={studio.piece}
      on.change={if value is some(index) { studio.open_piece(index) }}
    >
      if studio.piece is none { <option value="">{gallery.own_name}</option> }
      for index, piece in gallery.pieces key index {
        <option value={index}>{piece.name}</option>
      }
    </select>
    <button
      class="icon"
      aria-label="Invent a routine"
      data-tip="Invent a routine"
      on.click={session.send(:invent)}
    >
      <Icon name={icons.dices}/>
    </button>
    <button
      class="icon"
      aria-label="Start with no turntables"
      data-tip="Start with no turntables"
      on.click={start_empty()}
    >
      <Icon name={icons.eraser}/>
    </button>
  </div>
}
