// The page: the tray in the middle, with its controls on either side.
import browser
import widgets/tooltips
import ./gallery
import ./page/island_list { IslandList }
import ./page/paint_box { PaintBox }
import ./page/routine_list { RoutineList }
import ./page/session
import ./page/stage { Stage }
import ./page/studio
import ./page/transport { Transport }

view Page() {
  <main class="dark">
    <Stage/>
    <div class="panel making">
      <hgroup>
        <h1>"Islands in the Stirring"</h1>
        <p>"Repeat a few stirs, and some of the paint never blends."</p>
      </hgroup>
      <GalleryPicker/>
      <RoutineList/>
      <PaintBox/>
    </div>
    <div class="panel watching">
      <Transport/>
      <IslandList/>
    </div>
    <tooltips.Tooltips/>
  </main>
}

view GalleryPicker() {
  <select
    aria-label="Gallery"
    value={studio.piece}
    on.change={if value is some(index) { studio.open_piece(index) }}
  >
    if studio.piece is none { <option value="">"Your own routine"</option> }
    for index, piece in gallery.pieces key index {
      <option value={index}>{piece.name}</option>
    }
  </select>
}
