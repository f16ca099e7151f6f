// The page: the tray in the middle, with its controls on either side.
import browser
import widgets/tooltips
import ./page/gallery_picker { GalleryPicker }
import ./page/island_list { IslandList }
import ./page/paint_box { PaintBox }
import ./page/routine_list { RoutineList }
import ./page/session
import ./page/stage { Stage }
import ./page/studio
import ./page/transport { Transport }

view Page() {
  <main class="dark">
    <Stage/>
    <div class="panel making">
      <hgroup>
        <h1>"Islands in the Stirring"</h1>
        <p>"Repeat a few stirs, and some of the paint never blends."</p>
      </hgroup>
      <GalleryPicker/>
      <RoutineList/>
      <PaintBox/>
    </div>
    <div class="panel watching">
      <Transport/>
      <IslandList/>
    </div>
    <tooltips.Tooltips/>
  </main>
}
