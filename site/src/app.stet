// The page: the tray in the middle, with its controls on either side.
import browser
import icons { Icon }
import widgets/toasts
import widgets/tooltips
import ./page/album { Album, AlbumButtons }
import ./page/commands
import ./page/display
import ./page/gallery_picker { GalleryPicker }
import ./page/island_list { IslandList }
import ./page/paint_box { PaintBox }
import ./page/routine_list { RoutineList }
import ./page/stage { Stage }
import ./page/stored_album
import ./page/stored_stands
import ./page/stored_tray
import ./page/transport { Transport }
import ./page/vault

// Nothing is stored or removed except by these. Taking a lock counts as a use of storage.
claim never uses Storage.set except [
  stored_tray.store,
  stored_stands.store,
  stored_album.store,
  stored_album.agree_to_remove,
  vault.lock,
]

view Page() {
  <main class="dark" on.keydown={commands.hear(event)}>
    <Stage/>
    if stored_tray.is_opening { <Opening/> }
    <hgroup>
      <h1>"Islands in the Stirring"</h1>
      <p>"Repeat a few stirs, and some of the paint never blends."</p>
    </hgroup>
    <div class="panel making">
      <GalleryPicker/>
      <RoutineList/>
      <PaintBox/>
      <Footer/>
    </div>
    <div class="panel watching">
      <Transport/>
      <AlbumButtons/>
      <IslandList/>
    </div>
    <Album/>
    <commands.Help/>
    <tooltips.Tooltips/>
    <toasts.ToastList/>
  </main>
}

// This is modal, since there's nothing on the tray yet for the controls to act on.
view Opening() {
  <dialog class="opening" aria-label="Opening" closedby="none" on.cancel={}>
    <p role="status"><span class="spinner"></span>"Opening your marbling…"</p>
  </dialog>
}

view Footer() {
  <footer>
    <p class="muted advice">
      "Drag a letter on the tray to move its turntable, or a dot to resize it. Touch the paint to drip ink."
    </p>
    <div class="row fill">
      <button class="small" disabled={display.has_gpu != true} on.click={display.ask_for_picture()}>
        <Icon name={icons.download}/>"Save a picture"
      </button>
      <button class="small" on.click={commands.open_help()}>
        <Icon name={icons.circle_help}/>"How it works"
      </button>
    </div>
  </footer>
}
