// Keeps the marbling that's on the tray, for a reload to bring back.
import worker
import widgets/toasts
import ../marblings { Marbling, MarblingRecord }
import ../rings { Rings }
import ../sealing
import ../world { Version, World }
import ./studio
import ./vault

const key = "tray"

// A reload may go back five seconds, and this leaves time for a slow frame and a slow disk.
const interval = 2s

// Whether the stored marbling is being stirred again, as the visit begins.
pub var is_opening = false

var stored: Version? = none
var has_failed = false

// Puts the stored marbling on the tray, and returns true, unless there's none that can be opened.
pub fn open_on(edit world: World) -> Bool {
  reading = await vault.read<MarblingRecord>(key)
  if reading is :missing { return false }
  if reading is :found(record) {
    @is_opening = true
    marbling = await rebuild(world.run.tray.rings, record)
    @is_opening = false
    if marbling is some(opened) {
      world.bring_back(opened)
      @stored = world.version()
      return true
    }
  }

  toasts.show(
    if reading is :unreadable {
      "This browser wouldn't read what's stored, so the tray starts afresh."
    } else {
      "The marbling that you left is damaged, so the tray starts afresh."
    },
    kind: :error,
    duration: 0s,
  )
  false
}

// A long history takes seconds to stir again, so that's done on another core if there's one to be
// had.
pub fn rebuild(rings: Rings, record: MarblingRecord) -> Marbling? {
  await worker.run(() => Marbling.rebuilt(rings, record)) else Marbling.rebuilt(rings, record)
}

// A tray that hasn't changed isn't stored again, or an idle tab would undo the work of a busy one.
// A hidden tab gets no more frames, so it doesn't wait its turn.
pub fn keep_up_with(world: World) {
  if studio.is_touring or world.run.tray.history.size > marblings.most_stirs { return }
  if (store.running or rest.running) and Window.is_visible() { return }
  if @stored == world.version() { return }

  @stored = world.version()
  store(world.record())
  rest()
}

action rest() {
  restart if running

  await sleep(interval)
}

action store(record: MarblingRecord) {
  queue if running

  // Sealing a lot of ink would hold up a frame. But a hidden tab has none, and may soon be stopped.
  from_worker = if Window.is_visible() {
    await worker.run(() => sealing.seal(record))
  } else {
    none
  }

  is_stored = await vault.write_sealed(key, from_worker else sealing.seal(record))
  if not is_stored and not @has_failed {
    toasts.show(
      "This browser wouldn't store the tray, so a reload won't bring back your latest changes.",
      kind: :warning,
      duration: 10s,
    )
  }

  @has_failed = not is_stored
  if not is_stored { @stored = none }
}
