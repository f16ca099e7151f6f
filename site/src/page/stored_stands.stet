// Keeps the ornaments in storage, where every tab shares them. Each stand has a file.
import storage
import widgets/toasts
import ../runs
import ../shelf { Cast, Stand, stand_count }
import ../world { World }
import ./vault { Reading }

const prefix = "stands/"

// Whether storage may have an ornament that the world hasn't.
pub var has_news = true
live other_tabs = storage.watch(prefix, on.outside_change: @has_news = true)

var has_warned = false

fn read(stand: Stand) -> Reading<Cast> {
  reading = await vault.read<Cast>("{prefix}{stand}")
  if reading is :found(cast) and cast.serial > runs.largest_count { :damaged } else { reading }
}

pub fn catch_up(edit world: World) {
  @has_news = false
  for stand in 0..stand_count {
    match await read(Stand(stand)) {
      :found(cast) => world.follow_storage(Stand(stand), cast)
      :missing => {}
      :damaged => warn("A stored ornament is damaged, so it has been left off its stand.")
      :unreadable => warn("This browser wouldn't read the stored ornaments.")
    }
  }
}

fn warn(message: Str) {
  if not replace(edit @has_warned, true) { toasts.show(message, kind: :error, duration: 0s) }
}

// Comes before a Keep. The world hears of any stands that other tabs have taken, and they can take
// no more until `finish_keeping`, which is passed the result.
pub fn begin_keeping(edit world: World) -> Keeping {
  await vault.lock(prefix)
  await catch_up(edit world)
  Keeping { stand: world.shelf.next_stand(), changes: world.shelf.changes }
}

pub type Keeping { stand: Stand, changes: Int }

// Stores the ornament that the Keep has cast, if it cast one.
pub fn finish_keeping(edit world: World, keeping: Keeping) {
  if world.shelf.changes != keeping.changes { await store(edit world, keeping.stand) }
  vault.unlock(prefix)
}

fn store(edit world: World, stand: Stand) {
  // The person can only have agreed to lose an ornament that they've seen on this stand.
  claim before vault.write(key, _) {
    key == "{prefix}{stand}"
      and (last read(stand) returned :missing | :damaged
        or (last read(stand) returned :found(there) and old world.shelf.stored[stand] == there))
  }

  claim never uses Storage.set except [vault.write]

  cast = world.shelf.cast_on(stand) else panic("nothing was cast")
  may_overwrite = match await read(stand) {
    :found(there) => world.shelf.stored[stand] == there
    :missing | :damaged => true
    :unreadable => false
  }

  if may_overwrite and await vault.write("{prefix}{stand}", cast) {
    world.note_stored(stand)
  } else {
    toasts.show(
      "{cast.name} couldn't be stored, so this ornament won't outlast your visit.",
      kind: :warning,
      duration: 10s,
    )
  }
}
