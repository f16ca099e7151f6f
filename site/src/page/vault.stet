// Values that are kept in the browser from one visit to the next, each as a sealed file.
import browser
import bytes { Anywhere, Bytes }
import ../sealing

// What's unreadable may be sound, and a later try may read it.
pub type Reading<T> = found(T) | missing | damaged | unreadable

pub fn read<T: Bytes<Anywhere> + Owned>(key: Str) -> Reading<T> {
  match await Storage.get_file(key) {
    :found(file) => await read_file<T>(file)
    :missing => :missing
    :failed(_) => :unreadable
  }
}

pub fn read_file<T: Bytes<Anywhere> + Owned>(file: File) -> Reading<T> {
  sealed = await Files.read_bytes(file) else return :unreadable
  :found(sealing.unseal<T>(sealed) else return :damaged)
}

// Returns false if the browser won't store it, and then the key has what it had before.
pub fn write<T: Bytes<Anywhere>>(key: Str, value: T) -> Bool {
  await write_sealed(key, sealing.seal(value))
}

pub fn write_sealed(key: Str, sealed: [u8]) -> Bool {
  await Storage.set_file(key, Files.from_bytes(key, "application/octet-stream", sealed))
}

// ## Taking turns with other tabs

var held_locks = Set<Text>()

// Waits until no other tab holds the lock of this name, and holds it until `unlock`.
pub fn lock(name: Str) {
  hold(name)
  await until @held_locks.has(name)
}

pub fn unlock(name: Str) { _ = @held_locks.swap_remove(name) }

// In a browser that has no locks, or won't give one, the work goes ahead without.
action hold(name: Text) {
  overlap if running

  if not window.supports("LockManager") {
    @held_locks.add(name)
    return
  }

  _ = await navigator.locks.request(name, _ => {
    @held_locks.add(name)
    await until not @held_locks.has(name)
  }) catch _ {
    @held_locks.add(name)
    return
  }
}
