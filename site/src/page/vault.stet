// Values that are kept in the browser from one visit to the next, each as a sealed file.
import bytes { Anywhere, Bytes }
import ../sealing

// What's unreadable may be sound, and a later try may read it.
pub type Reading<T> = found(T) | missing | damaged | unreadable

pub fn read<T: Bytes<Anywhere> + Owned>(key: Str) -> Reading<T> {
  match await Storage.get_file(key) {
    :found(file) => await read_file<T>(file)
    :missing => :missing
    :failed(_) => :unreadable
  }
}

pub fn read_file<T: Bytes<Anywhere> + Owned>(file: File) -> Reading<T> {
  sealed = await Files.read_bytes(file) else return :unreadable
  :found(sealing.unseal<T>(sealed) else return :damaged)
}

// Returns false if the browser won't store it, and then the key has what it had before.
pub fn write<T: Bytes<Anywhere>>(key: Str, value: T) -> Bool {
  await Storage.set_file(
    key,
    Files.from_bytes(key, "application/octet-stream", sealing.seal(value)),
  )
}
