// Keeps the album in storage, where every tab shares it. Each entry has a file.
import page
import storage
import widgets/toasts
import ../entries { Card, Entry, most_entries }
import ../marblings { most_stirs }
import ../world { World }
import ./session
import ./stored_tray
import ./studio
import ./vault

const prefix = "album/"

pub type Contents = sound(Card) | damaged | unreadable

pub data Listing { key name: Text, contents: Contents }

pub var is_showing = false

// The entries, newest first. They're only read while the album is showing, and are none till then.
pub var listings: List<Listing>? = none
pub var size = 0
pub var is_unreadable = false

// This counts the changes to what's stored.
var changes = 0
live other_tabs = storage.watch(prefix, on.outside_change: @changes += 1)

pub fn show() { @is_showing = true }

pub fn hide() {
  open.stop()
  (@is_showing, @listings, @last_asked) = (false, none, none)
}

// Each entry's name and file, oldest first.
fn stored_files() -> List<(Text, File)>? {
  (try await Storage.files(prefix)).map(((key, file)) => (Text(key[prefix.size..]), file))
}

task list {
  restart on @changes, @is_showing

  found = await stored_files()
  files = found else []
  (@size, @is_unreadable) = (files.size, found is none)
  if not @is_showing { return }

  var read = List<Listing>()
  for (name, file) in reverse files {
    contents: Contents = match await vault.read_file<Entry>(file) {
      :found(entry) => :sound(entry.card())
      :damaged => :damaged
      :missing | :unreadable => :unreadable
    }

    read.push(Listing { name, contents })
  }

  @listings = read
}

// ## Adding

pub fn add(world: World) {
  studio.end_tour()
  stirs = world.run.tray.history.size
  if stirs <= most_stirs { return store(Entry.of(world)) }

  refuse(
    "An entry holds up to {most_stirs.with_commas()} stirs, and this marbling has {stirs.with_commas()}. Unstir a little to add it."
  )
}

action store(entry: Entry) {
  queue if running

  // Two tabs mustn't both take the last place.
  await vault.lock(prefix)
  names = (await stored_files()).map(files => files.map(((name, _)) => name))
  if names is some(all) and all.size >= most_entries {
    refuse("The album is full, with {most_entries} entries. Remove one to make room.")
  } else if names is some(all)
      and await vault.write(prefix + entries.next_name(all, page.uuid()), entry) {
    toasts.show("Added to the album.", kind: :success)
  } else {
    refuse("This browser couldn't store the marbling, so it wasn't added to the album.")
  }

  vault.unlock(prefix)
  @changes += 1
}

fn refuse(reason: Str) { toasts.show(reason, kind: :error, duration: 10s) }

// ## Opening

var last_opened = ""

// The name of the entry that's being opened. Closing the album gives that up.
pub live opening: Text? = if open.running { @last_opened } else { none }

pub action open(name: Text) {
  restart if running

  @last_opened = name
  reading = await vault.read<Entry>(prefix + name)
  if reading is :found(entry)
      and await stored_tray.rebuild(await session.rings(), entry.marbling) is some(marbling) {
    session.send(:open(marbling))
    (@is_showing, @listings) = (false, none)
  } else if reading is :found(_) | :damaged {
    refuse("That entry is damaged, so it wasn't opened.")
    edit listed = @listings else return
    edit refused = listed.first_where(listing => listing.name == name) else return
    refused.contents = :damaged
  } else {
    refuse("That entry couldn't be read, so it wasn't opened.")
    @changes += 1
  }
}

// ## Removing

var last_asked: Text? = none

// The entry that the person is being asked about. The question goes if another tab removes it.
pub live to_remove: Listing? = (try @listings).first_where(listing => listing.name == @last_asked)

pub fn ask_to_remove(name: Str) {
  open.stop()
  @last_asked = Text(name)
}

pub fn leave_it() { @last_asked = none }

// A yes names its entry, so it can't answer a later question.
pub fn agree_to_remove(name: Str) {
  claim before remove(removed) { removed == name and old @last_asked == removed }

  if @last_asked != name { return }
  @last_asked = none
  remove(name)
}

action remove(name: Text) {
  overlap if running

  if not await Storage.set_file(prefix + name, none) {
    refuse("This browser wouldn't remove the entry.")
  }

  @changes += 1
}
