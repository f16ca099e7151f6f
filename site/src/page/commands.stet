// The keyboard shortcuts, and the help that lists them.
import widgets/dialog
import widgets/shortcuts { Command }
import ./clicks { GuardedButton }
import ./hand
import ./paint_box
import ./session
import ./studio
import ./transport

type Deed = pause | unstir | pour | add | invent | hide | undo | redo | cancel | help

const commands: List<Command<Deed>> = [
  Command { id: :pause, label: "Stir or pause", keys: "s" },
  Command { id: :unstir, label: "Unstir", keys: "u" },
  Command { id: :pour, label: "Pour afresh", keys: "p" },
  Command { id: :add, label: "Add a turntable", keys: "a" },
  Command { id: :invent, label: "Invent a routine", keys: "i" },
  Command { id: :hide, label: "Show or hide the turntables", keys: "t" },
  Command { id: :undo, label: "Undo", keys: "mod+z" },
  Command { id: :redo, label: "Redo", keys: "mod+shift+z" },
  Command { id: :cancel, label: "Cancel", keys: "escape" },
  Command { id: :help, label: "Help", keys: "?" },
]

var listener = shortcuts.Listener()
var shows_help = false

pub fn hear(event: KeyEvent) {
  // The gallery's list counts as a text field, but nothing on this page takes typing.
  deed = @listener.press(KeyEvent { ..event, in_text_field: false }, commands) else return

  // A key can repeat faster than marblings come back, and mustn't run on once it's let go.
  if event.repeat and (deed is not :undo | :redo or session.is_behind()) { return }

  match deed {
    :pause => transport.toggle_pause()
    :unstir => transport.toggle_unstirring()
    :pour => paint_box.pour_again()
    :add => hand.toggle_placing()
    :invent => session.send(:invent)
    :hide => studio.set_shows_turntables(not studio.shows_turntables)
    :undo => session.send(:undo)
    :redo => session.send(:redo)
    :cancel => cancel()
    :help => open_help()
  }
}

fn cancel() {
  hand.stop_placing()
  session.send(:release_island)
}

pub fn open_help() { @shows_help = true }

pub view Help() {
  if not @shows_help { return }

  <dialog.Dialog aria-label="How it works" class="help stack" on.close={@shows_help = false}>
    // Otherwise Close would take the focus, and scroll the rest out of sight.
    <h2 tabindex="-1" autofocus>"How it works"</h2>
    <p>
      "Turntables under the tray twist one after another, again and again. Each twist shifts rings of "
      "cells along by whole steps, so nothing is ever smeared, and the opposite twists bring every "
      "cell home."
    </p>
    <p>
      "Most paint is drawn out into threads. An island is paint whose cells have stayed close "
      "together the whole time. Touch one to keep it as an ornament, or to break it up."
    </p>
    <p>
      "Adding or removing a turntable carries on with the paint as it is, so you can take a Break's "
      "turntable away once it has done its work. Any other change to the routine starts again from "
      "the pour, and so does “Start with no turntables”."
    </p>
    <p>
      "Undo and Redo bring back whole marblings, paused: the routine, the paint, your ink, every stir "
      "and the islands. They go back fifty steps. A step is a change to the routine, a Break, a pour, "
      "a stroke of ink, or opening an entry. Your ornaments stay as they are."
    </p>
    <p>
      "“Add to album” stores the marbling in this browser, for you to open again. The album holds 24 "
      "entries of up to 1,000 stirs each, and the arrow keys go through them."
    </p>
    <p>
      "A reload brings back your album and your ornaments, which all your tabs share. Once you've "
      "changed or touched the tray, or added to the album, it brings back your marbling too."
    </p>
    <shortcuts.Sheet commands={commands}/>
    <GuardedButton class="primary" once shielded on.press={@shows_help = false}>
      "Close"
    </GuardedButton>
  </dialog.Dialog>
}
