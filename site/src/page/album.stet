// The album's buttons, and the dialog that lists its entries.
import browser
import icons { Icon }
import widgets/dialog
import widgets/list_keys
import ../entries { Picture, most_entries, picture_side }
import ./clicks { GuardedButton }
import ./session
import ./stored_album { Listing }

pub view AlbumButtons() {
  <div class="row fill">
    <GuardedButton class="small" once on.press={session.send(:add_to_album)}>
      <Icon name={icons.bookmark_plus}/>"Add to album"
    </GuardedButton>
    <GuardedButton
      class="small"
      aria-label="Album"
      aria-haspopup="dialog"
      once
      shielded
      on.press={stored_album.show()}
    >
      <Icon name={icons.book_image}/>"Album"
      if stored_album.size > 0 { <span class="badge">{stored_album.size}</span> }
    </GuardedButton>
  </div>
}

pub view Album() {
  if not stored_album.is_showing { return }

  <dialog.Dialog aria-label="Your album" class="album" on.close={stored_album.hide()}>
    <header>
      <h2>"Your album"</h2>
      <span class="muted">"{stored_album.size} of {most_entries}"</span>
      <GuardedButton
        class="ghost icon"
        aria-label="Close the album"
        once
        shielded
        on.press={stored_album.hide()}
      >
        <Icon name={icons.x}/>
      </GuardedButton>
    </header>
    match stored_album.listings {
      none => <p class="empty" role="status"><span class="spinner"></span>"Opening the album…"</p>
      some([]) if stored_album.is_unreadable => <p class="empty">
        "This browser wouldn't read the album."
      </p>
      some([]) => <p class="empty">
        "Nothing is here yet. When you like a marbling, press “Add to album”."
      </p>
      some(listings) => <Entries listings={listings}/>
    }
    <clicks.Shield/>
  </dialog.Dialog>
  if stored_album.to_remove is some(listing) { <RemovalQuestion listing={listing}/> }
}

view RemovalQuestion(listing: Listing) {
  <dialog.AlertDialog
    aria-label="Remove this entry?"
    class="removal stack"
    on.close={stored_album.leave_it()}
  >
    <h2>"Remove this entry?"</h2>
    <div class="face"><Face listing={listing}/></div>
    <p class="muted">"Undo can't bring it back."</p>
    <div class="row fill">
      <GuardedButton autofocus once shielded on.press={stored_album.leave_it()}>
        "Leave it"
      </GuardedButton>
      <GuardedButton
        class="danger"
        once
        shielded
        on.press={stored_album.agree_to_remove(listing.name)}
      >
        "Remove it"
      </GuardedButton>
    </div>
    <clicks.Shield/>
  </dialog.AlertDialog>
}

view Entries(listings: [Listing]) {
  <ul class="entries" tabindex="-1">
    for position, listing in listings {
      is_opening = stored_album.opening == listing.name
      <li on.keydown={move_focus(event, position, listings.size)}>
        <GuardedButton
          id="entry-{position}"
          class="plain face"
          autofocus={position == 0}
          once
          shielded
          on.press={stored_album.open(listing.name)}
        >
          <Face listing={listing}/>
        </GuardedButton>
        <GuardedButton
          class="ghost small icon remove"
          aria-label="Remove entry {position + 1}"
          once
          shielded
          on.press={stored_album.ask_to_remove(listing.name)}
        >
          <Icon name={icons.trash_2}/>
        </GuardedButton>
        if is_opening {
          <p class="hint" role="status"><span class="spinner"></span>"Opening…"</p>
        }
      </li>
    }
  </ul>
}

// Left and Right go along the rows, and Up and Down go along the columns, however many there are.
fn move_focus(event: KeyEvent, from: Size, count: Size) {
  along_column = list_keys.move_for(event.key, :column)
  to = if list_keys.move_for(event.key, :row) is some(move) {
    list_keys.item_after(move, from, count, :stop, _ => true)
  } else if along_column is some(move) {
    list_keys.item_after(move, from, count, :stop, other => left_of(other) == left_of(from))
  } else {
    return
  }

  event.prevent_default()
  if to is some(position) { Window.focus("entry-{position}") }
}

fn left_of(position: Size) -> F64? {
  document.get_element_by_id("entry-{position}")?.get_bounding_client_rect().left
}

view Face(listing: Listing) {
  match listing.contents {
    :sound(card) => {
      <canvas
        class="plate"
        width={picture_side}
        height={picture_side}
        aria-hidden="true"
        on.mount={paint(element, card.picture)}
      ></canvas>
      <strong>{card.name}</strong>
      <small class="muted">{card.counts()}</small>
    }
    :damaged | :unreadable => {
      <span class="plate"><Icon name={icons.image_off}/></span>
      <strong>
        if listing.contents is :damaged { "Damaged entry" } else { "Unreadable entry" }
      </strong>
      <small class="muted">"It can't be opened."</small>
    }
  }
}

fn paint(canvas: HTMLCanvasElement, picture: Picture) {
  pen = canvas.get_context("2d") else return
  pen.put_image_data(ImageData(Uint8ClampedArray(picture), picture_side), 0, 0)
}
