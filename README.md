# Islands in the Stirring

This is a web page for people who love marbled patterns. It shows a round tray of thick paint, with
overlapping turntables beneath it. One twist of one turntable is a *stir*. The turntables stir in an
order that you choose, which is the *routine*, and each time through the routine is a *repeat*.

Repeat after repeat, most of the paint is drawn out into fine threads, but some patches travel around
whole. Those are *islands*, and the page outlines and names them. You can keep an island as an ornament,
or break it with one more stir. The paint is made of tiny cells that are moved and never smeared, so you
can always *unstir* it, back to the fresh paint that you began with. That fresh paint is the *pour*.

## Run it

You need Stet, the language that it's written in, and a browser that has WebGPU.

    stet run     # serves the page at http://127.0.0.1:8080
    stet test    # runs the tests, which takes about ten minutes
    stet prove   # proves the claims

On a first visit, try this.

1. **Watch.** A routine called Archipelago is already stirring, with turntables A, B and C. After about
   ten seconds its third repeat ends, and 11 islands are outlined in white and listed. Press **Pause**.
2. **Keep an island.** In the list, press **Keep** beside Skerry. Its outline turns gold, and a copy of
   it lands on one of the eight *stands* around the tray. That copy is your *ornament*.
3. **Break another.** Press **Break** beside Holm. It turns red, a new turntable D is aimed at it, and
   the stirring goes on. Within three repeats, Holm is torn apart and leaves the list.
4. **Press Unstir.** Every stir is taken back, until the tray pauses at 0 repeats with the paint just as
   it was poured. Your ornament is still on its stand.

Then drag a turntable, or touch the paint to drip ink. Press `?` for the help and the keys.

## What is proved and what is only tested

A proved rule holds for any turntables and any number of stirs. A tested one has been tried on examples.

| Subject | Proved | Only tested |
|-|-|-|
| Stirs | No cell is lost or doubled, and the opposite stir restores every one. | A stir looks like a twist. |
| Turns | As you stir on, each turntable twists once in a repeat, in its order. | The right one is next after unstirring. |
| Islands | An island's cells have stayed close together ever since the pour, and no cell is in two islands. | Islands are found at all, and the line on the screen follows them. |
| Keep | An ornament is a true copy, and Keep asks before it replaces one. | Ornaments outlast a reload. |
| Break | In a trial run, its stir destroys the island, and Break asks first if that would cost a kept one. | A stir is found, and the tray then does what the trial run did. |
| Undo and storage | What comes back has the same paint and the same islands. | The right thing is saved at the right moment. |
| The page | Only Keep, the album and the tray's own save write to storage. | The picture is right, and each button and key does what it says. |

The rest of this page is for reference. It has [the rules](#the-rules) in full, [the known
bugs](#known-bugs), [the limits](#limits) and [a map of the code](#the-code).

## The rules

A rule in **bold** is proved, by the claim that's named with it, and all the rest is only tested. A proof
says nothing of a call that panics, or of whether the page makes the right call and shows its result.

### Stirs

- The tray is cut from a grid of 896 by 896 cells. **A stir shifts whole rings of cells by whole steps**
  (`shifts_whole_rings`). The rings are round and in order.
- **Each cell is always at just one place** (`holds_each_cell_once`), **and the opposite stir restores
  every cell** (`opposite_restores`), so unstirring brings them all home.
- **A stir never wraps around the grid's edge, and only moves cells that are less than two cells past its
  turntable's rim** (`stays_on_its_turntable`). The proof assumes that no cell is three or more outside
  its ring's circle, which a test checks of every cell. In fact nothing moves past the rim.

### The routine

- A routine has up to eight turntables. You can draw one on the tray, move it by its lettered *hub*, resize
  it by the *knob* on its rim, and set its twist and its place in the order. You can also choose one of the
  gallery's seven routines, or have one invented.
- **Dragging or resizing a turntable leaves it wholly under the tray** (placing.stet). For any other way
  to make one, that's checked on every call.
- **As you stir on, each turntable twists once in each repeat, in its order** (`Run.advance`).
- **Adding or removing a turntable carries on with the paint, your ink and the islands as they are**
  (`World.compose`). Any other change starts again from the pour, one repeat in.
- **At a removal, a stir that's under way goes on, and the tray stays stirring, unstirring or paused**
  (`World.compose`). **No other turntable loses its turn or gets a second, and a repeat that has had a
  stir and has no turntable left to twist ends and counts** (`Run.remove`).
- A removed turntable's stirs stay in the paint. Unstirring takes them back with no letter lit, and
  stirring on doesn't make them again. As you unstir a repeat, it stays counted while it has a stir in it
  and no turntable is left to twist.
- With no turntables, the paint stays until you add one or unstir it.

### Islands

An island's *heart* is the one cell that its others are measured from. An island is white until you keep
it, which turns it gold, or break it, which turns it red.

- **Each cell inside an outline was within 99 cells of its heart at the pour, and after every stir since.**
  So no two were ever more than 198 apart (`outlined_cells_stayed_together`).
- **No cell is inside two outlines** (`outlines_never_overlap`), **and an outline stops at the tray's rim**
  (a claim on `Island`, which leaves out the heart).
- Those proofs are about a region of cells, `Shore.may_show`. At rest, the line on the screen stays within
  that region. During a stir the old line blends into the new, so cells that are just straying are inside
  until it ends.
- **There are twelve islands at most, and no two have one name** (claims on `Run`).
- Islands are looked for at the end of the third repeat, and again three repeats after you add a turntable
  **or remove one** (`Run.remove`). After any unstirring, the next look is at the end of the next repeat
  that you stir, or of the third if that's later.
- **An island is never found before the third repeat ends, with under 1,500 cells, or in paint that's
  hardly stirred** (`could_find`). The turntables that have its heart within three quarters of their radius
  have to twist by more than 30° in all, though the rest of it may be still paint. The proof takes the
  code's own measures of that twist and of the area.
- **Stirring only drops a gold or red island once it has worn below 600 cells, at the end of a repeat or at
  the pour, and never changes its color** (`Run.advance`). **Unstirring drops none** (`Run.retreat`). White
  islands are also dropped when the pour is stirred again, and the same routine then finds them anew, under
  the same names.
- The list gives an island's size exactly below 600 cells, and otherwise to the nearest hundred.

### Keep and Break

Both are in the list, and on the card that opens when you touch an island. The tray holds still while a
card is open, or while either asks a question. Escape, a click elsewhere, stirring, pouring or a change to
the routine withdraws the question.

- **Keep makes a true copy of an island's outline and the paint inside it** (`World.keep`). If a stir is
  under way, that's the island as the stir will leave it. Later Breaks try to spare it.
- **No ornament has fewer than 600 cells, even one from storage** (a claim on `Cast`). That goes by the
  outline's area, which may be a few cells off a count of them.
- **An ornament stays unchanged on its stand until you agree to replace it, or storage has another there**
  (claims on `World`). **Keep only asks once every stand is taken, asks about the oldest ornament, and
  copies nothing until it has a yes** (`World.keep` and `Shelf.next_to_go`). These proofs cover one visit.
- **Break does nothing to an island of under 600 cells, with eight turntables, or to a red island that's
  waiting. Otherwise it goes ahead, asks, or says that it found no stir** (`World.break`).
- A Break makes its island *wait* for five repeats. Each repeat that ends counts, including the one under
  way and one that's stirred again, and unstirring takes none off. **Only a red island waits** (a claim on
  `Island`), so Keep ends the wait. **Removing any turntable ends every wait, and adding one ends none**
  (`Run.remove` and `World.compose`).
- Break *rehearses* a stir by following the islands' cells through the repeats to come, **with the routine
  that the stir will join** (`add_stir`). An island's life ends when it's under 600 cells at the end of a
  repeat. **Break only chooses a stir with which its island's life ended within five rehearsed repeats**
  (`World.break` and `World.break_anyway`), even if it would have worn away by then regardless.
- **Break asks first if, and only if, its stir shortened another kept island's life in ten rehearsed
  repeats** (`World.break`), **and it names just those islands** (`plan`).
- The tray then does what was rehearsed, which is tested in all seven routines. If Break finds no stir, it
  changes nothing. No real case of that is known, so it's tested on a made-up tray.

### Ink, Undo and storage

A *marbling* is all that's on the tray: the routine, the pour, your ink, the stirs that are in the paint,
and the islands.

- Touching the paint outside an island drips ink. Unstirring draws that out into threads.
- Undo and Redo bring back whole marblings, for fifty steps. A step is a change to the routine, a Break, a
  choice from the gallery, an invention, a pour, a stroke of ink, or opening an entry of the album. A whole
  drag is one step, and so is an arrow key that's held down. Undo after a Redo brings back what that Redo left.
- "Add to album" stores the marbling as an *entry*. The album holds 24 entries of up to 1,000 stirs each,
  newest first, and the arrow keys go through them. Closing it gives up an entry that's still opening.
- **An entry's removal only begins with a yes that names the one last asked about** (`agree_to_remove`). The
  question shows that entry, and just its file is deleted.
- A reload brings back the album and the ornaments. Once you've ended the tour (below), it also brings back
  your marbling, as it was at most five seconds earlier.
- **A marbling that comes back has the same paint in every cell, the same islands, outlines and waits, and
  all else that stirring goes by** (`comes_back_from_memory` and `comes_back_from_storage`). **It's paused,
  with no question open** (`World.bring_back`), as any stir that was under way would have left it.
- **Whatever is in storage, the rules above about where cells are and what's outlined still hold,** because
  `Run.rebuilt` checks them on every call. Whatever breaks them or fails its checksum is refused with a
  message. A sound marbling is never refused, even an older version's, and any that's let in can be unstirred.
- A damaged entry counts toward the 24 until it's removed. A damaged ornament leaves its stand free, and a
  damaged tray leaves the visit to tour.
- **Nothing writes to storage but Keep, the album, the tray's own save and their locks** (app.stet). Adding
  an entry or saving the tray overwrites no entry or ornament.
- If the browser won't store something, the page says so, and what was stored before stays. An ornament
  that wasn't stored lasts for the visit.

### Several tabs

- Tabs share the album and the stands. Each has its own tray, and a reload takes the one stored last.
- **Another tab can't cost you an ornament that only this tab has** (`Shelf.follow_storage`). If it takes
  that stand, yours moves to a free one, or else hides the other's in this tab alone. **If it replaces the
  ornament that you're being asked about, the question is withdrawn** (`World.follow_storage`).
- **Keep only overwrites a stand that it has just read as empty, as damaged, or as holding the ornament
  that this tab had there** (`store` in page/stored_stands.stet).
- Tabs take turns by the browser's locks. Two that act in the same instant were only tried by hand.

### Left alone

- Left alone, the tray stirs for a minute or so, unstirs by itself, and stirs again. At first it goes on to
  the gallery's next routine each time, which is the *tour*. The tour ends when you change the routine or
  the paint, click the tray or the bench around it, or add to the album.
- **The tray never unstirs by itself while "Unstir when left alone" is off** (`World.step`), nor with no
  turntables.
- **Touching the paint, keeping or breaking starts that minute again** (`obey`), and so does a removal. Once
  the tray says "Unstirring", neither ink nor Keep stops it.

### The picture and the controls

- A twist is shown as a smooth turn between two exact arrangements of the cells.
- In windows from 320 pixels wide, Keep's and Break's questions go beside or below the tray, so that they
  cover no island or ornament, and each dialog opens with its title in sight.
- A press on a turntable's hub or knob, or on a slider's thumb, moves nothing until the pointer is more than
  5 pixels from where it went down.
- A swipe up or down from a slider or a button only scrolls. So a finger's drag on a slider shows once it
  has gone more than 15 pixels sideways, and a shorter one counts when it's lifted.
- A double click on Keep or Break doesn't answer its question. For half a second after a click on an
  island's card, "Put it anywhere" or a dialog's button, another click on that spot does nothing. That this
  outlasts a slow Break was only tried by hand.
- Wherever the focus is outside a dialog, each key in the help does what that says, and other letters do
  nothing. On the gallery, the arrow keys choose and Space opens the list.

Fingers were Chromium's emulation. No real phone, Safari or Firefox has been tried.

## Known bugs

- While the gallery's list is open, the keys are the browser's. In Chromium, even Escape then chooses the
  routine that you've moved to by the keys. Undo takes that back.
- Unstirring to the pour while an island is red gives the white ones other names when they're found again.
- In an upright window, Shift+Tab can move the focus to a control that's hidden behind the tray.
- Pressing T with the mouse on a hub leaves that turntable's ring on the tray, and in a saved picture.
- "Put it anywhere" may put a hub exactly on another, so that only one can be seen or pressed.
- Without WebGPU, a hub may cover part of the message that says so.

## Limits

These are meant.

- Not all paint that stays together is outlined. The search guesses where hearts are, and only takes islands
  that look likely to last for 40 stirs.
- Each stir frays an island's edge by about half a cell, whether or not it's kept. Archipelago has 11 islands
  after 10 repeats, 5 after 30 and 1 after 100. Unstirring doesn't make an outline grow again.
- Break ranks 60 stirs and rehearses up to eight, so it may ask when another would have done. It may shrink
  a kept island a great deal without asking, and it often takes along islands that aren't kept.
- Break pauses the picture for about a tenth of a second for each kept island, and longer for one that
  doesn't last. With many, that comes to a few seconds.
- A stored marbling is stirred again as it opens, which takes about three seconds for 1,000 stirs. Undo holds
  each step's cells instead, so fifty steps take about 160 MB.
- A reload empties Undo, and resets the pace and the switches.
- A tab that's still running an older version may call this one's tray or entry damaged. Reload that tab, and
  don't remove the entry.
- A record that's forged with a good checksum can have paint or islands that nobody made. In a browser with
  no locks, two Keeps in the same instant could take one stand.
- Dripping ink needs a pointer. A swipe that starts on the tray, or on the grip at the left of a turntable's
  row, is a drag and doesn't scroll.

These seem to be meant too, but whether they should stay is an open question for the owner.

- Past 1,000 stirs the page stops storing the tray, without saying so. A reload then brings back the last
  marbling that was stored, or tours if there was none.
- A turntable that you add or remove yourself isn't rehearsed, and can wear a kept island away with no
  warning. So can a Break that spared it, once the paint has been unstirred to the pour and is stirred again.
- When the tray unstirs by itself, it takes back a removed turntable's work for good.
- Keep turns a red island gold, but its Break's turntable goes on. A piece of a broken island may later be
  found as a new one.
- Your ink outlasts a change that starts again from the pour, in another place and shape. A new pour clears it.
- No control starts the tour again.

## The code

It's all in site/src, with each file's tests beside it.

| Files | What they do |
|-|-|
| grid, stirs, rings, ring_layout, tray | Move the cells |
| runs, turns | Repeat a routine, and know whose turn it is |
| clusters, shores, islands, surveys | Decide what's an island |
| forecasts, scout, inventions | Make guesses, which are checked before any rule rests on them |
| breaker, waits | Choose and rehearse a Break's stir, and time a red island's wait |
| world, and its parts in world/ | Add the clock, and what a person can do |
| routines, placing, gallery, pours, palettes, drips, shelf | Describe the turntables, the paint and the ornaments |
| marblings, run_records, entries, sealing | Turn a marbling into bytes and back |
| twists, framing, picture/, page/display | Draw it |
| page/session, page/studio, page/steps | Run the world, hold the person's choices, and make the steps for Undo |
| page/stored_*, page/vault | Keep the tray, the stands and the album in the browser |
| page/clicks | Guard against double clicks and slips |
| app, the rest of page/ | Lay out the controls, and pass on the pointer and keys |
| helpers/ | Hold what the tests share |

The page uses Stet's look, icons, sortable list, undo, dialog, toasts, floating panel, list keys, tooltips
and shortcuts. It leaves out these parts.

- It has no use for extra/data_table, since its lists are short, with nothing to sort or filter, or for
  extra/panes, since the side panels need no other width.
- It can't use extra/zoomable or extra/gestures, since the tray is always shown whole, and a drag on it paints
  or moves a turntable.
- It stores files of its own, since `storage.records` shows a change before it's stored, and lets the later of
  two tabs win.
- It draws its own question, since `dialog.confirm` can't show a picture.
- Its sliders are the browser's, since widgets/range_slider has two thumbs. They'd jump to a finger that's
  scrolling, so page/slider follows the pointer for them.
