# Islands in the Stirring

Turntables under a tray of thick paint twist one after another, again and again. Most of the paint
is drawn out into finer and finer threads, but some of it travels around whole. Those islands are
outlined and named. It's written in Stet, and needs a browser that has WebGPU.

    stet run     # serves it at http://127.0.0.1:8080
    stet test    # runs the tests, which takes a few minutes
    stet prove   # proves the claims

- **Watch.** Left alone, it stirs for a minute or so, unstirs back to the paint as it was poured, and
  goes on to the next of seven routines. Once you've changed the routine or the paint, or touched
  the tray, it stays with yours.
- **Compose** a routine of up to eight turntables. Draw them on the tray, drag them, and set their
  sizes, twists and order, or have one invented. Adding or removing a turntable carries on with the
  paint as it is. Any other change starts again from the pour, one repeat in. A press on a hub, a
  knob or a slider's thumb moves nothing until the pointer is more than 5 pixels from where it went
  down. A swipe up or down from a slider only scrolls. So a finger's drag shows once it has gone more
  than 15 pixels sideways, and a shorter one counts when it's lifted.
- **Remove a turntable,** and the tray goes on as it was, with your ink and the islands. A stir that's
  under way finishes, and counts as made. The repeat goes on with the turntables that haven't had their
  turn, or ends there if it has had a stir and none is left. Islands are next looked for three repeats
  on, as after adding one. Red islands stay red, but needn't wait five repeats for another Break. With
  no turntables left, the paint stays until you add one or unstir it, and the tray stops any unstirring
  that it began by itself.
- **Touch an island,** or find it in the list. *Break* adds one more stir that's aimed at it. *Keep*
  gilds it, sets a cast of it beside the tray, and has later breaks try to spare it. If one can't,
  it holds still and asks first. There are eight stands. Once they're taken, Keep holds still, names
  and rings the oldest ornament, and asks whether to replace it. Escape, a click elsewhere, stirring,
  pouring or a change to the routine withdraws either question.
- **Drip ink** by touching the other paint. Unstir, and your drop is drawn into threads while
  everything else comes back together.
- **Undo and Redo** bring back whole marblings, for fifty steps. A *marbling* is the routine, the pour,
  your ink, the stirs that are still in the paint, and the islands. It always comes back paused, as
  any stir that was under way will leave it. A step is a change to the routine, a Break, a choice from
  the gallery, an invention, a pour, a stroke of ink, or opening an entry. A whole drag is one step,
  and so is an arrow key that's held down. Undo after a Redo brings back what that Redo left.
- **Add to album** stores the marbling, and ends the tour. The album holds 24 entries of up to 1,000
  stirs each, newest first, and asks before it removes one. The arrow keys go through them. Closing
  the album gives up an entry that's still opening.
- **A reload** brings back the album and the ornaments. Once you've ended the tour, it also brings
  back your marbling, as it was at most five seconds earlier. Tabs share the album and the stands.
  Each has its own tray, and a reload takes the one that was stored last.

Press `?` for the keys. They work with the focus on the gallery too, where the arrow keys choose and
Space opens the list.

## Limits

- A reload empties Undo, and resets the pace and the switches. Past 1,000 stirs the page stops storing
  the tray, without saying so. A reload then brings back the last marbling that was stored, or tours if
  there was none.
- If the browser won't store something, the page says so, and what was stored before stays. An
  ornament that wasn't stored lasts for the visit. If another tab takes its stand, it moves to a free
  one, or else hides the other's in this tab alone.
- Whatever is stored and damaged, or would break a rule of the tray, is refused with a message. A
  damaged entry counts toward the 24 until it's removed. A damaged ornament leaves its stand free for
  the next Keep, and a damaged tray leaves the visit to tour.
- What older versions stored still opens. But a tab that's still running an older version may take a
  tray or an entry that this one stores for damaged. Reload that tab, and don't remove the entry.
- A marbling comes back from storage by being stirred again, which takes about three seconds for 1,000
  stirs. Undo doesn't wait for that, but holds each step's cells, so fifty take about 160 MB.
- An island's size is exact below 600 cells, and otherwise to the nearest hundred.
- Wear affects kept islands too, though not their casts. Cells move by whole steps, so each stir frays
  an edge by about half a cell. Archipelago has 11 islands after 10 repeats, 5 after 30 and 1 after
  100. Unstirring brings the paint back, but an outline doesn't grow again.
- A removed turntable's stirs stay in the paint. Unstirring takes them back like any others, with no
  letter lit, even when the tray began it by itself, and stirring on doesn't make them again. As you
  unstir a repeat, it stays counted while it has a stir in it and no turntable is left to twist.
- Removing a turntable can wear a kept island away, with no warning. So can a Break that spared it,
  once the paint has been unstirred to the pour and is stirred again, by you or by the tray.
- Keep gilds an island that's being broken, and enables its Break, but the Break's turntable goes on.
- Unstirring to the pour while an island is red gives the white ones other names when they're found
  again.
- Your ink outlasts a change that starts again from the pour, in another place and shape. A new pour
  clears it.
- "Put it anywhere" may put a hub exactly on another, so that only one can be seen or pressed.
- Any click on the tray or the bench around it ends the tour, and no control starts it again.
- Not all paint that stays together is outlined. Only islands that look likely to last for 40 stirs
  are, up to twelve.
- Dripping ink needs a pointer. A swipe that starts on the tray, or on the grip at the left of a
  turntable's row, is a drag and doesn't scroll.
- While the gallery's list is open, the keys are the browser's. In Chromium, even Escape then chooses
  the routine that you've moved to by the keys. Undo takes that back.
- In an upright window, Shift+Tab can move the focus to a control that's hidden behind the tray.
- Pressing T with the mouse on a hub leaves that turntable's ring on the tray, and in a saved picture.
- Without WebGPU, a hub may cover part of the message that says so.
- Break pauses the picture while it rehearses, for about a tenth of a second for each kept island, and
  longer for one that doesn't last. With many of them, that comes to a few seconds.

## The rules

The tray is cut from a grid of 896 by 896 cells. Each rule in bold is proved, for any turntables and
any number of stirs, and what follows it says where the proof stops. Two gaps are common to them all.
A proof says nothing of a call that panics. And it's only tested that each button, switch and key makes
the right call, and that the page shows the result. The known bugs are among the limits above.

An island's *heart* is the one cell that the others are measured from. A Break is *rehearsed* by
following an island's cells through the repeats to come, without stirring the tray.

### Stirs

- **A stir shifts whole rings of cells by whole steps** (`shifts_whole_rings` in rings.stet). That
  the rings are round and in order, so that a stir looks like a twist, is only tested.
- **Every stir is an exact rearrangement.** Each cell is always at just one place in the grid
  (`holds_each_cell_once` in tray.stet).
- **The opposite stir restores every cell** (`opposite_restores`). Where each cell is depends only on
  the stirs that haven't been taken back, so unstirring them all brings every cell home.
- **Dragging or resizing a turntable leaves it wholly under the tray** (placing.stet). For any other
  code that makes a `Stir`, its type checks that at run time.
- **A stir never wraps around the grid's edge,** and only moves cells that are less than two cells
  past its turntable's rim (`stays_on_its_turntable`). The proof assumes that no cell is three
  or more outside its ring's circle, and a test checks every cell for that. That nothing at all moves
  past the rim is only tested, at every size.
- **As you stir on, each turntable twists once in each repeat, in its order** (`Run.advance`). **Removing
  one gives no other a second turn, and skips none. If a repeat has had a stir and no turntable is left
  to twist, it ends and counts** (`Run.remove`). Whose turn it is after unstirring is only tested,
  against a plain model, as turntables come and go at random.

### Islands

- **Only cells that have stayed close together are inside an island's outline.** Each was within 99
  cells of the island's heart at the pour, and after every stir since, and not just at the end of
  each repeat. So no two were ever more than 198 cells apart (`outlined_cells_stayed_together` in
  runs.stet). That includes any stirs from before a turntable was added or removed.
- **No cell is inside two outlines** (`outlines_never_overlap`), **and an outline stops at the tray's
  rim.** The second proof leaves out the one cell at the island's heart.
- **There are twelve islands at most, and no two have one name.**
- **An island is only found at the end of the third repeat or a later one, with an area of 1,500
  cells or more, and not in paint that's hardly stirred** (`could_find`). The turntables that have its
  heart within three quarters of their radius have to twist by more than 30° in all. That goes by
  where the heart is when it's found, so the rest of an island may be still paint. The proof takes the
  code's own measures of that twist and of the area. Tests try the first at its limits, and compare
  the second with a count of the cells.
- **Stirring and unstirring only drop an island that you've kept or broken once it has worn below 600
  cells,** at the end of a repeat or at the pour. Until then it stays gilded or red. White islands are
  also dropped when paint that was unstirred all the way is stirred again. That the same routine then
  finds them anew, under the same names, is only tested, and only with no island red.
- **Adding or removing turntables leaves the paint, your ink, and the islands' outlines and colors as
  they are. A removal leaves the tray stirring, unstirring or paused as it was, lets the stir under way
  go on, and withdraws any question** (`World.compose`). That's proved of the moment of the removal. A
  frame later, a tray with no turntables left stops any unstirring that it began by itself.
- **A removal sets the next look for islands three repeats on** (`Run.remove`). If you unstir before
  then, the look moves to the end of the next repeat that you stir, or of the third if that's later.

The proofs about outlines are about a region of cells, `Shore.may_show`, and not about the line on the
screen. That the line stays within that region at rest is only tested, by running the shader's formula
on the CPU: on generated shapes, and after each stir of Breaks, added turntables, unstirs and random
play with removals. During a stir the old line blends into the new, so cells that are just straying are
inside until it ends.

That islands are found at all is only tested, since these rules would hold if nothing were outlined.
A scout guesses where hearts are, and may miss some. The tests have it find islands in all seven
routines, and in some invented ones.

### Keeping and breaking

- **Keep casts a true copy of an island,** with its outline and the paint of every cell inside that
  (`World.keep`). If a stir is under way, it's the island as that stir will leave it.
- **No ornament has fewer than 600 cells,** even one from storage (a claim on `Cast`). That goes by the
  outline's area, which may be a few cells off a count of them.
- **An ornament stays as it was cast, and on its stand, until Keep has asked about that stand and had a
  yes for it, or storage has another there** (the claims on `World`, and `World.replace_ornament`).
  Asking casts and gilds nothing. **It only asks once every stand is taken, and about the oldest**
  (`Shelf.next_to_go`). These proofs cover one visit. That a reload brings the ornaments back is only
  tested.
- **Break does nothing to an island of under 600 cells, or with eight turntables, or to a red island
  during its wait of five repeats. Otherwise it goes ahead or gives a notice** (`World.doom`). That
  each Break starts a wait, and counting those repeats, is only tested. Each repeat that ends counts,
  including the one under way and one that's stirred again, and unstirring takes none off.
- **Removing any turntable ends every red island's wait, and adding one ends none** (`Run.remove` and
  `World.compose`). That only a new Break starts it again is only tested, against a plain model.
- **Break asks first if, and only if, its stir would shorten another kept island's life** in a
  rehearsal of ten repeats (`World.doom`), **and it names just those islands** (`plan` in
  breaker.stet). An island's life ends when it's under 600 cells at the end of a repeat, so a stir may
  shrink a kept island a great deal without asking. A turntable that you add or remove yourself isn't
  rehearsed.
- **Break only chooses a stir that ended its island's life within five rehearsed repeats,** whether or
  not it asked first (`World.doom` and `World.insist`). An island that would have worn away by then
  counts too. A piece of a broken island may later be found as a new one.
- **A Break is rehearsed with the routine that it joins,** even one that changed in the same frame
  (`add_stir` in page/session.stet).

These proofs are about the rehearsal, which is run on every Break. That it finds a stir at all, and
foretells what the tray will do, is only tested, in all seven routines. It's also only tested that the
chosen stir is the one that's added, and that Break ever goes ahead without asking.

Break ranks 60 stirs and rehearses up to eight, so it may ask when a stir that it didn't rehearse
would have done. If it finds none, it adds nothing, leaves the island as it was, and holds still to say
so. No real case of that is known, so it's tested on a made-up tray. Break often takes along islands
that aren't kept.

### Getting a marbling back

- **A marbling that comes back has the same paint in every cell, the same islands, outlines and waits,
  and all else that stirring and unstirring go by,** whatever was on the tray meanwhile. That's proved
  of the calls that Undo makes (`comes_back_from_memory` in world.stet), and of writing a marbling as
  bytes and rebuilding it with the same rings (`comes_back_from_storage`). **It's paused, with no
  question open** (`World.bring_back`). That a sound marbling is never refused is only tested. So is that
  the page takes and stores the right marbling at the right moment, which covers what a step is, the
  five seconds and the album's limits.
- **Whatever is in storage, only cells that stayed close together are outlined, no cell is in two
  outlines, and the stirs alone say where each cell is.** `Run.rebuilt` follows each stored island's
  cells back to the pour each time, and refuses a marbling that breaks these rules. That one which it
  lets in unstirs all the way without a panic is only tested. So is the checksum that finds other
  damage. A record that was forged with a good checksum can still have paint or islands that nobody
  made, if they keep those rules.
- **Another tab can't cost you an ornament that only this tab has.** Its ornament replaces just the one
  that was stored on that stand (`Shelf.follow_storage`). **A question about the replaced one is
  withdrawn** (`World.follow_storage`).
- **Keep only overwrites a stand that it has just read as empty, as damaged, or as holding the ornament
  that this tab had there** (`store` in page/stored_stands.stet).
- **An entry's removal only begins with a yes that names the one last asked about** (`agree_to_remove`
  in page/stored_album.stet). **Nothing else writes to storage** but Keep, Add to album, the tray's own
  save and the locks (app.stet). That the question shows that entry, that just its file is deleted, and
  that adding an entry or saving the tray overwrites no entry or ornament, is only tested.

Tabs take turns at the stands and the album by the browser's locks, which no proof covers. A page test
can only have two tabs act one after the other, so acting in the same instant was tried by hand in
Chromium. In a browser with no locks, two Keeps in the same instant could take one stand.

### Left alone

- **The tray's own unstirring is never under way while "Unstir when left alone" is off**
  (`World.step`). That no other unstirring starts unless you ask for it is only tested.
- **Touching the paint, keeping or breaking starts the wait again** (`obey` in page/session.stet). That
  the tray then waits, and for how long, is only tested, and so is that a removal starts the wait again.
  Once the tray says "Unstirring", neither ink nor Keep stops it.

### The picture

Everything that's seen is only tested. A twist is shown as a smooth turn between two exact
arrangements. Tests look in the picture for paint, ink, outlines, turntables and the colors of two
ornaments, and follow every cell of eight ornaments to the texel that's drawn for it. Keep's and
Break's questions go beside the tray, or below it on a phone, so that they cover no island or
ornament. That's tested in ten sizes of window, from 320 pixels wide.

### The controls

These are only tested. Fingers are Chromium's emulation, and no real phone has been tried.

- A scroll from a slider or a button, or a slip on a thumb, changes nothing and makes no step.
- With the focus on any kind of control outside a dialog, each key in the help does what that says, and
  other letters do nothing.
- For half a second after a click on an island's card, "Put it anywhere" or the help's Close, another
  click on that spot does nothing. That this outlasts a slow Break was only tried by hand. The second
  half of a double click on Keep or Break in the list isn't taken as a yes, though that isn't tested.
- The help, the album and its question open with their titles in sight, in six sizes of window.

## The code

It's all in site/src, with each file's tests beside it.

| Files | What they do |
|-|-|
| grid, stirs, rings, ring_layout, tray | Move the cells |
| clusters, shores, islands, runs | Decide what's an island, as a routine repeats |
| forecasts, scout, inventions | Make guesses, which are checked before any rule rests on them |
| breaker | Guess at a stir that breaks an island, and rehearse it |
| world, routines, placing, gallery, pours, palettes, drips, shelf | Add time, paint and what a person can do |
| marblings, entries, sealing | Take a marbling off the tray, and turn it into bytes and back |
| twists, framing, picture/ | Draw it |
| page/stored_*, page/vault | Keep the tray, the stands and the album in the browser |
| app, the rest of page/ | Lay out the controls, and pass on the pointer and keys |

The page uses Stet's look, icons, sortable list, undo, dialog, toasts, floating panel, list keys,
tooltips and shortcuts. It leaves out extra/data_table, since the islands and the album are short lists
with nothing to sort or filter, and extra/panes, since the side panels have no use for another width.
It leaves out extra/zoomable and extra/gestures because the tray is always shown whole, and a drag on it
paints or moves a turntable. It stores files of its own in place of `storage.records`, which shows a
change before it's stored and lets the later of two tabs win. It draws its own question in place of
`dialog.confirm`, which can't show a picture. Its sliders are the browser's, as widgets/range_slider has
two thumbs, but page/slider follows the pointer for them, since they'd jump to a finger that's scrolling.
