# Reviews

## 2027-01-09, at 2a3c70c

Four bugs were found, all in the page's controls or in the islands' names. None breaks a rule of
SPEC.md, or loses anything that's stored.

**What was tried.** In Chromium, by mouse, finger and keyboard: double clicks, held keys, keys in
dialogs, a drag let go off the tray, removing every turntable and then Break, two tabs keeping at the
same instant, 1,000 stirs and more, reloads, full and damaged storage, and an older version on this
one's data. Outside the browser: Break on all 57 islands of the seven routines at repeat 4, and 24
random sessions of removing, adding, breaking, keeping, dripping, unstirring and storing. In those,
every Break did what its rehearsal said, every marbling came back the same, every outlined cell had
stayed within 99 of its heart, and unstirring brought every cell home. No real GPU was used.

### Bugs, worst first

1. **After a choice from the gallery, the keys T, A and P throw away the marbling, and the other letter
   keys do nothing.**
   - *Input:* Choose Moon and tide from the gallery, watch it for a few repeats without clicking
     anything else, and press T.
   - *Right:* The turntables are hidden, and the paint goes on. The help lists T for that, with no
     exception.
   - *Seen:* The tray is poured afresh with another routine, Two spoons, at 0 repeats. In the same way A
     ("Add a turntable") loads Archipelago, and P ("Pour afresh") loads Pentagram. S doesn't pause, and
     U, I and ? do nothing. It lasts until something else is clicked. Undo brings the marbling back.

2. **A double click on Keep or Break in an island's card drips ink on the paint.**
   - *Input:* Pause Archipelago at repeat 4, in a window of 1276 by 660. Touch Holm on the tray, and
     double-click Keep on its card, with about 150 ms between the clicks.
   - *Right:* Holm is kept, and nothing else changes. Nobody asked for ink, Keep isn't a step, and the
     answers on the same card already ignore a second click.
   - *Seen:* Holm is kept, and there's a red blot on the paint where the button was. That's a step, so it
     also empties Redo, and whatever was there is lost. With Break, the first Undo takes back only the
     blot, and leaves the Break. A double tap on Keep at 390 by 844 makes the extra step too.

3. **Unstirring to the pour with a red island renames all the white ones.**
   - *Input:* Pause Archipelago at repeat 4. Break Holm, and remove D before it twists. Unstir all the
     way, and stir to repeat 4.
   - *Right:* It's the same routine on the same pour, so the same islands are found "under the same
     names", as README.md says. Skerry has 14,600 cells, and Reef has 8,300.
   - *Seen:* The eleven islands have the same sizes, but only Holm has its name. Skerry is now Key, Eyot
     is Bank, and so on, and "Skerry" is the island of 8,300 cells that was Reef.

4. **The help opens scrolled to its end.**
   - *Input:* Press "How it works" in a window of 1276 by 660, or on a phone of 390 by 844.
   - *Right:* It opens at its title, and at what a turntable and an island are.
   - *Seen:* It opens in the middle of a sentence about Undo, with the title and the first three
     paragraphs out of sight. Even at 1920 by 950, the top 150 pixels are scrolled away.

### For the owner to decide

These look deliberate, and README.md gives most of them as limits. Each was tried.

- **Should the tray unstir a removed turntable's work by itself?** Remove D from the sample, press Stir,
  and watch. At repeat 20, which is 16 seconds at Brisk, it unstirs to the pour. It then makes plain
  Archipelago, with Holm whole again, since D's stirs aren't made twice.
- **Should a touch stop an unstirring that the tray began?** It stands still for three seconds first,
  but ink that's dripped then doesn't stop it. Only a touch before that does.
- **Should the page say when it stops storing the tray?** Past 1,000 stirs it stops without a word. A
  removal and a stroke of ink after repeat 338 of Archipelago were gone on a reload, which gave repeat
  332. With "Unstir when left alone" off, 1,000 stirs take about six minutes at Brisk.
- **Should a red island be freed when its Break's turntable goes?** Break Holm, and remove D before it
  twists. Nothing is breaking Holm, but its Break is disabled with "It's already being broken." With no
  turntables left, that never ends by waiting.
- **Should a removal warn about kept islands, as Break does?** In Archipelago at repeat 4, keep the
  island of 7,000 cells and remove A. It has 1,800 five repeats later.
- **Is an island broken if a piece of it is outlined again?** Break Holm in Four winds at repeat 4. At
  repeat 7 there's a new island, Atoll, of 1,783 cells that were all Holm's. Two of the 57 Breaks left
  over 500 of their cells in a new island.
- **Is it safe to go back to the version before removals carried on?** It calls this one's tray damaged,
  and lists a sound entry as "Damaged entry", which invites removing it for good.

## 2027-01-09, a second look, at 081bd85

Four more bugs were found, all in the page's controls or layout. Only the first loses work, and none
breaks a rule of SPEC.md. The code hasn't changed since the review above, so its four still stand.

**What was tried.** In Chromium: scrolling and dragging by finger over the sliders, two fingers, keys
in the middle of a drag, reordering by keyboard, tabbing through upright windows, six more sizes of
window, a held Enter, double clicks on Remove and in the help, Save a picture, losing the GPU, having
none, going Back to the page, a frozen tab, closing a tab just after a change, and a removal and a
reload after 320 repeats of gentle twists. Outside the browser: Break's search on all 135 islands of 40
random routines, which always found a stir, and 28 Breaks that spared a kept island, each followed by
unstirring to the pour and stirring again. No real GPU or phone was used, so fingers were Chromium's
emulation.

### Bugs, worst first

1. **On a phone, scrolling the page throws away the marbling if the finger lands on a slider.**
   - *Input:* On a touch screen of 390 by 844, pause Archipelago at repeat 4, and scroll down to the
     routine. Put a finger on the track of B's Twist, four fifths of the way along, and swipe straight up
     to scroll on to Paint.
   - *Right:* The page scrolls, and nothing else changes. An earlier ticket asked that "a slip shouldn't
     cost me my work", and the tray doesn't scroll, so every swipe has to start among the controls.
   - *Seen:* The page scrolls, and B's twist goes from 105° to 305°. It's at 1 repeat with no islands,
     where it had 4 and 11. Size does the same, and so does a swipe down. Undo brings the marbling back,
     but the spoiled one is stored within seconds, and after a reload that's all there is.

2. **In an upright window, Shift+Tab moves the focus to controls that are hidden behind the tray.**
   - *Input:* In a window of 960 by 1080, which is half a desktop screen, pause Archipelago at repeat 4.
     With the focus on "How it works", press Shift+Tab until it's on Stir.
   - *Right:* Each control comes into view as it takes the focus, so that you can see what Enter or an
     arrow key will do.
   - *Seen:* At 41 of the 62 stops the control is behind the tray, and no focus is in sight. They include
     "Remove A", "Start with no turntables" and sliders, where an arrow key starts again from the pour.
     It's 44 at 800 by 1000, and 39 at 820 by 1180.

3. **Hiding the turntables leaves one on the tray, and in a saved picture.**
   - *Input:* Pause Archipelago at repeat 4. Rest the mouse on B's hub, as after dragging it, and press
     T. Move the mouse away to the list of islands, and then press "Save a picture".
   - *Right:* No turntable is drawn, since "Show the turntables" is off and the pointer is on none.
   - *Seen:* B's ring stays across the paint, at its brightest, and it's in marbling.png too.

4. **Without WebGPU, a hub covers the message that says so.**
   - *Input:* Make a first visit in a browser with no WebGPU, at 390 by 844 or at 800 by 1000.
   - *Right:* "This page needs WebGPU." can be read whole. It's all that explains the empty stage.
   - *Seen:* A's hub is drawn over the word "needs", so a phone shows "This page (A)eds WebGPU."

### For the owner to decide

Each of these was seen, and could be meant.

- **Should a Break that spared a kept island destroy it after an unstirring?** In Trefoil at repeat 4,
  keep Motu and break Tombolo, which doesn't ask. Motu has 3,200 cells at repeat 8, and stirring on
  leaves it 2,200 at repeat 12. Unstir to the pour from repeat 8 instead, and stir. Motu has 231 cells
  at repeat 1 and is gone at repeat 2, with no warning. Without the Break, it has 3,000 at repeat 4.
  Three of the 28 kept islands were gone by repeat 4. A tray that's left alone makes the same round trip.
- **Should Keep gild an island that's being broken?** In Archipelago at repeat 4, break Holm, pause, and
  keep it. It turns gold and says "Kept", and its Break is enabled again without the five repeats' wait.
  The Break's turntable goes on, and Holm has 81 cells at repeat 6.
- **Should ink outlast "starts again from the pour"?** Make a stroke at repeat 4, and reverse B. The ink
  is still there, in another place and shape. README.md doesn't say, and the first test in
  page/routine_list.tests has a name that says reversing doesn't keep it, but doesn't look.
- **Should a slider forgive a slip, as a hub does?** Press the thumb of B's Size with the mouse, a little
  off its middle, and move one pixel down. The size goes from 43% to 48%, and the paint starts again.
- **Should "Put it anywhere" avoid a place that's taken?** In Archipelago, use it, remove A, and use it
  again. The new hub is exactly on D's, so only one of them can be seen or pressed.
- **Should there be a way back to the tour?** One click on the bare bench, outside the tray, ends it. A
  reload then gives Archipelago paused at 0 repeats, and no control starts the tour again.
