# Reviews

## 2027-01-09, at 2a3c70c

Four bugs were found, all in the page's controls or in the islands' names. None breaks a rule of
SPEC.md, or loses anything that's stored.

**What was tried.** In Chromium, by mouse, finger and keyboard: double clicks, held keys, keys in
dialogs, a drag let go off the tray, removing every turntable and then Break, two tabs keeping at the
same instant, 1,000 stirs and more, reloads, full and damaged storage, and an older version on this
one's data. Outside the browser: Break on all 57 islands of the seven routines at repeat 4, and 24
random sessions of removing, adding, breaking, keeping, dripping, unstirring and storing. In those,
every Break did what its rehearsal said, every marbling came back the same, every outlined cell had
stayed within 99 of its heart, and unstirring brought every cell home. No real GPU was used.

### Bugs, worst first

1. **After a choice from the gallery, the keys T, A and P throw away the marbling, and the other letter
   keys do nothing.**
   - *Input:* Choose Moon and tide from the gallery, watch it for a few repeats without clicking
     anything else, and press T.
   - *Right:* The turntables are hidden, and the paint goes on. The help lists T for that, with no
     exception.
   - *Seen:* The tray is poured afresh with another routine, Two spoons, at 0 repeats. In the same way A
     ("Add a turntable") loads Archipelago, and P ("Pour afresh") loads Pentagram. S doesn't pause, and
     U, I and ? do nothing. It lasts until something else is clicked. Undo brings the marbling back.

2. **A double click on Keep or Break in an island's card drips ink on the paint.**
   - *Input:* Pause Archipelago at repeat 4, in a window of 1276 by 660. Touch Holm on the tray, and
     double-click Keep on its card, with about 150 ms between the clicks.
   - *Right:* Holm is kept, and nothing else changes. Nobody asked for ink, Keep isn't a step, and the
     answers on the same card already ignore a second click.
   - *Seen:* Holm is kept, and there's a red blot on the paint where the button was. That's a step, so it
     also empties Redo, and whatever was there is lost. With Break, the first Undo takes back only the
     blot, and leaves the Break. A double tap on Keep at 390 by 844 makes the extra step too.

3. **Unstirring to the pour with a red island renames all the white ones.**
   - *Input:* Pause Archipelago at repeat 4. Break Holm, and remove D before it twists. Unstir all the
     way, and stir to repeat 4.
   - *Right:* It's the same routine on the same pour, so the same islands are found "under the same
     names", as README.md says. Skerry has 14,600 cells, and Reef has 8,300.
   - *Seen:* The eleven islands have the same sizes, but only Holm has its name. Skerry is now Key, Eyot
     is Bank, and so on, and "Skerry" is the island of 8,300 cells that was Reef.

4. **The help opens scrolled to its end.**
   - *Input:* Press "How it works" in a window of 1276 by 660, or on a phone of 390 by 844.
   - *Right:* It opens at its title, and at what a turntable and an island are.
   - *Seen:* It opens in the middle of a sentence about Undo, with the title and the first three
     paragraphs out of sight. Even at 1920 by 950, the top 150 pixels are scrolled away.

### For the owner to decide

These look deliberate, and README.md gives most of them as limits. Each was tried.

- **Should the tray unstir a removed turntable's work by itself?** Remove D from the sample, press Stir,
  and watch. At repeat 20, which is 16 seconds at Brisk, it unstirs to the pour. It then makes plain
  Archipelago, with Holm whole again, since D's stirs aren't made twice.
- **Should a touch stop an unstirring that the tray began?** It stands still for three seconds first,
  but ink that's dripped then doesn't stop it. Only a touch before that does.
- **Should the page say when it stops storing the tray?** Past 1,000 stirs it stops without a word. A
  removal and a stroke of ink after repeat 338 of Archipelago were gone on a reload, which gave repeat
  332. With "Unstir when left alone" off, 1,000 stirs take about six minutes at Brisk.
- **Should a red island be freed when its Break's turntable goes?** Break Holm, and remove D before it
  twists. Nothing is breaking Holm, but its Break is disabled with "It's already being broken." With no
  turntables left, that never ends by waiting.
- **Should a removal warn about kept islands, as Break does?** In Archipelago at repeat 4, keep the
  island of 7,000 cells and remove A. It has 1,800 five repeats later.
- **Is an island broken if a piece of it is outlined again?** Break Holm in Four winds at repeat 4. At
  repeat 7 there's a new island, Atoll, of 1,783 cells that were all Holm's. Two of the 57 Breaks left
  over 500 of their cells in a new island.
- **Is it safe to go back to the version before removals carried on?** It calls this one's tray damaged,
  and lists a sound entry as "Damaged entry", which invites removing it for good.
