# Islands in the Stirring

Turntables under a tray of thick paint twist one after another, again and again. Most of the paint
is drawn out into finer and finer threads, but some of it travels around whole. Those islands are
outlined and named. It's written in Stet, and needs a browser that has WebGPU.

    stet run     # serves it at http://127.0.0.1:8080
    stet test    # runs the tests, which takes a couple of minutes
    stet prove   # proves the claims

- **Watch.** Left alone, it stirs for a minute or so, unstirs back to the paint as it was poured, and
  goes on to the next of seven routines. Once you've changed the routine or the paint, it stays
  with yours.
- **Compose** a routine of up to eight turntables. Draw them on the tray, drag them, and set their
  sizes, twists and order, or have one invented. Adding a turntable carries on with the paint as it
  is. Any other change starts again from the pour, one repeat in.
- **Touch an island,** or find it in the list. *Break* adds one more stir that's aimed at it. *Keep*
  gilds it, sets a cast of it beside the tray, and has later breaks try to spare it. There are eight
  stands, and a ninth ornament replaces the oldest.
- **Drip ink** by touching the other paint. Unstir, and your drop is drawn into threads while
  everything else comes back together.

Nothing is kept after a reload, but you can save a picture. Press `?` for the keys.

## The rules

The tray is cut from a grid of 896 by 896 cells. These are proved, for any turntables and any number
of stirs. As usual, a proof says nothing of a call that panics.

- **A stir shifts whole rings of cells by whole steps** (`shifts_whole_rings` in rings.stet).
- **Every stir is an exact rearrangement.** Each cell is always at just one place in the grid
  (`holds_each_cell_once` in tray.stet).
- **The opposite stir restores every cell** (`opposite_restores`). Where each cell is depends only on
  the stirs that haven't been taken back, so unstirring them all brings every cell home.
- **Only cells that have stayed close together are inside an island's outline.** Each was within 99
  cells of the island's heart at the pour, and after every stir since, and not just at the end of
  each repeat. So no two were ever more than 198 cells apart (`outlined_cells_stayed_together` in
  runs.stet). That includes any stirs from before a turntable was added.

These are only tested:

- That the rings are round and in order, so that a stir looks like a twist and leaves the paint
  beyond its turntable alone, and that turntables stay under the tray.
- That islands are found at all. The last rule would hold if nothing were outlined. A scout guesses
  where hearts are, and may miss some. It first looks after three repeats, ignores paint that's
  hardly stirred, and outlines twelve at most. The tests have it find islands in all seven routines,
  and in some invented ones.
- That *Break* destroys its island, which is tried on one island of each routine, and that it
  spares kept ones, which is tried on one routine. It picks the best of 60 stirs, so it can fail, and
  it often takes other islands along. A kept island can still wear away, though its cast doesn't.
- Everything that's seen. A twist is shown as a smooth turn between two exact arrangements, and an
  outline as a smooth curve. Tests check that the curve has only the island's cells inside when it's
  at rest, and look in the picture for paint, ink, outlines, turntables and ornaments.

Cells move by whole steps, so each stir frays an edge by about half a cell. Given enough repeats,
that wears any island down.

## The code

It's all in site/src, with each file's tests beside it.

| Files | What they do |
|-|-|
| grid, stirs, rings, ring_layout, tray | Move the cells |
| clusters, shores, islands, runs | Decide what's an island, as a routine repeats |
| forecasts, scout, breaker, inventions | Make guesses, on which no rule rests |
| world, routines, placing, gallery, pours, palettes, drips, shelf | Add time, paint and what a person can do |
| twists, framing, picture/ | Draw it |
| app, page/ | Lay out the controls, and pass on the pointer and keys |

The page uses Stet's look, icons, sortable list, undo, dialog, floating panel, tooltips and
shortcuts. It leaves out extra/data_table, since the islands are a short list with nothing to sort or
filter, and extra/panes, since the side panels have no use for another width. It leaves out
extra/zoomable and extra/gestures because the tray is always shown whole, and a drag on it paints or
moves a turntable.
