# Roots Beneath the Mosaic

A tree has pushed its roots under a mosaic of the sea. Drag a low lamp across the floor, watch for
glints, small shadows and opened joints, and chalk where you think the roots run. Then lift the
tiles to see the root system, the branches that you found and the shallowest bulge that you noticed.

    stet run --watch    # serves it at http://127.0.0.1:8080
    stet test --scripts # needs Chromium
    stet release        # writes the site to site/dist

It's written in Stet, and needs Node 22.15 or later to build. Stet's pages are experimental, and
this one has been tried only in Chromium.

## How to play

- Choose the **lamp**, the **chalk** or the **sponge**, and drag on the floor. The lamp can be
  picked up whichever you hold. Lowering it lengthens the shadows.
- **Zoom in** to work on single tiles. Use the two buttons, the keys + and -, the wheel or a pinch.
  To slide the floor, use two fingers, drag with the right button, or press or drag on the **plan**,
  which is beside the floor while you're zoomed in.
- Start where the tree stands. A fig's roots are bold, an olive's subtle and a cypress's faint.
- **Lift the tiles** when you're done. "Your tracing" then shows each tile's verdict, and lets you
  go back over what you missed with the lamp. You can zoom in on that too, and on "The roots", where
  a plain drag or the arrow keys slide the view.
- The browser keeps each floor's chalk and result in a notebook, where **Remove** takes a row out.
- An address such as `?tree=olive&floor=12` is the same puzzle for everyone.
- It can be played by keyboard too. Press `?` for the keys.

## The rules

A root has to push a tile up by 0.3 mm to move it. Below that, the tile is drawn as if no root were
there.

| Under the tile | Chalked | Not chalked |
|-|-|-|
| A root that raises it | found | missed |
| A root too deep to raise it | found | correctly left alone |
| No root | falsely marked | correctly left alone |

The score is found ÷ (found + missed + falsely marked), out of 100 and rounded down.

A tracing is a **scribble** when more tiles are falsely marked than found, which is just when the
remark is "More chalk than root". A scribble finds no branch and notices no bulge.

| Of the tiles that a branch raises | In a scribble | In any other tracing |
|-|-|-|
| At least half are chalked | smudged (violet) | found (pale) |
| Fewer are chalked | missed (copper) | missed (copper) |
| There are none | too deep (gray) | too deep (gray) |

- A branch counts if it raises even one tile, since that alters the picture. One that's too deep
  isn't counted.
- A found branch's bulge is the rise of the highest of its raised tiles that has chalk. The
  shallowest bulge noticed is the least of those, and the ring is on that tile. A tie goes to the
  earliest branch, and then to the earliest tile in the order of laying.
- Every label is beside its own branch. Its middle is within 3 tile widths of that, and no other
  branch is nearer, so none needs a line to join it.

The other rules and limits are these:

- A tile is over a root if the root's push reaches its center, which is a little past the root's
  sides.
- A floor can be lifted once, and its first result stands. Any other tab on that floor then shows
  the same result. The notebook is the only record of this, so a floor can be lifted again if the
  browser's data is cleared or couldn't be saved. And if two tabs save within a few milliseconds,
  one's stroke or result may be lost.
- A lifted floor's chalk and score never change. Its branches and bulge follow today's rules, even
  if it was lifted under earlier ones. Its row in the notebook keeps the earlier figures until the
  floor is next opened.
- Two tabs on one floor share its chalk. Undo takes back only the tiles that its own tab changed.
- A notebook with even one damaged entry is set aside whole, with a warning.

## When a save fails

One rule always holds:

- While there's room, a tab's work is saved, whatever failed earlier, and saving it never undoes
  another tab's work on another floor.

The others are these:

- The tab warns once, and keeps the work. It saves that with its next change, or as the page is
  left, if there's room by then. Meanwhile it shows what other tabs save, below its own unsaved
  rows.
- A result that isn't saved has a warning of its own, under the score, until it is.
- If another tab has changed the same floor, a result that's already saved stands. **Otherwise the
  unsaved work counts as having come first.** So both tabs' strokes are kept, an unsaved lift stands
  without the other tab's later chalk, and the other tab's "Remove" takes the unsaved work's row
  too.
- If the saved notebook is cleared or damaged meanwhile, all that the tab has counts as unsaved.

## Removing a row

Two rules always hold:

- Removing a row never changes another floor's row or chalk.
- A row that's been removed doesn't come back while other floors are played.

The others are these:

- "Remove" asks first, and Escape keeps the row. Either way the notebook stays open, sorted as it
  was. After a removal, the focus goes to the next row's "Remove", or else the previous row's, or
  else "Close".
- The row goes at once, in every tab. The page keeps its floor, its view and its lamp.
- An unfinished floor's chalk goes with its row, even chalk that another tab has only just drawn. In
  the tab that removes it, if that's on the floor, Undo brings the chalk back, as after "Wash off".
  New chalk gives the floor a row again, at the top.
- A lifted floor loses only its row, and loses it for good. Its first result still stands, since the
  player has seen its roots. So the floor still opens on that result, it can't be lifted again, and
  "Next floor" still passes over it. The question warns of this.
- If another tab lifts the floor while the question is open, it's removed as a lifted floor.
- A tab that's still running the page from before rows could be removed lists every lifted floor,
  and brings their rows back if it saves.

## Presses

One rule always holds:

- Only a press that was meant for the floor, with a finger, a pen, the left button or the keys,
  makes a stroke.

The others are these:

- The floor and the plan ignore the rest of a double click or tap that began on anything else, such
  as a dialog's "Close". That's a press within half a second of the first, and within 8 pixels of
  it, or 24 for a finger or a pen.
- A stroke, a drag of the lamp or a drag on the plan ends when the left button comes up, whatever
  else is held. If the right button is down on the floor, it then slides the view, or does nothing
  at 1×.

## The view

Three rules always hold:

- Zooming or sliding the view never changes the chalk, the lamp's place or a result.
- A stroke never changes a tile that's wholly out of view, even if the drag leaves the frame.
- On every floor, at 4×, a tap on any tile's center can chalk or wipe that tile alone.

The others are these:

- The zoom runs from 1×, the whole floor, to 4×, and the view stops at the floor's edges. The
  buttons and keys double or halve it about the view's middle. The wheel zooms about the pointer.
- The chalk and the sponge touch each tile whose center is within 1.1 ÷ zoom tile widths of the
  stroke. Above 1×, they also touch each tile that the stroke passes over.
- The lamp, the area that picks it up, the chalk's grain, an arrow key's step, the tree, the labels
  and the ring keep their size on the screen.
- The floor is drawn afresh for each view, in the same light, including the shadows of tiles that
  are out of view. While the view is still moving, the last pictures are stretched to fit it.
- When a key moves or uses a tool, the view slides just enough to show all that the chalk would
  reach from there.
- A second finger that lands before the first has moved 10 pixels starts a pinch, and takes back
  what the first did. Nothing draws or slides while only one of them is down, and a finger that
  joins that one pinches again. Any other extra finger is ignored.
- A stroke or a drag of the lamp ends if the view moves the floor out from under the pointer.
- The right button opens the browser's menu only at 1×, where there's nowhere to slide.
- Undo, Redo and "Wash off" act on the whole floor, and leave the view alone.
- Lifting the tiles, in any tab, and opening a floor both return to 1×. Switching between "The
  roots" and "Your tracing" keeps the view. Zooming in while the tiles fly up skips the rest of that.
- Each tab has its own view, which isn't saved, or put in the address or the challenge.

## What's proved

The rules below are proved for every floor and every set of chalked tiles. Three things that they
rest on are only tested:

- **Where the roots push.** The proofs start from which branch pushes each tile, and how hard, and
  don't cover working that out from the roots' shapes.
- **The page.** No proof says that a press, a drag or a key is given the right floor, place and
  view, or that the answer is drawn correctly.
- **Saving.** The proofs are about copies of the notebook. They don't say that one is saved, that
  it's there on the next visit, or that other tabs have the same one.

These are the rules:

- **Tiles.** Each gets the one verdict in the table of tiles. Each of the four counts is the number
  of tiles with that verdict, and the score is exactly the formula.
- **Deep roots.** A tile can be missed only if a root pushes it by 0.3 mm or more. Every such tile
  has its center at least 0.22 mm up, in cracked grout. Every other is within 0.08 mm of level at its
  center, in sound grout. A root that raises nothing never lowers the score or costs you a branch,
  though chalk on it can turn a smudged branch into a found one. That it doesn't tilt or shift its
  tile is only tested.
- **The score.** Chalking every raised tile and no bare one scores 100, and chalking the whole floor
  scores under 50. Chalking more of the roots, or wiping the bare floor, never lowers it.
- **Branches.** Every branch is reported on, and every raised tile belongs to one. Each branch gets
  the outcome in the table of branches. Chalking everything finds no branch, and nor does any other
  scribble. Chalking every raised tile and no bare one finds them all.
- **Bulges.** A found branch's bulge is the rise of its highest chalked tile, which is marked as
  found. The least of those is named the shallowest, with ties settled as above. There's a
  shallowest bulge if any branch is found, and otherwise none.
- **The notebook.** It has at most one entry for each floor. A stroke on an unfinished floor chalks
  or wipes the tiles that it touched, and no others. Playing one floor never changes another's chalk
  or result.
- **Lifting.** The result is that of the chalk that was on the floor, and the notebook gets the same
  figures. Nothing that's played later changes that chalk or that result. The page can get a result
  only from a notebook.
- **Removing a row.** The other rows stay in the same order, and no other floor's chalk or result
  changes. An unfinished floor is left with no chalk, and a lifted one keeps its chalk and result. A
  floor that has no row gets none when another is chalked, lifted, opened or removed. A lifted floor
  can lose its row only through the notebook's dialog or a merge of unsaved work, but an unfinished
  one also loses it when its last chalk is wiped, washed off or undone. Asking first, the focus and
  Undo are only tested.
- **Unsaved work.** When it's merged with what other tabs have saved, a floor that this tab didn't
  change is as they left it, and an unfinished one that they didn't change is as this tab left it. A
  saved result stands, and an unsaved one gives way only to that. A row that they removed stays
  gone, and so does a saved result's row that this tab removed. If both drew on a floor, each tile
  that either changed is as that one left it. That the page merges the right copies, saves them and
  warns is only tested, as is the order of the rows.
- **Earlier results.** When a row from earlier rules is brought up to date, it gets the branches and
  the bulge of that floor's result today, and no other row changes. That opening the floor does this
  is only tested.
- **Undo.** Reversing just the tiles that a stroke changed gives the chalk from before it. That Undo
  and Redo remember those tiles, and take the strokes in order, is only tested.
- **The view.** Its zoom is from 1× to 4×, and it stays within the floor's edges. Changing it saves
  nothing, so that can't alter saved chalk or a result. Only a tool that's dragged or worked by its
  keys makes a stroke. Nothing else moves the lamp, except a new floor, or a pinch that puts it back.
  It's only tested that the zoom's buttons and keys and the plan do no more than change the view,
  that a slide or a pinch is told from a tool's drag, and that a pinch takes back the right things.
- **Strokes.** At 1×, a stroke touches just the tiles whose centers are within 1.1 tile widths of it.
  Zoomed in, it touches just the tiles in view that are within 1.1 ÷ zoom or that it passes over. It
  never touches one that lies wholly past an edge of the view. Measuring the distance, finding the
  tiles that it passes over, and telling which of the other tiles are in view are only tested.

## What's checked as it runs

- A floor must have a raised tile, and roots under less than half of it, or the scores of 100 and
  under 50 wouldn't follow. Each floor is checked as it's made, and its roots are grown again if it
  fails.
- A saved notebook that can't be read, or has two entries for a floor, is set aside for an empty
  one, and the player is told. Its text is kept in the browser's storage, as "notebook.unread".
- Each branch's label has to find a clear place beside it. That the places are then apart, and each
  beside its own branch, is proved. slow/every_floor.stet checks that every floor has such places.
  That the labels are drawn there and fit is only tested, at a laptop's size.

## What's only tested

- An address gives the floor that it gave when it was first published. `stet test` checks the four
  pictures and 18 floors, and three floors in the browser. slow/every_floor.stet checks that all
  29,997 can be made and haven't changed, and is run by hand.
- On four real floors, each tile that can be missed changes at least 40 pixels by 24 levels of 255,
  under one of nine places of the lamp. That includes faint tiles beside bolder ones, and tiles at
  the edge. Around one floor's faintest tile, the browser's canvas has just the pixels that the
  tests work out. Whether a person can spot them hasn't been tried with players.
- A rise, a tilt and an opened joint each show by themselves, and so does a lone tile with the least
  rise. Shadows fall on the right side and have the right length. Tiles are laid without
  overlapping.
- At 4×, a tap on a tile's center touches that tile alone. `stet test` tries every tile of four
  floors, and slow/every_floor.stet every tile of all 29,997.
- A view at 4× has the light of the same part of the whole floor, with the lamp in view or out of it
  on any side, and its joints are sharp. A ridge out of view casts a shadow of the right length into
  it, and a deep root changes none of its pixels.
- One stroke along each branch scores at least 85, on a sample of floors.
- Random sessions in two tabs, with storage that fills and empties, agree with a plain model of what
  should be saved and shown after each step. test/full_storage.mjs fills the browser's real storage,
  beside a notebook of 3,500 floors.
- All that the page does and shows: dragging, touch, keys, undo, saving, several tabs, full storage,
  removing rows, zooming, pinching, the plan, the figures, the marks, the legend and the uncovered
  roots. The lamp's speed was tried by hand.
- Double clicks and taps that close each dialog or the warning, and every order of three presses and
  releases of the mouse's buttons. A page test can't hold the right button, so test/buttons.mjs
  drives Chromium itself.

## The code

It's all in site/src, with each file's tests beside it.

| Job | Files |
|-|-|
| The rules | ground, scoring, findings, report, chalking, notebook, viewport |
| Making a puzzle | courtyard, from scenes, shapes, laying, mosaic, roots, heave and slabs |
| Lighting each pixel, as Wasm | relief, from surface, paving, earth and lighting |
| The state | game, moves, hand, presses, pinch, zooming, lamp, saving |
| The canvases | picture, marks, lifting, trench, pens |
| The views | app, stage, masthead, toolbox, kneeling, results, excavation, journal, keys, sharing |

Saved chalk names tiles by their position in the order of laying. So a change to how tiles are laid
or roots are grown changes the floors that people have saved and shared. pinned.tests fails if that
happens. Run slow/every_floor.stet too, as its first lines say, after touching that code.

The page uses Stet's look, icons, dialog, tabs, toasts, tooltips, shortcuts, data_table and undo,
and gestures for the wheel and the pinch. It leaves out extra/zoomable. That enlarges a finished
picture and takes a drag as a pan, and here each view is drawn afresh, and a drag moves the lamp or
draws from the first touch. Its buttons would cover a corner of the floor, and add a third. Its
rules give a view as shares of a picture, where strokes and lighting need it in tile widths.
