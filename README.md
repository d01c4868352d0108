# Roots Beneath the Mosaic

This is a puzzle game for the browser. A tree has pushed its roots under a mosaic of the sea. You
drag a low lamp across the floor, watch for glints, small shadows and opened joints, and chalk where
you think the roots run. Then you lift the tiles to see the roots, the branches that you found and
the shallowest bulge that you noticed.

## Start it, and play a floor

You need Stet, and Node 22.15 or later. Stet's pages are experimental, and this one has been tried
only in Chromium.

    stet run --watch

1. Open <http://127.0.0.1:8080/?tree=fig&floor=1>, and keep the mouse off the floor.
2. Press C to take the chalk. Hold Shift, and press the right arrow 40 times. That draws a line from
   the tree along its main root, and the page says "43 tiles chalked".
3. Click "Lift the tiles". You score **16 / 100**, "The tree kept some secrets", with 35 tiles
   found, 174 missed and 8 falsely marked.

Now press "Next floor", and play in earnest. Choose the lamp, the chalk or the sponge, and drag on
the floor. You can pick the lamp up whichever you hold, and lowering it lengthens the shadows. Start
where the tree stands, and zoom in to work on single tiles. A fig's roots are bold, an olive's
subtle and a cypress's faint. Once the tiles are up, "Your tracing" shows each tile's verdict, and
lets you go over what you missed with the lamp. Press `?` for the keys.

## The rules that always hold

Here and below, what's marked **(proved)** is proved for every floor and every set of chalked tiles.
The rest is only tested, apart from the few pieces named in [How it's checked](#how-its-checked),
which also says where the proofs stop.

1. Every tile gets exactly one verdict, and is counted once under it. **(proved)**
2. A root that raises no tile never lowers the score or costs you a branch. **(proved)**
3. Chalking the whole floor scores under 50, and finds no branch. Chalking every raised tile and no
   bare one scores 100, and finds them all. **(proved)**
4. An address gives everyone the floor that it gave when it was first published.
5. Only a press that was meant for the floor, with a finger, a pen, the left button or the keys,
   makes a stroke.
6. A stroke never changes a tile that's wholly out of view, even if the drag leaves the frame.
7. On every floor, at 4×, a tap on any tile's center can chalk or wipe that tile alone.
8. Zooming or sliding the view never changes the chalk, the lamp's place or a result.
9. Playing one floor, or removing its row, never changes another's row, chalk or result.
   **(proved)**
10. A row that's been removed doesn't come back while other floors are played. **(proved)**
11. While there's room, a tab's work is saved, whatever failed earlier, and saving it never undoes
    another tab's work on another floor.

## The other rules

### Tiles and the score

A tile is over a root if the root's push reaches its center, which is a little past the root's
sides. A push of 0.3 mm or more raises the tile, and any less leaves it drawn as if no root were
there. A raised tile has its center at least 0.22 mm up, in cracked grout, and any other is within
0.08 mm of level there, in sound grout **(proved)**. This table gives the verdicts **(proved)**.

| Under the tile | Chalked | Not chalked |
|-|-|-|
| A root that raises it | found | missed |
| A root too deep to raise it | found | correctly left alone |
| No root | falsely marked | correctly left alone |

The score is found ÷ (found + missed + falsely marked), out of 100 and rounded down **(proved)**.
Chalking more of the roots, or wiping the bare floor, never lowers it **(proved)**.

A tracing is a **scribble** when more tiles are falsely marked than found, and its remark is "More
chalk than root". Any other tracing's remark goes by its score, and changes at 1, 50, 70, 85 and
100.

### Branches and bulges

Every raised tile belongs to a branch, and every branch gets its outcome from this table
**(proved)**. A branch that's too deep isn't counted in the total.

| Of the tiles that a branch raises | In a scribble | In any other tracing |
|-|-|-|
| At least half are chalked | smudged | found |
| Fewer are chalked | missed | missed |
| There are none | too deep | too deep |

- A found branch's bulge is the rise of its highest chalked tile. The shallowest bulge is the least
  of those, and there's none if no branch is found. A tie goes to the earliest branch, and then to
  the earliest tile in the order of laying. **(proved)**
- A branch is drawn pale if it's found, violet if it's smudged, copper if it's missed and gray if
  it's too deep. A ring marks the tile of the shallowest bulge.
- A label's middle is within 3 tile widths of its branch, no other branch is nearer, and the labels'
  places are kept apart. **(proved)**

### Floors

- Each tree has 9,999 floors. "Next floor" and "Skip this floor" pass over lifted ones, and go round
  from the last to the first.
- A new floor puts the lamp in hand, at a new place, and starts with nothing to undo. The lamp keeps
  its height until a reload.
- "Challenge a friend" copies your score, your branches and a link to the floor.

### Strokes

- At 1×, a stroke reaches the tiles whose centers are within 1.1 tile widths of it. Zoomed in, it
  reaches those in view that are within 1.1 ÷ zoom, or that it passes over. It chalks or wipes just
  those. **(proved)**
- A stroke, a drag of the lamp or a drag on the plan ends when the left button comes up, whatever
  else is held. If the right button is down on the floor, it then slides the view, or does nothing
  at 1×.
- A stroke or a drag of the lamp also ends if the view moves the floor out from under the pointer.
- The floor and the plan ignore the rest of a double click or tap that began on anything else, such
  as a dialog's "Close". That's a press within half a second of the first, and within 8 pixels of
  it, or 24 for a finger or a pen.
- Undo, Redo and "Wash off" act on the whole floor, and leave the view alone. Two tabs on one floor
  share its chalk, and Undo takes back only the tiles that its own tab changed.

### The view

- The zoom runs from 1×, the whole floor, to 4×, and the view stops at the floor's edges
  **(proved)**. The two buttons, and the keys + and -, double or halve it about the view's middle.
  The wheel zooms about the pointer, and a pinch zooms too.
- To slide the view, use two fingers, drag with the right button, or press or drag on the **plan**,
  which is beside the floor while you're zoomed in. On "The roots", a plain drag or the arrow keys
  slide it too. The right button opens the browser's menu only at 1×.
- When a key moves or uses a tool, the view slides just enough to show all that the chalk would
  reach from there.
- A second finger that lands before the first has moved 10 pixels starts a pinch, and takes back
  what the first did. Nothing draws or slides while only one of them is down, and a finger that
  joins that one pinches again. Any other extra finger is ignored.
- The lamp, the area that picks it up, the chalk's grain, an arrow key's step, the tree, the labels
  and the ring keep their size on the screen.
- The floor is drawn afresh for each view, in the same light, including the shadows of tiles that
  are out of view. While the view is still moving, the last pictures are stretched to fit it.
- Lifting the tiles, in any tab, and opening a floor both return to 1×. Switching between "The
  roots" and "Your tracing" keeps the view, and so does choosing the tree that's already chosen.
  Zooming in while the tiles fly up skips the rest of that.
- Each tab has its own view, which isn't saved, or put in the address or the challenge.

### The notebook

The browser keeps each floor's chalk and result in a notebook. It lists the newest first, unless
you've sorted it since you opened it.

- A floor has one entry at most, and is lifted once. The result is that of the chalk that was on it,
  and the entry gets the same figures. Nothing that's played later changes that chalk or that
  result. **(proved)**
- Any other tab on a lifted floor shows the same result. The notebook is the only record of a lift,
  so a floor can be lifted again if the browser's data is cleared or couldn't be saved.
- A floor that was lifted under earlier rules keeps its score, but its branches and bulge follow
  today's **(proved)**. Its row keeps the earlier figures until the floor is next opened.
- A notebook with even one damaged entry, or with two for a floor, is set aside whole, with a
  warning. Its text is kept in the browser's storage, as "notebook.unread".

### Removing a row

- "Remove" asks first, and Escape keeps the row. Either way the notebook stays open, sorted as it
  was. After a removal, the focus goes to the next row's "Remove", or else the previous row's, or
  else "Close".
- The row goes at once, in every tab. The page keeps its floor, its view and its lamp.
- An unfinished floor's chalk goes with its row **(proved)**, even chalk that another tab has only
  just drawn. In the tab that removes it, if that's on the floor, Undo brings the chalk back. New
  chalk gives the floor a row again, at the top. It also loses its row when its last chalk is wiped,
  washed off or undone.
- A lifted floor loses only its row, and loses it for good **(proved)**. It still counts as lifted,
  and opens on its result, since the player has seen its roots. The question warns of this.
- If another tab lifts the floor while the question is open, it's removed as a lifted floor.

### When a save fails

- The tab warns once, and keeps the work. It saves that with its next change, or as the page is
  left, if there's room by then. Meanwhile it shows what other tabs save, below its own unsaved
  rows.
- A result that isn't saved has a warning of its own, under the score, until it is.
- If another tab has changed the same floor, a result that's already saved stands. Otherwise the
  unsaved work counts as having come first. So both tabs' strokes are kept, an unsaved lift stands
  without the other tab's later chalk, and the other tab's "Remove" takes the unsaved work's row
  too.
- If the saved notebook is cleared or damaged meanwhile, all that the tab has counts as unsaved.

## Known limits

- On a new floor, the keyboard's chalk stays where it was, and doesn't go back to the tree.
- Labels can overlap on very small or very tall screens.
- If two tabs save within a few milliseconds, one's stroke or result may be lost.
- A tab that's still running the page from before rows could be removed lists every lifted floor,
  and brings their rows back if it saves.

## How it's checked

    stet prove --thorough
    stet test --thorough --scripts # needs Chromium, and takes about ten minutes

**Where the proofs stop.** They rest on these things, which are only tested:

- They start from which branch pushes each tile, and how hard, and don't cover working that out from
  the roots' shapes. Nor do they say that a root that's too deep doesn't tilt or shift its tile.
- They take as given a stroke's distance from a tile, the tiles that it passes over, and those that
  are in view. Of rule 6, they cover only the tiles that lie wholly past one edge of a closer view.
- None says that a press, a drag or a key is given the right floor, place and view, or that the
  answer is drawn correctly.
- They're about copies of the notebook. None says that one is saved, that it's there on the next
  visit, or that other tabs have the same one.

**Parts of some other rules are proved too.**

- Only a tool that's dragged or worked by its keys makes a stroke. Nothing else moves the lamp,
  except a new floor or a pinch that puts it back, and changing the view saves nothing. The rest of
  rules 5 and 8 is only tested, such as telling a slide or a pinch from a tool's drag, what a pinch
  takes back, and that the zoom's controls and the plan do no more than change the view.
- Reversing the tiles that a stroke changed gives the chalk from before it. That Undo and Redo
  remember those tiles, in order, is only tested.
- The page gets a result only from a notebook. A lifted floor loses its row only through the
  notebook's dialog or a merge of unsaved work, and a removal leaves the other rows in order.
- After such a merge, a floor that this tab didn't change is as the others left it, and an
  unfinished one that they didn't change is as this tab left it. A saved result is kept, and an
  unsaved one gives way only to that. If both drew on a floor, each tile that either changed is as
  that one left it. A row that they removed stays gone, as does a saved result's row that this tab
  removed. The rest of rule 11 is only tested, as is the order of the rows.

**Three things are checked as the page runs.** A floor must have a raised tile, and roots under less
than half of it, or rule 3 wouldn't follow, so its roots are grown again if it fails. Each label's
place is checked as it's chosen, and the placing panics if there's none. A saved notebook is checked
as it's read.

**The tests go furthest in these places.**

- pinned.tests checks rule 4 on the four pictures and 18 floors, and on three floors in the browser.
  slow/every_floor.stet checks rules 4 and 7 on all 29,997, and that each has room for its labels.
- On four real floors, each tile that can be missed changes at least 40 pixels by 24 levels of 255,
  under one of nine places of the lamp. Other tests check that a rise, a tilt and an opened joint
  each show alone, that shadows have the right side and length, and that the canvas has the pixels
  that the tests work out.
- One stroke along each branch scores at least 85, on a sample of floors.
- Strokes, results and random sessions in two tabs, with storage that fills and empties, are
  compared with plain models.

Whether a person can spot the faintest tiles hasn't been tried with players, and the lamp's speed
was tried only by hand.

## The code

The page is in site/src, and its styles are in site/style.css. `stet release` writes the site to
site/dist.

| Job | Files in site/src |
|-|-|
| Judging a tracing | ground, scoring, findings, report |
| Strokes and the view | strokes, chalking, viewport |
| The notebook | entries, notebook, revising, merging, notebook_proofs |
| Making a puzzle | courtyard, from scenes, shapes, laying, crowd, mosaic, roots, heave and slabs |
| Lighting each pixel, as Wasm | relief, from surface, paving, earth and lighting |
| The state | game, moves, tools, lamp, zooming, saving, address, sharing |
| The pointer and the keys | hand, which passes events to drags and pinch; presses; keys |
| The canvases | picture, marks, lifting, trench, pens |
| The views | app, stage, masthead, toolbox, kneeling, results, excavation, journal, buttons |
| Geometry and random numbers | plane, chance |

Most tests are in a .tests file beside the code that they're about. These are the rest.

| File | What it's for |
|-|-|
| player.tests, stored.tests | The steps and the saved notebooks that other tests share |
| credit.tests | What the page credits a tracing with |
| removing.tests | Removing rows |
| unsaved.tests, sessions.tests | Failed saves, by example and at random |
| pinned.tests | The floors and the saved format, as they were first published |
| test/buttons.mjs | Several mouse buttons at once, which a page test can't hold |
| test/full_storage.mjs | The browser's real storage, filled beside a notebook of 3,500 floors |
| test/support/chromium.mjs | Driving Chromium for those two scripts |
| slow/every_floor.stet | Every floor, which takes a few minutes and is run by hand |

Stet writes saved/, which records the notebook's format, and proofs/, which keeps the proofs that
were slow to find.

Saved chalk names tiles by their position in the order of laying. So a change to how tiles are laid
or roots are grown breaks rule 4, and people's notebooks with it. After touching that code, the
strokes or the labels, run slow/every_floor.stet as its first lines say.

The page uses Stet's look, icons, dialog, tabs, toasts, tooltips, shortcuts, data_table and undo,
and gestures for the wheel and the pinch. It leaves out extra/zoomable. That enlarges a finished
picture and takes a drag as a pan, and here each view is drawn afresh, and a drag moves the lamp or
draws from the first touch. Its buttons would cover a corner of the floor, and add a third. Its
rules give a view as shares of a picture, where strokes and lighting need it in tile widths.
