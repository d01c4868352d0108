# Roots Beneath the Mosaic

A tree has pushed its roots under a mosaic of the sea. Drag a low lamp across the floor, watch for
glints, small shadows and opened joints, and chalk where you think the roots run. Then lift the
tiles to see the root system, the branches that you found and the shallowest bulge that you noticed.

    stet run --watch    # serves it at http://127.0.0.1:8080
    stet test           # needs Chromium
    stet release        # writes the site to site/dist

It's written in Stet, and needs Node 22.15 or later to build. Stet's pages are experimental, and this
one has been tried only in Chromium.

## How to play

- Choose the **lamp**, the **chalk** or the **sponge**, and drag on the floor. The lamp can be picked
  up whichever you hold. Lowering it lengthens the shadows.
- Start where the tree stands. A fig's roots are bold, an olive's subtle and a cypress's faint.
- **Lift the tiles** when you're done. "Your tracing" then shows each tile's verdict, and lets you go
  back over what you missed with the lamp.
- The browser keeps each floor's chalk and result in a notebook. An address such as
  `?tree=olive&floor=12` is the same puzzle for everyone.
- It can be played by keyboard too. Press `?` for the keys.

## The rules

A root has to push a tile up by 0.3 mm to move it. Below that, the tile is drawn as if no root were
there.

| Under the tile | Chalked | Not chalked |
|-|-|-|
| A root that raises it | found | missed |
| A root too deep to raise it | found | correctly left alone |
| No root | falsely marked | correctly left alone |

The score is found ÷ (found + missed + falsely marked), out of 100 and rounded down.

The brief left these open, so they were decided here:

- A tile is over a root if the root's push reaches its center, which is a little past the root's
  sides.
- A branch is found once half of the tiles that it raises are chalked. One that raises none isn't
  counted. So chalking everything does "find" every branch, and only the score shows it up.
- A bulge is one branch's, and is measured at its highest tile.
- A floor can be lifted once, and its first result stands.
- If two tabs chalk the same floor, the later one's chalk is kept.

## What's proved

For every floor and every set of chalked tiles:

- Each tile gets the one verdict in the table above, and the four counts add up to the number of
  tiles.
- A tile can be missed only if it's raised, and the score is never lower than it would be without the
  roots that raise nothing.
- Chalking every raised tile and no bare one scores 100. Chalking the whole floor scores under 50.
  This needs a floor with a raised tile, and with roots under less than half of it. That's checked
  on every floor as it's made, and the roots are grown again if it fails.
- A branch is called missed only if a tile that it raises was left unchalked, and found only if one
  was chalked. Of the found branches, the one with the least bulge is named the shallowest. Counting
  a branch's tiles and measuring its bulge are only tested.
- Writing to the notebook never removes a result, or another floor's chalk.

## What's only tested

- The tiles that are drawn as moved are exactly those that can be missed, on a sample of floors. In
  each picture, sampled tiles with the least rise still change the lit pixels. Whether a person can
  spot them hasn't been tried with players.
- Shadows fall on the right side and have the right length. Tiles are laid without overlapping.
- One stroke along each branch scores at least 85, on a sample of floors.
- All that the page does and shows: dragging, touch, keys, undo, saving, the figures, the marks and
  the uncovered roots.

## The code

It's all in site/src, with each file's tests beside it.

| Job | Files |
|-|-|
| The rules | ground, scoring, findings, report, notebook |
| Making a puzzle | courtyard, from scenes, shapes, laying, mosaic, roots, heave and slabs |
| Lighting each pixel, as Wasm | relief, from surface, paving, earth and lighting |
| The state | game, moves, hand, lamp, saving |
| The canvases | picture, marks, lifting, trench, pens |
| The views | app, stage, masthead, toolbox, results, excavation, journal, keys, sharing |

Saved chalk names tiles by their position in the order of laying. So a change to how tiles are laid
or roots are grown changes the floors that people have saved and shared.

The page uses Stet's look, icons, dialog, tabs, toasts, tooltips, shortcuts, data_table and undo. It
leaves out extra/zoomable and extra/gestures, since they take a drag as a pan, and here a drag moves
the lamp or draws from the first touch. So the floor can't be zoomed, and its tiles are small on a
phone.
