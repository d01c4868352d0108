#!/usr/bin/env node
// Holds several of the mouse's buttons at once, which a page test can't.
import assert from "node:assert/strict";
import { withChromium } from "./support/chromium.mjs";

// At 2×, the frame's (7, 7) is the floor's (14, 14), and its lengths are twice the floor's.
async function rightDragAfterStroke(tab) {
  for (const label of ["Chalk", "Zoom in"]) await tab.click(label);
  await tab.pointAt(7, 7);
  await tab.down("left");
  await tab.pointAt(15, 7);
  assert.equal((await tab.state()).chalked, 7);
  await tab.down("right");
  await tab.up("left");
  await tab.pointAt(15, 27);
  await tab.up("right");
  const { chalked, corner } = await tab.state();
  assert.deepEqual({ chalked, corner }, { chalked: 7, corner: [10.5, 0.5] });
  await tab.click("Undo");
  assert.equal((await tab.state()).chalked, 0);
}

await withChromium(async open => {
  const tab = await open("/?tree=fig&floor=1");
  await rightDragAfterStroke(tab);
});
