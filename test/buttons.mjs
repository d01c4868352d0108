#!/usr/bin/env node
// Holds several of the mouse's buttons at once, which a page test can't.
import assert from "node:assert/strict";
import { withChromium } from "./support/chromium.mjs";

// At 2×, the frame's (7, 7) is the floor's (14, 14), and its lengths are twice the floor's.
async function rightDragAfterStroke(tab) {
  for (const label of ["Chalk", "Zoom in"]) await tab.click(label);
  await tab.pointAt(7, 7);
  await tab.down("left");
  await tab.pointAt(15, 7);
  assert.equal((await tab.state()).chalked, 7);
  await tab.down("right");
  await tab.up("left");
  await tab.pointAt(15, 27);
  await tab.up("right");
  const { chalked, corner } = await tab.state();
  assert.deepEqual({ chalked, corner }, { chalked: 7, corner: [10.5, 0.5] });
  await tab.click("Undo");
  assert.equal((await tab.state()).chalked, 0);
}

// Every order of three presses and releases, with one more of the left button.
const buttons = ["left", "right", "middle"];
const orders = buttons.flatMap(a => buttons.flatMap(b => buttons.map(c => [a, b, c, "left"])));

// What a drag changes once `button` has gone down or up. `usual` is what a plain left drag changes.
function effectAfter(effect, button, held, usual, canSlide) {
  if (held.size == 0) return "nothing";
  const isFirst = held.size == 1 && held.has(button);
  if (isFirst && button == "left") return usual;
  const leftLetsGo = effect == usual && !held.has("left");
  if (!isFirst && !leftLetsGo) return effect;
  return held.has("right") && canSlide ? "corner" : "nothing";
}

async function everyOrder(tab, { tool, isZoomed, on, usual }) {
  await tab.click(tool);
  for (const order of orders) {
    for (const label of ["Wash off", "Zoom out"]) await tab.click(label);
    if (isZoomed) await tab.click("Zoom in");
    await tab.pointAt(12, 6, on);
    let effect = "nothing";
    for (const [step, button] of order.entries()) {
      await (tab.held.has(button) ? tab.up(button) : tab.down(button));
      effect = effectAfter(effect, button, tab.held, usual, isZoomed && on == ".floor");
      const before = await tab.state();
      await tab.pointAt(16 + 4 * step, 6, on);
      const after = await tab.state();
      const changed = Object.keys(after).filter(it => `${after[it]}` != `${before[it]}`);
      const where = `${tool} on ${on}, after ${order.slice(0, step + 1)}`;
      assert.equal(`${where}: ${changed.join() || "nothing"}`, `${where}: ${effect}`);
    }

    for (const button of [...tab.held]) await tab.up(button);
  }
}

// A browser's menu can take the left button's release, so that the page never hears of it.
async function unheardRelease(tab) {
  for (const label of ["Chalk", "Wash off", "Zoom out"]) await tab.click(label);
  await tab.pointAt(35, 5);
  await tab.down("left");
  tab.held.clear();
  await tab.pointAt(25, 5);
  assert.equal((await tab.state()).chalked, 3);
}

await withChromium(async open => {
  const tab = await open("/?tree=fig&floor=1");

  // The menu would take the events that follow a right press.
  await tab.run(() => addEventListener("contextmenu", event => event.preventDefault()));
  await rightDragAfterStroke(tab);
  for (const isZoomed of [false, true]) {
    await everyOrder(tab, { tool: "Chalk", isZoomed, on: ".floor", usual: "chalked" });
    await everyOrder(tab, { tool: "Lamp", isZoomed, on: ".floor", usual: "lamp" });
  }

  await everyOrder(tab, { tool: "Chalk", isZoomed: true, on: ".plan svg", usual: "corner" });
  await unheardRelease(tab);
});
