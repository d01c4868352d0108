#!/usr/bin/env node
// Fills the browser's real storage, beside a notebook that takes up four fifths of it.
import assert from "node:assert/strict";
import { withChromium } from "./support/chromium.mjs";

const entries = Array.from({ length: 3500 }, (_, i) => ({
  plot: { tree: "olive", number: i + 1 },
  chalked: Array.from({ length: 250 }, (_, tile) => 5 * tile),
  summary: { score: 1, branches_found: 1, branches_showing: 7, shallowest: 900 },
  is_removed: false,
}));

function fillStorage() {
  let filler = "";
  for (let size = 1 << 22; size > 0; size >>= 1) {
    try {
      localStorage.filler = filler + "x".repeat(size);
      filler = localStorage.filler;
    } catch {}
  }
}

async function tapChalk(tab, x, y) {
  await tab.click("Chalk");
  await tab.pointAt(x, y);
  await tab.down("left");
  await tab.up("left");
}

const isWarning = tab => tab.run(() => document.body.innerText.includes("couldn't be saved"));
const storedText = tab => tab.run(() => localStorage.notebook + localStorage.filler?.length);

// Each tab has its own copy of the storage, which takes a moment to catch up.
async function catchUp(tab, other) {
  while (await storedText(tab) != await storedText(other)) await tab.frame();
}

await withChromium(async open => {
  const first = await open("/");
  await first.run(text => { localStorage.notebook = text; }, JSON.stringify({ entries }));
  await first.visit("/?tree=fig&floor=2");
  const second = await open("/?tree=cypress&floor=1");
  await tapChalk(first, 8, 8);
  await first.run(fillStorage);
  await tapChalk(first, 12, 8);
  assert.ok(await isWarning(first));

  await first.run(() => localStorage.removeItem("filler"));
  await catchUp(second, first);
  await tapChalk(second, 8, 8);
  await catchUp(first, second);
  await tapChalk(first, 16, 8);
  assert.ok(!await isWarning(first));

  const saved = JSON.parse(await first.run(() => localStorage.notebook)).entries;
  const newest = saved.splice(entries.length).map(it => [it.plot.tree, it.chalked.length]);
  assert.deepEqual(newest, [["cypress", 4], ["fig", 12]]);
  assert.deepEqual(saved, entries);
});
