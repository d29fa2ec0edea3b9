#!/usr/bin/env node
// Presses Chromium's own Back and Forward, which bring a page back just as it was left.
// It's a script because a page test's `back` never does that.
import assert from "node:assert/strict";
import { test } from "node:test";
import { setTimeout as pause } from "node:timers/promises";
import { withChromium } from "./support/chromium.mjs";
import { laps, openPlayer } from "./support/player.mjs";

function playing(title, steps) {
  test(title, () => withChromium(async (openTab) => {
    const tab = await openPlayer(openTab);
    await tab.visit("/?tree=inga-1");
    await steps(tab, () => openPlayer(openTab));
  }));
}

// The cells of each row, from the latest.
async function diary(tab) {
  await tab.press("d");
  await tab.until(() => all(".mornings, .leaf .empty").length > 0);
  const rows = await tab.run(() => all(".mornings tbody tr").map((row) => [...row.cells].map((it) => it.textContent)));
  await tab.click("Close the diary");
  return rows;
}

playing("Back keeps the later hops, and the take-back stays spent", async (tab, openAnother) => {
  await tab.hop("BAG");
  await tab.visit("/?tree=inga-1");
  await tab.hop("H");
  await tab.press("u");
  await tab.hop("HGHABCDE");
  await tab.back();
  assert.deepEqual(await tab.morning(), ["Inga 1", "7:50", "173", false]);
  await tab.press("u");
  assert.deepEqual(await tab.morning(), ["Inga 1", "7:50", "173", false]);
  await tab.hop("F");
  for (const step of [() => {}, tab.forward, tab.reload]) {
    await step();
    assert.deepEqual(await tab.morning(), ["Inga 1", "8:00", "193", false]);
  }

  const another = await openAnother();
  await another.visit("/");
  assert.deepEqual(await another.morning(), ["Inga 1", "8:00", "193", false]);
});

playing("Back doesn't replace a morning on another tree", async (tab) => {
  await tab.visit("/?tree=cedro-7");
  await tab.hop("<".repeat(8));
  for (const step of [tab.back, tab.forward, tab.reload]) {
    await step();
    assert.deepEqual(await tab.morning(), ["Cedro 7", "7:04", "0", true]);
    assert.deepEqual(await tab.texts(".clock span"), ["37 hops to noon"]);
  }
});

playing("Back doesn't let a morning be finished twice", async (tab) => {
  await tab.hop(laps.slice(0, 35));
  await tab.visit("/?tree=inga-1");
  await tab.hop("D");
  await tab.settleDiary();
  await tab.back();
  assert.deepEqual(await tab.morning(), ["Inga 1", "12:00", "524", false]);
  assert.deepEqual(await tab.texts(".hole:not([aria-disabled=true]), [aria-label^=Circle]"), []);
  assert.deepEqual((await diary(tab)).map(([tree, , drops, score]) => [tree, drops, score]), [["Inga 1", "524", "53"]]);

  // The page takes two seconds to decide that an entry is missing.
  await pause(3000);
  assert.doesNotMatch((await tab.texts("body"))[0], /couldn't/);
});
