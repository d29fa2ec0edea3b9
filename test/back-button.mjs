#!/usr/bin/env node
// Presses Chromium's own Back and Forward, which bring a page back just as it was left.
// It's a script because a page test's `back` never does that.
import assert from "node:assert/strict";
import { setTimeout as pause } from "node:timers/promises";
import { laps, playing } from "./support/player.mjs";

// The cells of each row, from the latest.
async function diary(tab) {
  await tab.press("d");
  await tab.until(() => all(".mornings, .leaf .empty").length > 0);
  const rows = await tab.run(() => all(".mornings tbody tr").map((row) => [...row.cells].map((it) => it.textContent)));
  await tab.click("Close the diary");
  return rows;
}

playing("Back keeps the later hops, and the take-back stays spent", async (tab, openAnother) => {
  await tab.hop("BAG");
  await tab.visit("/?tree=inga-1");
  await tab.hop("H");
  await tab.press("u");
  await tab.hop("HGHABCDE");
  await tab.back();
  assert.deepEqual(await tab.morning(), ["Inga 1", "7:50", "173", false]);
  await tab.press("u");
  assert.deepEqual(await tab.morning(), ["Inga 1", "7:50", "173", false]);
  await tab.hop("F");
  for (const step of [() => {}, tab.forward, tab.reload]) {
    await step();
    assert.deepEqual(await tab.morning(), ["Inga 1", "8:00", "193", false]);
  }

  const another = await openAnother();
  await another.visit("/");
  assert.deepEqual(await another.morning(), ["Inga 1", "8:00", "193", false]);
});

playing("Back doesn't replace a morning on another tree", async (tab) => {
  await tab.visit("/?tree=cedro-7");
  await tab.hop("<".repeat(8));
  for (const step of [tab.back, tab.forward, tab.reload]) {
    await step();
    assert.deepEqual(await tab.morning(), ["Cedro 7", "7:04", "0", true]);
    assert.deepEqual(await tab.texts(".clock span"), ["37 hops to noon"]);
  }
});

playing("Back doesn't let a morning be finished twice", async (tab) => {
  await tab.hop(laps.slice(0, 35));
  await tab.visit("/?tree=inga-1");
  await tab.hop("D");
  await tab.settleDiary();
  await tab.back();
  assert.deepEqual(await tab.morning(), ["Inga 1", "12:00", "524", false]);
  assert.deepEqual(await tab.texts(".hole:not([aria-disabled=true]), [aria-label^=Circle]"), []);
  assert.deepEqual((await diary(tab)).map(([tree, , drops, score]) => [tree, drops, score]), [["Inga 1", "524", "53"]]);

  // The page takes two seconds to decide that an entry is missing.
  await pause(3000);
  assert.doesNotMatch((await tab.texts("body"))[0], /couldn't/);
});

// Chromium may load the game in another process after a visit to another site, and then the page
// that was left doesn't even see the tab's storage change.
const visitAnotherSite = (tab) => tab.visit(tab.origin.replace("127.0.0.1", "localhost"));

playing("Back from another site closes the review, and keeps the morning and its entry", async (tab) => {
  await tab.hop(laps);
  await tab.click("See the noon map");
  await tab.until(() => all(".noon").length > 0);
  await tab.settleDiary();
  await visitAnotherSite(tab);
  await tab.back();
  assert.deepEqual(await tab.morning(), ["Inga 1", "12:00", "524", false]);
  assert.deepEqual(await tab.texts(".noon"), []);
  await tab.click("See the noon map");
  await tab.until(() => all(".entered").length > 0);
  assert.deepEqual(await tab.texts(".entered"), ["Score 53"]);
  assert.equal((await diary(tab)).length, 1);
});

async function openLink(tab, code, isFromElsewhere) {
  if (isFromElsewhere) await visitAnotherSite(tab);
  await tab.visit(`/?tree=${code}`);
}

playing("Back past another site keeps a morning that was started after it", async (tab) => {
  await tab.hop("BAG");
  await openLink(tab, "cedro-7", true);
  await tab.click("Climb it");
  await tab.hop("<<");
  await tab.go(-2);
  assert.deepEqual(await tab.morning(), ["Cedro 7", "6:16", "0", true]);
});

playing("nothing can be played on a kept page while it's loaded again", async (tab) => {
  await tab.hop("BAG");
  await tab.run(() => addEventListener("pageshow", () => (localStorage.offered = texts("button, [role=button]"))));
  await tab.hangInTheAir();
  await tab.visit("/?tree=inga-1");

  // The reload is held up for long enough that the hop could land.
  await tab.call("Fetch.enable", { patterns: [{ resourceType: "Document" }] });
  tab.on("Fetch.requestPaused", ({ requestId }) => pause(1000).then(() => tab.call("Fetch.continueRequest", { requestId })));
  await tab.back();
  assert.equal(await tab.run(() => localStorage.offered), "Return to your morning");
  assert.deepEqual(await tab.morning(), ["Inga 1", "6:30", "56", true]);
});

for (const seed of [1, 2, 3, 4]) {
  playing(`whatever was done before, Back and Forward give what a reload would (${seed})`, async (tab, openAnother) => {
    let state = seed;
    const below = (count) => (state = (state * 48_271) % 2_147_483_647) % count;
    const pick = (choices) => choices[below(choices.length)];
    const isAsking = async () => (await tab.texts("dialog")).length > 0;
    let finished = 0;

    async function play(player) {
      const left = await player.hopsLeft();
      const count = Math.min(left, pick([1, 2, 3, Math.max(1, left - 1)]));
      await player.hop(Array.from({ length: count }, () => pick("<>")));
      if (below(3) === 0) await player.press("u");
      if (left > 0 && count === left) finished += 1;
      await player.settleDiary();
    }

    // A question may be left unanswered, and a hop in the air.
    async function travel(expected) {
      const { currentIndex, entries } = await tab.call("Page.getNavigationHistory");
      const steps = entries.flatMap(({ url }, at) => (url.startsWith(tab.origin) ? [at - currentIndex] : []));
      if (!(await isAsking()) && (await tab.hopsLeft()) > 0 && below(2) === 0) await tab.hangInTheAir();
      await tab.go(pick(steps.filter((step) => step !== 0 && Math.abs(step) <= 4)));
      await pause(50);
      assert.deepEqual(await tab.morning(), expected);
      assert.equal(await isAsking(), false);
    }

    const another = await openAnother();
    for (let turn = 0; turn < 8; turn++) {
      await play(tab);
      await openLink(tab, pick(["inga-1", "inga-1", "inga-2"]), below(2) === 0);
      if ((await isAsking()) && below(4) > 0) await tab.click(pick(["Climb it", "Climb it", "Stay here"]));
      if (!(await isAsking())) await play(tab);
      if (below(4) === 0) {
        await another.visit("/");
        await play(another);
        await tab.reload();
      }

      const expected = await tab.morning();
      for (let trips = 1 + below(2); trips > 0; trips--) await travel(expected);
    }

    assert.ok(finished > 0, "no morning reached noon");
    assert.equal((await diary(tab)).length, finished);
    assert.ok(tab.returns() > 0, "the browser kept no page, so this tested nothing");
  });
}
