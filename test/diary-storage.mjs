#!/usr/bin/env node
// Tries the diary on Chromium's own storage: with 1,000 Kapok entries, with writes that fail, and
// with site data blocked.
// It's a script because a page test's clock isn't real, and its storage fails in only one way.
import assert from "node:assert/strict";
import { setTimeout as pause } from "node:timers/promises";
import { playing } from "./support/player.mjs";

const desktop = { width: 1200, height: 800 };

// Loads the page at dawn on this tree, without the sound, and with the diary as it is.
async function startAfresh(tab, tree) {
  await tab.run(() => {
    sessionStorage.clear();
    localStorage.removeItem("morning");
    localStorage.setItem("sound", "false");
  });
  await tab.visit(`/?tree=${tree}`);
}

// Runs `use` in the page, on the IndexedDB store that has the entries, and returns the result of
// the request that it returns.
async function onDisk(tab, use) {
  await pause(300); // The page may still be writing.
  return tab.run(`async () => {
    const answer = (request) => new Promise((resolve) => (request.onsuccess = () => resolve(request.result)));
    const database = await answer(indexedDB.open("stet-files/"));
    return answer((${use})(database.transaction("files", "readwrite").objectStore("files")));
  }`);
}

const countStored = (tab) => onDisk(tab, (files) => files.count());

// This runs in the page. The latest entries, which the diary has to review, are repeats of those
// that are there. The rest are each on a tree of their own, where she only circled.
function fillToAThousand(files) {
  const reading = files.getAll();
  reading.addEventListener("success", () => {
    const played = reading.result;
    for (let i = played.length; i < 1000; i++) {
      const entry = JSON.parse(played[i % played.length].body);
      const idle = { tree: { species: "kapok", seed: i + 1 }, hops: Array(60).fill("circle_left"), drops: 0, score: 0 };
      const changes = i < 900 ? { ...idle, order: i } : { order: Date.now() };
      files.put({ ...played[0], key: `diary/${i}`, body: JSON.stringify({ ...entry, ...changes }) });
    }
  });
  return reading;
}

// Returns how long each hop took. She stops to think before the last.
async function playUntilNoon(tab) {
  const times = [];
  for (let left = await tab.hopsLeft(); left > 0; left--) {
    if (left === 1) await pause(200);
    const holes = await tab.holesInReach();
    times.push(await tab.timeClick(holes[(times.length * 5) % holes.length], ".clock"));
  }

  return times;
}

// Plays a morning on each tree, and returns the median hop's time and the quickest last hop's.
async function timeHops(tab, trees) {
  const mornings = [];
  for (const tree of trees) {
    await startAfresh(tab, tree);
    mornings.push(await playUntilNoon(tab));
    await tab.settleDiary();
  }

  const sorted = mornings.flat().sort((a, b) => a - b);
  return { usual: sorted[sorted.length >> 1], last: Math.min(...mornings.map((times) => times.at(-1))) };
}

playing("a diary of 1,000 entries opens within a second, and slows no hop", desktop, async (tab) => {
  const hopsBefore = await timeHops(tab, [1, 2, 3, 4, 5].map((seed) => `kapok-${seed}`));
  await onDisk(tab, fillToAThousand);
  assert.equal(await countStored(tab), 1000);

  const openings = [];
  for (let i = 0; i < 3; i++) {
    await startAfresh(tab, "kapok-1");
    openings.push(await tab.timeClick("Diary", ".mornings tbody button"));
    assert.equal((await tab.texts(".mornings tbody button")).length, 25);
  }

  assert.deepEqual(await tab.texts(".trend .title p, .alert"), ["900 first climbs"]);
  const hopsAfter = await timeHops(tab, ["kapok-1", "kapok-2", "kapok-3"]);
  console.log({ hopsBefore, hopsAfter, openings });
  assert.ok(Math.min(...openings) < 1000, "the diary took over a second to open");

  // This allows for a busy machine. Reading the diary at a hop would add 100 ms or more.
  for (const kind of ["usual", "last"]) {
    assert.ok(hopsAfter[kind] <= hopsBefore[kind] * 2 + 30, `the ${kind} hop got slower`);
  }
});

// This runs in the page. One of IndexedDB's methods fails until `stopRefusing` is called.
function refuse(type, method, way) {
  const { prototype } = window[type];
  const working = prototype[method];
  window.stopRefusing = () => void (prototype[method] = working);
  prototype[method] = function () {
    if (way === "throws") throw new DOMException("refused", "QuotaExceededError");
    this.transaction.abort();
  };
}

const refusals = [
  ["IDBObjectStore", "put", "throws"],
  ["IDBObjectStore", "put", "aborts"],
  ["IDBDatabase", "transaction", "throws"],
];

playing("however an entry is refused, it's reported, and the same page stores the next", desktop, async (tab) => {
  await playUntilNoon(tab);
  await tab.settleDiary();
  await onDisk(tab, fillToAThousand);
  for (const refusal of refusals) {
    await startAfresh(tab, "inga-1");
    const before = await countStored(tab);
    await tab.run(refuse, ...refusal);
    await playUntilNoon(tab);
    await tab.until(() => all(".notice").length > 0);
    await pause(300);
    await tab.run(() => stopRefusing());
    assert.equal(await countStored(tab), before, refusal.join(" "));

    await tab.click("See the noon map");
    await tab.click("This tree again");
    await tab.until(() => all(".hole").length > 0);
    await playUntilNoon(tab);

    // The page takes two seconds to decide that an entry is missing.
    await pause(2500);
    assert.equal(await countStored(tab), before + 1, refusal.join(" "));
    assert.equal((await tab.texts(".notice")).length, 1, refusal.join(" "));
  }
});

const blocksSiteData = { profile: { default_content_setting_values: { cookies: 2 } } };

playing("a diary that can't be read isn't called empty", { preferences: blocksSiteData }, async (tab) => {
  await tab.click("Diary");
  await tab.until(() => all(".leaf .alert").length > 0);
  assert.deepEqual(await tab.texts(".leaf .alert"), ["This browser wouldn't let your diary be read."]);
  assert.doesNotMatch((await tab.texts(".leaf"))[0], /No mornings yet/);
});
