#!/usr/bin/env node
// Tries the diary on Chromium's own storage: with 1,000 Kapok entries, and with writes that fail.
// It's a script because a page test's clock isn't real, and its storage fails in only one way.
import assert from "node:assert/strict";
import { runInPage } from "./support/chromium.mjs";

async function fillAndTime() {
  const pause = (ms = 0) => new Promise((resolve) => setTimeout(resolve, ms));
  const answer = (request) => new Promise((resolve) => (request.onsuccess = () => resolve(request.result)));

  // The page is loaded in a frame, so that it can be loaded again while this goes on.
  let page;
  const all = (selector) => [...page.document.querySelectorAll(selector)];
  const texts = (selector) => all(selector).map((element) => element.textContent);
  const click = (element) => element.dispatchEvent(new page.MouseEvent("click", { bubbles: true }));
  const press = (text) => click(all("button").find((button) => button.textContent === text));

  async function until(condition) {
    const deadline = performance.now() + 60_000;
    while (!condition()) {
      if (performance.now() > deadline) throw new Error(`it never came true that ${condition}`);
      await pause();
    }
  }

  async function load(tree) {
    document.querySelector("iframe")?.remove();
    sessionStorage.clear();
    localStorage.removeItem("morning");
    localStorage.setItem("sound", "false");
    const frame = Object.assign(document.createElement("iframe"), { src: `/?tree=${tree}`, width: 1200, height: 800 });
    await new Promise((resolve) => (document.body.appendChild(frame).onload = resolve));
    page = frame.contentWindow;
    await until(() => all(".hole").length > 0);

    // A leap ends at its second frame, so a hop takes only as long as its work.
    let now = 0;
    page.requestAnimationFrame = (callback) => setTimeout(() => callback((now += 500)));
  }

  async function timed(start, isDone) {
    const began = performance.now();
    start();
    await until(isDone);
    page.document.body.getBoundingClientRect();
    return Math.round(performance.now() - began);
  }

  // Returns how long each hop took. She stops to think before the last.
  async function playUntilNoon() {
    const times = [];
    while (all("[aria-label^=Circle]").length > 0) {
      const [clock] = texts(".clock span");
      if (clock === "1 hop to noon") await pause(200);
      const holes = all(".hole:not([aria-disabled=true])");
      const hole = holes[(times.length * 5) % holes.length];
      times.push(await timed(() => click(hole), () => texts(".clock span")[0] !== clock));
    }

    return times;
  }

  const files = async (mode) =>
    (await answer(indexedDB.open("stet-files/"))).transaction("files", mode).objectStore("files");

  async function countStored() {
    await pause(300);
    return answer((await files("readonly")).count());
  }

  async function timeHops(trees) {
    const mornings = [];
    for (const tree of trees) {
      await load(tree);
      mornings.push(await playUntilNoon());
      await countStored();
    }

    const sorted = mornings.flat().sort((a, b) => a - b);
    return { usual: sorted[sorted.length >> 1], last: Math.min(...mornings.map((times) => times.at(-1))) };
  }

  await until(() => document.querySelector("header"));
  const hopsBefore = await timeHops([1, 2, 3, 4, 5].map((seed) => `kapok-${seed}`));

  // The latest, which the diary has to review, are repeats of those five. The rest are each on a
  // tree of their own, where she only circled.
  const played = await answer((await files("readonly")).getAll());
  const store = await files("readwrite");
  for (let i = 5; i < 1000; i++) {
    const entry = JSON.parse(played[i % 5].body);
    const idle = { tree: { species: "kapok", seed: i + 1 }, hops: Array(60).fill("circle_left"), drops: 0, score: 0 };
    const changes = i < 900 ? { ...idle, order: i } : { order: Date.now() };
    store.put({ ...played[0], key: `diary/${i}`, body: JSON.stringify({ ...entry, ...changes }) });
  }

  await countStored();
  const openings = [];
  for (let i = 0; i < 3; i++) {
    await load("kapok-1");
    openings.push(await timed(() => press("Diary"), () => all(".mornings tbody button").length === 25));
  }

  const shown = texts(".trend .title p, .alert");
  const hopsAfter = await timeHops(["kapok-1", "kapok-2", "kapok-3"]);

  // After each kind of refusal, the same page has to store the next morning.
  const refuse = () => { throw new page.DOMException("refused", "QuotaExceededError"); };
  const refusals = [
    ["IDBObjectStore", "put", refuse],
    ["IDBObjectStore", "put", function () { this.transaction.abort(); }],
    ["IDBDatabase", "transaction", refuse],
  ];
  const afterRefusals = [];
  for (const [type, method, failing] of refusals) {
    await load("inga-1");
    const before = await countStored();
    const working = page[type].prototype[method];
    page[type].prototype[method] = failing;
    await playUntilNoon();
    await until(() => all(".notice").length > 0);
    const addedMeanwhile = (await countStored()) - before;
    page[type].prototype[method] = working;
    press("See the noon map");
    await until(() => all(".noon").length > 0);
    press("This tree again");
    await until(() => all(".hole").length > 0);
    await playUntilNoon();
    await pause(2500);
    afterRefusals.push([addedMeanwhile, (await countStored()) - before, all(".notice").length]);
  }

  return { hopsBefore, hopsAfter, openings, shown, afterRefusals };
}

const found = await runInPage({ address: "/", width: 1280, height: 900 }, fillAndTime);
console.log(found);
assert.deepEqual(found.shown, ["900 first climbs"]);
assert.ok(Math.min(...found.openings) < 1000, "the diary took over a second to open");
assert.deepEqual(found.afterRefusals, Array(3).fill([0, 1, 1]));

// This allows for a busy machine. Reading the diary at a hop would add 100 ms or more.
for (const kind of ["usual", "last"]) {
  assert.ok(found.hopsAfter[kind] <= found.hopsBefore[kind] * 2 + 30, `the ${kind} hop got slower`);
}
