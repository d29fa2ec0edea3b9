#!/usr/bin/env node
// Lays the page out with the browser's font size from 16 to 24.
// It's a script because a page test can't change that setting.
import assert from "node:assert/strict";
import { playing } from "./support/player.mjs";

// This runs in the page. A phone zooms out to fit what's too wide, so it's told the screen's size.
function findFaults(width, height, mustFit) {
  const faults = [];
  const boxOf = (element) => element.getBoundingClientRect();
  const overlap = (a, b) => a.left < b.right && b.left < a.right && a.top < b.bottom && b.top < a.bottom;
  const isAcross = (box) => box.left >= 0 && box.right <= width;
  const isOnScreen = (box) => isAcross(box) && box.top >= 0 && box.bottom <= height;

  // For each word that shows, a box for each line that it's on.
  function wordsIn(element) {
    const words = [];
    const walker = document.createTreeWalker(element, NodeFilter.SHOW_TEXT);
    for (let node; (node = walker.nextNode()); ) {
      for (const { 0: word, index } of node.data.matchAll(/\S+/g)) {
        const range = new Range();
        range.setStart(node, index);
        range.setEnd(node, index + word.length);
        words.push([...range.getClientRects()]);
      }
    }

    return words.filter((boxes) => boxes.length > 0);
  }

  const title = wordsIn(all("h1")[0]);
  const lines = new Set(title.flat().map((box) => box.top)).size;
  if (lines > 2) faults.push(`the title has ${lines} lines`);
  if (title.some((boxes) => boxes.length > 1)) faults.push("the title breaks a word");

  const buttons = all(".app > header button");
  const boxes = buttons.map(boxOf);
  if (buttons.length !== 4 || !boxes.every((box) => box.width > 0 && isOnScreen(box))) {
    faults.push("a button of the header is off the screen");
  }

  if (boxes.some((box, i) => [...title.flat(), ...boxes.slice(0, i)].some((other) => overlap(box, other)))) {
    faults.push("parts of the header overlap");
  }

  if (buttons.some((button) => button.scrollWidth > button.clientWidth)) faults.push("a button is too narrow");
  if (document.documentElement.scrollWidth > width) faults.push("the page scrolls sideways");

  for (const panel of all(".tally, .controls, .leaf")) {
    if (panel.scrollWidth > panel.clientWidth) faults.push(`.${panel.className} is too narrow for what's in it`);
  }

  const game = all(".hole [r='24'], .tally p > *, .tally button, .controls button, .remark > *").map(boxOf);
  if (!game.every(isAcross)) faults.push("part of the game is cut off at the side");
  if (mustFit && game.length > 0 && (!game.every(isOnScreen) || document.documentElement.scrollHeight > height)) {
    faults.push("the game has to be scrolled");
  }

  return faults;
}

// README.md gives these limits.
const hasRoom = (size, width, height) =>
  (size <= 16 && height >= 480) ||
  (size <= 20 && width >= 360 && height >= 640) ||
  (width >= 390 && height >= 800);

// Each screen is a font size, a width and a height.
async function faultsOn(tab, screens) {
  const found = [];
  for (const [size, width, height] of screens) {
    await tab.call("Page.setFontSizes", { fontSizes: { standard: size } });
    await tab.resize(width, height);
    const faults = await tab.run(findFaults, width, height, hasRoom(size, width, height));
    found.push(...faults.map((fault) => `size ${size}, ${width} by ${height}: ${fault}`));
  }

  return found;
}

const longestName = { tree: "kapok-99999", isTouch: true };
const phones = [20, 24].flatMap((size) => [[size, 320, 480], [size, 360, 640], [size, 390, 800]]);

playing("the longest name of a tree fits three phones, at sizes 20 and 24", longestName, async (tab) => {
  assert.deepEqual(await faultsOn(tab, phones), []);
});

playing("so do the controls at noon, the diary and an entry", longestName, async (tab) => {
  await tab.hop("<".repeat(60));
  assert.deepEqual(await faultsOn(tab, phones), []);
  await tab.click("Diary");
  await tab.until(() => all(".mornings tbody button").length > 0);
  assert.deepEqual(await faultsOn(tab, phones), []);
  await tab.run(() => all(".mornings tbody button")[0].click());
  assert.deepEqual(await faultsOn(tab, phones), []);
});

const widths = [320, 330, 344, 360, 375, 390, 412, 430, 480, 481, 540, 600, 601, 720, 721, 1024, 1600];

for (const [tree, isTouch] of [["inga-1", true], ["cedro-777", false], ["kapok-99999", true]]) {
  playing(`${tree} fits every width, at each size from 16 to 24`, { tree, isTouch }, async (tab) => {
    for (let size = 16; size <= 24; size++) {
      const screens = widths.map((width) => [size, width, size <= 20 ? 640 : 800]);
      assert.deepEqual(await faultsOn(tab, screens), []);
    }
  });
}

// The remarks and the figures change in length, so the limits are tried after every hop.
playing("a whole morning and its review fit, with larger text", longestName, async (tab) => {
  const limits = [[20, 360, 640], [24, 390, 800], [24, 320, 480]];
  for (let made = 0; (await tab.texts(".clock strong"))[0] !== "12:00"; made++) {
    const holes = await tab.holesInReach();
    await tab.hop([made % 6 === 5 ? ">" : holes[(made * made) % holes.length]]);
    if (made === 30) await tab.press("u");
    assert.deepEqual(await faultsOn(tab, limits), []);
  }

  await tab.click("See the noon map");
  assert.deepEqual(await faultsOn(tab, phones), []);
});
