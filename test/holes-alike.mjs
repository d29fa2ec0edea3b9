#!/usr/bin/env node
// Plays a whole morning on each species, and checks that no hole ever looks different from another.
// It's a script because a page test can't list an element's attributes, or read its computed style.
import assert from "node:assert/strict";
import { describe } from "node:test";
import { playing } from "./support/player.mjs";

// This runs in the page, and gives it the checks that the steps below call.
function installChecks() {
  function check(holds, problem) {
    if (!holds) throw new Error(`at ${texts(".clock strong")}, ${problem}`);
  }

  // From here on the page draws a frame only when it's told to, so every run sees the same ones.
  let waiting = [], now = 0;
  window.requestAnimationFrame = (callback) => waiting.push(callback);
  async function drawFrame() {
    now += 300;
    for (const callback of waiting.splice(0)) callback(now);
    await new Promise((resolve) => setTimeout(resolve));
  }

  // Every attribute and style of an element, and of all that's inside it.
  function lookOf(element, path) {
    const style = getComputedStyle(element);

    // This one is measured from the shape of a number's digit.
    const names = [...style].filter((name) => element.tagName !== "text" || name !== "perspective-origin");
    return [
      [`${path} tag`, element.tagName],
      [`${path} text`, element.textContent.replace(/^[1-9]$/, "a key's number")],
      ...[...element.attributes].map(({ name, value }) => [`${path} [${name}]`, value]),
      ...names.map((name) => [`${path} ${name}`, style.getPropertyValue(name)]),
      ...[...element.children].flatMap((child, i) => lookOf(child, `${path}.${i}`)),
    ];
  }

  // These say where a hole is, and whether she's at it. play.tests checks their values.
  const ofPlace = ["hole transform", "hole [transform]", "hole [aria-label]", "hole [aria-disabled]"];
  const usualLooks = new Map();
  function compareHole(hole, state) {
    const look = new Map(lookOf(hole, "hole"));
    if (!usualLooks.has(state)) usualLooks.set(state, look);
    const usualLook = usualLooks.get(state);
    for (const name of new Set([...look.keys(), ...usualLook.keys()])) {
      if (ofPlace.includes(name)) continue;
      if (hole.ariaDisabled === "true" && name.endsWith(" cursor")) continue;
      const [its, usual] = [look.get(name), usualLook.get(name)];
      check(its === usual, `"${hole.ariaLabel}", ${state}, has ${name}: ${its}, and not ${usual}`);
    }
  }

  function compareHoles() {
    for (const hole of all(".hole")) compareHole(hole, "left alone");
    const extras = all(":not(.scene) > .hole, .hole ~ :not(.hole, :has(> .gauge))");
    check(extras.length === 0, "something is drawn round a hole, or over it");
  }

  async function settle() {
    await drawFrame();
    for (const hole of all(".hole")) {
      for (const fade of hole.getAnimations({ subtree: true })) fade.finish();
    }
  }

  const isLit = (hole) => getComputedStyle(hole.querySelector(".halo")).opacity === "1";

  async function compareHovered(label) {
    await settle();
    check(isLit(control(label)), `"${label}" doesn't show that it's hovered`);
    compareHole(control(label), "hovered");
  }

  async function compareFromKeyboard(labels) {
    await settle();
    const inReach = labels.map(control);
    const title = document.querySelector("h1");
    title.dispatchEvent(new KeyboardEvent("keydown", { key: "Tab", bubbles: true }));
    const place = (hole) => hole.transform.baseVal[0].matrix;
    const fromLeft = all(".hole").sort((a, b) => place(a).e - place(b).e || place(a).f - place(b).f);
    for (const hole of inReach) {
      hole.focus();
      await settle();
      check(isLit(hole), `"${hole.ariaLabel}" doesn't show that it has the focus`);
      check(hole.textContent === `${fromLeft.indexOf(hole) + 1}`, `"${hole.ariaLabel}" is misnumbered`);
      compareHole(hole, "focused");
      hole.blur();
    }

    await settle();
    for (const hole of inReach) compareHole(hole, "numbered");
    title.dispatchEvent(new PointerEvent("pointerdown", { bubbles: true }));
    title.dispatchEvent(new PointerEvent("pointerup", { bubbles: true }));
    await settle();
  }

  // From one landmark the whole trunk always looks the same, whatever has been drunk since.
  // Returns whether she has been here before.
  const views = new Map();
  function compareWithLastTimeHere() {
    const [here] = texts(".remark strong");
    const view = document.querySelector(".scene").cloneNode(true);
    const earlier = views.get(here);
    check(!earlier || view.isEqualNode(earlier), `the trunk has changed since "${here}"`);
    views.set(here, view);
    return earlier !== undefined;
  }

  // Compares the holes at each frame until she has landed. Returns how many she was in the air for.
  async function watchLeap() {
    const [before] = texts(".clock");
    await drawFrame(); // A leap's first frame only starts its clock.
    for (let framesInAir = 0; ; framesInAir++) {
      check(framesInAir < 20, "she never landed");
      await drawFrame();
      compareHoles();
      if (texts(".clock")[0] !== before) return framesInAir;
    }
  }

  window.checks = { compareHoles, compareHovered, compareFromKeyboard, compareWithLastTimeHere, watchLeap };
}

// Neither the pointer nor the keyboard can find out anything about a hole without a hop.
async function probeHoles(tab) {
  const labels = await tab.holesInReach();
  for (const label of labels) {
    await tab.hover(`[aria-label="${label}"]`);
    await tab.run((label) => checks.compareHovered(label), label);
  }

  await tab.hover("h1");
  await tab.run((labels) => checks.compareFromKeyboard(labels), labels);
}

async function playAndCompare(tab, noon) {
  await tab.run(installChecks);
  await tab.run(() => checks.compareHoles());
  let framesInAir = 0, revisits = 0;
  for (let made = 0; made < noon; made++) {
    if (made % 11 === 0) await probeHoles(tab);
    const isCircling = made % 5 >= 3;
    const choices = isCircling ? ["Circle left", "Circle right"] : await tab.holesInReach();
    await tab.click(choices[Math.floor((made * made) / 7) % choices.length]);
    framesInAir += await tab.run(() => checks.watchLeap());

    // At noon the view does change, since every hole is disabled.
    if (isCircling && made + 1 < noon && (await tab.run(() => checks.compareWithLastTimeHere()))) revisits += 1;
  }

  assert.equal(await tab.hopsLeft(), 0);
  assert.ok(framesInAir >= noon, "too few frames were seen in mid-hop");
  assert.ok(revisits >= 3, "too few landmarks were visited twice");
}

const mornings = [
  { tree: "inga-1", width: 1280, height: 800, noon: 36 },
  { tree: "cedro-7", width: 800, height: 390, noon: 45 },
  { tree: "kapok-42", width: 390, height: 800, noon: 60 },
];

describe("no hole ever looks different from another", { concurrency: true }, () => {
  for (const { noon, ...setup } of mornings) playing(setup.tree, setup, (tab) => playAndCompare(tab, noon));
});
