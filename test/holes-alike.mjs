#!/usr/bin/env node
// Plays a whole morning on each species, and checks that no hole ever looks different from another.
// It's a script because a page test can't list an element's attributes, or read its computed style.
import assert from "node:assert/strict";
import { runInPage } from "./support/chromium.mjs";

async function playAndCompare() {
  const all = (selector) => [...document.querySelectorAll(selector)];
  let hops = 0, framesInAir = 0, revisits = 0;
  function check(holds, problem) {
    if (!holds) throw new Error(`at hop ${hops}, ${problem}`);
  }

  // The page draws a frame only when it's told to, so every run sees the same ones.
  let waiting = [], now = 0;
  window.requestAnimationFrame = (callback) => waiting.push(callback);
  async function drawFrame() {
    now += 300;
    for (const callback of waiting.splice(0)) callback(now);
    await new Promise((resolve) => setTimeout(resolve));
  }

  // Every attribute and style of an element, and of all that's inside it.
  function lookOf(element, path) {
    const style = getComputedStyle(element);

    // This one is measured from the shape of a number's digit.
    const names = [...style].filter((name) => element.tagName !== "text" || name !== "perspective-origin");
    return [
      [`${path} tag`, element.tagName],
      [`${path} text`, element.textContent.replace(/^[1-9]$/, "a key's number")],
      ...[...element.attributes].map(({ name, value }) => [`${path} [${name}]`, value]),
      ...names.map((name) => [`${path} ${name}`, style.getPropertyValue(name)]),
      ...[...element.children].flatMap((child, i) => lookOf(child, `${path}.${i}`)),
    ];
  }

  // These say where a hole is, and whether she's at it. play.tests checks their values.
  const ofPlace = ["hole transform", "hole [transform]", "hole [aria-label]", "hole [aria-disabled]"];
  const usualLooks = new Map();
  function compareHole(hole, state) {
    const look = new Map(lookOf(hole, "hole"));
    if (!usualLooks.has(state)) usualLooks.set(state, look);
    const usualLook = usualLooks.get(state);
    for (const name of new Set([...look.keys(), ...usualLook.keys()])) {
      if (ofPlace.includes(name)) continue;
      if (hole.ariaDisabled === "true" && name.endsWith(" cursor")) continue;
      const [its, usual] = [look.get(name), usualLook.get(name)];
      check(its === usual, `"${hole.ariaLabel}", ${state}, has ${name}: ${its}, and not ${usual}`);
    }
  }

  function compareHoles() {
    for (const hole of all(".hole")) compareHole(hole, "left alone");
    const extras = all(":not(.scene) > .hole, .hole ~ :not(.hole, :has(> .gauge))");
    check(extras.length === 0, "something is drawn round a hole, or over it");
  }

  async function settle() {
    await drawFrame();
    for (const hole of all(".hole")) {
      for (const fade of hole.getAnimations({ subtree: true })) fade.finish();
    }
  }

  async function hover(element) {
    const { x, y, width, height } = element.getBoundingClientRect();
    moveMouse(JSON.stringify({ x: x + width / 2, y: y + height / 2 }));
    while (!element.matches(":hover")) await drawFrame();
    await settle();
  }

  // Neither the pointer nor the keyboard can find out anything about a hole without a hop.
  async function probeHoles() {
    const inReach = all(".hole:not([aria-disabled=true])");
    const isLit = (hole) => getComputedStyle(hole.querySelector(".halo")).opacity === "1";
    for (const hole of inReach) {
      await hover(hole);
      check(isLit(hole), `"${hole.ariaLabel}" doesn't show that it's hovered`);
      compareHole(hole, "hovered");
    }

    const title = document.querySelector("h1");
    await hover(title);
    title.dispatchEvent(new KeyboardEvent("keydown", { key: "Tab", bubbles: true }));
    const place = (hole) => hole.transform.baseVal[0].matrix;
    const fromLeft = all(".hole").sort((a, b) => place(a).e - place(b).e || place(a).f - place(b).f);
    for (const hole of inReach) {
      hole.focus();
      await settle();
      check(isLit(hole), `"${hole.ariaLabel}" doesn't show that it has the focus`);
      check(hole.textContent === `${fromLeft.indexOf(hole) + 1}`, `"${hole.ariaLabel}" is misnumbered`);
      compareHole(hole, "focused");
      hole.blur();
    }

    await settle();
    for (const hole of inReach) compareHole(hole, "numbered");
    title.dispatchEvent(new PointerEvent("pointerdown", { bubbles: true }));
    title.dispatchEvent(new PointerEvent("pointerup", { bubbles: true }));
    await settle();
  }

  // From one landmark the whole trunk always looks the same, whatever has been drunk since.
  const views = new Map();
  function compareWithLastTimeHere() {
    const here = document.querySelector(".remark strong").textContent;
    const view = document.querySelector(".scene").cloneNode(true);
    if (views.has(here)) {
      check(view.isEqualNode(views.get(here)), `the trunk has changed since "${here}"`);
      revisits += 1;
    }

    views.set(here, view);
  }

  async function hopTo(target) {
    const clock = () => document.querySelector(".clock").textContent;
    const before = clock();
    hops += 1;
    target.dispatchEvent(new MouseEvent("click", { bubbles: true }));
    await drawFrame(); // A leap's first frame only starts its clock.
    while (clock() === before) {
      await drawFrame();
      compareHoles();
      if (clock() === before) framesInAir += 1;
      check(framesInAir < hops * 20, "she never landed");
    }
  }

  while (all(".hole").length === 0) await drawFrame();
  compareHoles();
  const isNoon = () => all("[aria-label^=Circle]").length === 0;
  while (!isNoon()) {
    if (hops % 11 === 0) await probeHoles();
    const isCircling = hops % 5 >= 3;
    const choices = all(isCircling ? "[aria-label^=Circle]" : ".hole:not([aria-disabled=true])");
    await hopTo(choices[Math.floor((hops * hops) / 7) % choices.length]);

    // At noon the view does change, since every hole is disabled.
    if (isCircling && !isNoon()) compareWithLastTimeHere();
  }

  return { hops, framesInAir, revisits };
}

const mornings = [
  { address: "/?tree=inga-1", width: 1280, height: 800, noon: 36 },
  { address: "/?tree=cedro-7", width: 800, height: 390, noon: 45 },
  { address: "/?tree=kapok-42", width: 390, height: 800, noon: 60 },
];

const outcomes = await Promise.allSettled(mornings.map(async (morning) => {
  const played = await runInPage(morning, playAndCompare);
  console.log(morning.address, played);
  assert.equal(played.hops, morning.noon);
  assert.ok(played.framesInAir >= played.hops, "too few frames were seen in mid-hop");
  assert.ok(played.revisits >= 3, "too few landmarks were visited twice");
}));

for (const outcome of outcomes) assert.ifError(outcome.reason);
