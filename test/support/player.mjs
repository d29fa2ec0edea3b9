// Plays the game in a tab of Chromium. Holes are named by their letters on Inga 1's noon map.
import assert from "node:assert/strict";
import { test } from "node:test";
import { setTimeout as pause } from "node:timers/promises";
import { withChromium } from "./chromium.mjs";

const labels = {
  A: "Hole below the butterfly",
  B: "Hole below the snail",
  C: "Hole above the frog",
  D: "Hole below the orchid",
  E: "Hole below the cobweb",
  F: "Hole below the fern",
  G: "Hole above the bromeliad",
  H: "Hole below the berries",
  "<": "Circle left",
  ">": "Circle right",
};

export const laps = "ABCDEFGH".repeat(5).slice(0, 36);

// This runs in each page before the game does. Code that a script runs there can use its functions.
function prepare() {
  window.all = (selector) => [...document.querySelectorAll(selector)];
  window.texts = (selector) => all(selector).map((element) => element.textContent);
  window.control = (label) =>
    all("button, [role=button]").findLast((it) => [it.ariaLabel, it.textContent].includes(label));
  window.click = (label) => control(label).dispatchEvent(new MouseEvent("click", { bubbles: true }));

  // A leap ends at its second frame, so a hop takes only as long as its work.
  let now = 0;
  window.requestAnimationFrame = (callback) => setTimeout(() => callback((now += window.isHanging ? 0 : 500)));

  // The browser keeps a page that's left, and this counts how often it has been brought back.
  window.returns = 0;
  addEventListener("pageshow", (event) => {
    if (!event.persisted) return;
    window.isHanging = false;
    returns += 1;
    noteReturn("");
  });
}

async function openPlayer(openTab, screen) {
  const tab = await openTab(screen);
  await tab.call("Page.enable");
  await tab.call("Page.addScriptToEvaluateOnNewDocument", { source: `(${prepare})()` });
  tab.on("Page.javascriptDialogOpening", () => tab.call("Page.handleJavaScriptDialog", { accept: true }));

  let returns = 0;
  await tab.call("Runtime.enable");
  await tab.call("Runtime.addBinding", { name: "noteReturn" });
  tab.on("Runtime.bindingCalled", () => (returns += 1));

  // A page that's being replaced may fail to answer.
  async function until(condition, ...args) {
    const deadline = Date.now() + 30_000;
    while (!(await tab.run(condition, ...args).catch(() => false))) {
      assert.ok(Date.now() < deadline, `it never came true that ${condition}, given ${args}`);
      await pause(5);
    }
  }

  async function navigate(method, params) {
    const showing = () => `${performance.timeOrigin} ${window.returns}`;
    const before = await tab.run(showing);
    await tab.call(method, params);
    await until(`(before) => (${showing})() !== before && document.querySelector("h1") && !location.search`, before);
  }

  async function go(steps) {
    const { currentIndex, entries } = await tab.call("Page.getNavigationHistory");
    await navigate("Page.navigateToHistoryEntry", { entryId: entries[currentIndex + steps].id });
  }

  async function click(label) {
    await until((label) => control(label) !== undefined, label);
    await tab.run((label) => window.click(label), label);
  }

  return {
    ...tab,
    until,
    click,
    visit: (address) => navigate("Page.navigate", { url: new URL(address, tab.origin).href }),
    reload: () => navigate("Page.reload"),
    go,
    back: () => go(-1),
    forward: () => go(1),
    returns: () => returns,
    texts: (selector) => tab.run((selector) => texts(selector), selector),

    // The labels of the holes that she can hop to.
    holesInReach: () => tab.run(() => all(".hole:not([aria-disabled=true])").map((hole) => hole.ariaLabel)),

    hopsLeft: () => tab.run(() => parseInt(texts(".clock span")[0])),

    // Moves the real pointer.
    async hover(selector) {
      const { x, y, width, height } = await tab.run((it) => all(it)[0].getBoundingClientRect().toJSON(), selector);
      await tab.call("Input.dispatchMouseEvent", { type: "mouseMoved", x: x + width / 2, y: y + height / 2 });
      await until((it) => all(it)[0].matches(":hover"), selector);
    },

    async press(key) {
      for (const type of ["keyDown", "keyUp"]) await tab.call("Input.dispatchKeyEvent", { type, key });
    },

    // Each hop is a hole's letter or label, or "<" or ">" for circling.
    async hop(hops) {
      for (const hop of hops) {
        const before = await tab.run(() => texts(".clock")[0]);
        await click(labels[hop] ?? hop);
        await until((before) => texts(".clock")[0] !== before, before);
      }
    },

    // Clicks, and returns the milliseconds until the selector's text has changed and been laid out.
    // That's measured in the page, so that the calls to Chromium don't count.
    timeClick: (label, selector) => tab.run(async (label, selector) => {
      const before = texts(selector).join();
      const began = performance.now();
      window.click(label);
      while (texts(selector).join() === before) {
        if (performance.now() - began > 60_000) throw new Error(`"${label}" never changed ${selector}`);
        await new Promise((resolve) => setTimeout(resolve));
      }

      document.body.getBoundingClientRect();
      return Math.round(performance.now() - began);
    }, label, selector),

    // Begins a hop that can't land until the page has been left and brought back.
    async hangInTheAir() {
      await tab.run(() => (window.isHanging = true));
      await click(labels["<"]);
    },

    // The page asks to be kept open until its entry is on the disk.
    settleDiary: () => until(() => dispatchEvent(new Event("beforeunload", { cancelable: true }))),

    // The tree, the clock, the total, and whether a hop can be taken back.
    morning: () =>
      tab.run(() => [texts("header button")[0], ...texts(".tally strong"), control("Take back")?.disabled === false]),
  };
}

// A test that begins by following a link to a tree, in a Chromium of its own. As with `test`, the
// setup may be left out. Its steps are given the tab, and a function that opens another, blank one.
export function playing(title, setup, steps) {
  if (!steps) return playing(title, {}, setup);
  const { tree = "inga-1", width = 360, height = 640, isTouch = false, preferences = {} } = setup;
  test(title, () => withChromium(preferences, async (openTab) => {
    const openAnother = () => openPlayer(openTab, { width, height, isTouch });
    const tab = await openAnother();
    await tab.visit(`/?tree=${tree}`);
    await steps(tab, openAnother);
  }));
}
