#!/usr/bin/env node
// Has Chromium refuse the clipboard. It's a script because a page test's clipboard always works.
import assert from "node:assert/strict";
import { setTimeout as pause } from "node:timers/promises";
import { laps, playing } from "./support/player.mjs";

playing("a challenge that can't be copied shows its whole link, and that stays", async (tab) => {
  await tab.call("Browser.setPermission", { permission: { name: "clipboard-write" }, setting: "denied" });
  await tab.hop(laps);
  await tab.click("See the noon map");
  await tab.click("Challenge a friend");
  await tab.until(() => all(".toast").length > 0);

  // The cross is the button that closes it.
  const expected = [`This browser wouldn't copy the link, which is ${tab.origin}/?tree=inga-1×`];
  assert.deepEqual(await tab.texts(".toast"), expected);
  await pause(10_000);
  assert.deepEqual(await tab.texts(".toast"), expected);
});
