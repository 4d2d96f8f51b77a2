#!/usr/bin/env node
// Serves the built site from a folder, as a plain file host would, and plays it in Chromium. A page
// test can only serve it from the top.
import assert from "node:assert/strict";
import { host, openTab, quit } from "./support/chromium.mjs";

async function play(folder, file) {
  const { origin, missed } = await host(folder);
  const home = origin + folder + file;
  const tab = await openTab(home);
  await tab.click("Bee Keepers", "Bell Ringers", "Tuesdays", "Hivemaster-Captain", "Fumigating");
  await tab.click("Carry the motion");
  await tab.click("Bee Ringers", "Lawn Bowlers", "Tuesdays", "Hivemaster-Captain-Skip");
  await tab.click("Carry the motion");
  await tab.shows("18 of 51");
  const icon = await tab.waitFor(`document.querySelector("[rel=icon]").href`);
  assert.equal(icon, `${origin}${folder}favicon.svg`);

  await tab.click("Skip to the centenary", "Copy link");
  await tab.shows("The link is copied.");
  const link = await tab.waitFor("navigator.clipboard.readText()");
  assert.equal(link, `${home}?history=n19-11-1.2.ffbf-8.0.ffb`);

  // The page isn't loaded again on the way to the centenary or back, or Redo would be forgotten.
  await tab.click("Go to the game", "Undo a year", "Skip to the centenary", "Go to the game");
  await tab.shows("12 of 51");
  await tab.click("Redo a year");
  await tab.shows("18 of 51");

  const friend = await openTab(link);
  await friend.shows("The Bee Bowlers hold 18 of the town's 51 members.");
  await friend.click("Go to the game");
  await friend.shows("Too many clubs");
  assert.equal(await friend.waitFor("location.href"), home);
  assert.deepEqual(missed, []);
}

try {
  for (const folder of ["/games/society/", "/old%20games/", "/"]) {
    for (const file of ["index.html", ""]) await play(folder, file);
  }
} finally {
  await quit();
}
