#!/usr/bin/env node
// Prints histories in Chromium, and reads where their pages break. A page test has no pages.
import assert from "node:assert/strict";
import { host, openTab, quit } from "./support/chromium.mjs";
import { pagesOf, squeezed } from "./support/pdf.mjs";

// Every year of a game moves the breaks. The last two have the longest name and the tallest tree.
const games = [
  "11-6.1.fbs-2.3.ffsb-5.8.fbfs-9.10.fssfb-7.11.fssbf-4.12.fsssfb-14.0.fffbsf",
  "11-1.2.ffbf-0.9.fsb-8.10.fbss",
  "11-1.3.ffbf-6.7.fssb-5.0.fffssb-4.9.fsfb-11.10.fbsf-12.2.fbfs-13.8.ffbsffs-15.14.fssb",
  "4294967295-2.3.fsbs-0.9.fbf-1.5.sfsb-6.10.ffsffb-14.12.fbs-13.4.ffbs-15.16.fsssfb" +
    "-8.17.fssbss-7.11.sfb-19.21.fssfffb",
].flatMap((game) => game.split("-").map((_, years, parts) => parts.slice(0, years + 1).join("-")));

// The sizes are in inches. Wide margins also stand in for fonts that take more room.
const a4 = { paperWidth: 8.27, paperHeight: 11.69 };
const letter = { paperWidth: 8.5, paperHeight: 11 };
const wide = { marginTop: 1, marginRight: 1, marginBottom: 1, marginLeft: 1 };
const papers = {
  "A4": a4,
  "A4 in landscape": { ...a4, landscape: true },
  "A4 in landscape, with wide margins": { ...a4, ...wide, landscape: true },
  "Letter": letter,
  "Letter in landscape": { ...letter, landscape: true },
};

const numerals = ["I", "II", "III", "IV", "V", "VI", "VII", "VIII"];

// This runs in the page. A chapter's first lines are the start of its first paragraph or entry, or
// its whole picture. The foreword's initial is drawn apart, so each piece's first letter is left off.
function readBooklet() {
  const words = (element) =>
    [element, ...element.querySelectorAll("*")]
      .filter((it) => !it.closest("svg, button, .sr-only"))
      .flatMap((it) => [...it.childNodes].filter((node) => node.nodeType === Node.TEXT_NODE))
      .map((node) => node.data.slice(1, 120));

  return {
    cover: words(document.querySelector(".cover")),
    chapters: [...document.querySelectorAll(".chapter")].map((chapter) => ({
      title: chapter.querySelector("h2").textContent,
      firstLines: words(chapter.querySelector("p, li, dl > div, article, figure")),
    })),
  };
}

function faultsIn(pages, { cover, chapters }) {
  const hasAll = (page, pieces) => pieces.every((it) => page.text.includes(squeezed(it)));
  const faults = [];

  // Only the cover's background is a gradient.
  const isCoverWhole = pages.every((page, i) => page.hasGradient === (i === 0));
  if (!isCoverWhole || !hasAll(pages[0], cover)) faults.push("the cover isn't all on page 1");

  for (const [i, { title, firstLines }] of chapters.entries()) {
    const page = pages.find((it) => hasAll(it, [`Chapter ${numerals[i]} ${title}`]));
    if (!page) faults.push(`"${title}" is parted from its number`);
    else if (!hasAll(page, firstLines)) faults.push(`"${title}" is parted from its first lines`);
  }

  return faults;
}

try {
  const { origin } = await host("/");
  const faults = [];
  for (const game of new Set(games)) {
    const tab = await openTab(`${origin}/?history=${game}`);
    const booklet = await tab.waitFor(`document.querySelector(".booklet") && (${readBooklet})()`);
    assert(booklet.chapters.length >= 5 && booklet.chapters.every((it) => it.firstLines.length > 0));
    for (const [name, paper] of Object.entries(papers)) {
      const pages = pagesOf(await tab.print({ ...paper, printBackground: true }));
      faults.push(...faultsIn(pages, booklet).map((it) => `${game}, on ${name}: ${it}`));
    }

    await tab.close();
  }

  assert.deepEqual(faults, []);
} finally {
  await quit();
}
