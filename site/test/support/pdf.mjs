// Reads just enough of a PDF that Chromium wrote to say what's on each of its pages.
import { inflateSync } from "node:zlib";

// Each page's letters, with no spaces between them, and whether it has a gradient.
export function pagesOf(pdf) {
  const found = pdf.toString("latin1").matchAll(/(\d+) 0 obj\n(.*?)\nendobj/gs);
  const objects = new Map([...found].map(([, id, body]) => [id, body]));
  const linked = (object, key) => objects.get(object.match(`/${key} (\\d+) 0 R`)[1]);
  const having = (mark) => [...objects.values()].filter((it) => it.includes(mark));
  const fonts = new Map(having("/ToUnicode ").map((it) => [it, lettersOf(linked(it, "ToUnicode"))]));

  return having("/Type /Page\n").map((page) => {
    let text = "";
    let letters;
    const steps = contents(linked(page, "Contents")).matchAll(/\/(F\d+) \S+ Tf|<(\w+)> Tj/g);
    for (const [, font, glyphs] of steps) {
      if (font) letters = fonts.get(linked(page, font));
      else for (const glyph of glyphs.match(/..../g)) text += letters.get(parseInt(glyph, 16));
    }

    return { text: squeezed(text), hasGradient: page.includes("/Pattern") };
  });
}

// Lines break at different places on different paper, and a font may join "fi" into one letter.
export function squeezed(text) {
  return text.normalize("NFKC").replace(/\s/g, "").toLowerCase();
}

function contents(object) {
  const packed = object.match(/stream\n(.*)\nendstream/s)[1];
  return inflateSync(Buffer.from(packed, "latin1")).toString("latin1");
}

// A font lists its glyphs' letters one at a time, and in ranges.
function lettersOf(table) {
  const letters = new Map();
  const rows = contents(table).matchAll(/^<(\w+)> (?:<(\w+)> )?<(\w+)>$/gm);
  for (const [, first, last, codes] of rows) {
    const [from, to] = [parseInt(first, 16), parseInt(last ?? first, 16)];
    const units = codes.match(/..../g).map((it) => parseInt(it, 16));
    for (let glyph = from; glyph <= to; glyph++) {
      letters.set(glyph, String.fromCharCode(...units.map((it) => it + glyph - from)));
    }
  }

  return letters;
}
