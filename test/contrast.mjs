#!/usr/bin/env node
// With the system's colors forced, each mark has to stand out. A mark is measured by taking it
// away, and comparing the pictures before and after.
import assert from "node:assert/strict";
import { isDeepStrictEqual } from "node:util";
import { withTab } from "./lib/chromium.mjs";

// These are WCAG's least contrasts.
const forText = 4.5;
const forShapes = 3;

// A mark needs this many pixels that have the contrast.
const leastPixels = 15;

const faults = new Set();

// This runs in the page. It counts the pixels in or just around each match that differ enough.
async function countPixels(selector, pictures, contrast) {
  const [before, after] = await Promise.all(pictures.map(async (png) => {
    const bytes = Uint8Array.from(atob(png), (letter) => letter.charCodeAt(0));
    const context = new OffscreenCanvas(innerWidth, innerHeight).getContext("2d");
    context.drawImage(await createImageBitmap(new Blob([bytes])), 0, 0);
    return context;
  }));
  const linear = (it) => (it <= 10 ? it / 3294.6 : ((it / 255 + 0.055) / 1.055) ** 2.4);
  const light = (rgba, at) => 0.05
    + 0.2126 * linear(rgba[at]) + 0.7152 * linear(rgba[at + 1]) + 0.0722 * linear(rgba[at + 2]);

  return [...document.querySelectorAll(selector)].map((element) => {
    const { x, y, width, height } = element.getBoundingClientRect();
    const [a, b] = [before, after]
      .map((it) => it.getImageData(x - 4, y - 4, width + 8, height + 8).data);
    let count = 0;
    for (let at = 0; at < a.length; at += 4) {
      const ratio = light(a, at) / light(b, at);
      if (Math.max(ratio, 1 / ratio) >= contrast) count++;
    }

    return count;
  });
}

// Whether each match loses a clear mark when `change` is called on it. That's then undone.
async function standsOut(tab, selector, change, contrast) {
  const before = await tab.picture();
  await tab.run(`(selector) => {
    window.classes = [...document.querySelectorAll("*")]
      .map((it) => [it, it.getAttribute("class")]);
    document.querySelectorAll(selector).forEach(${change});
  }`, selector);
  const after = await tab.picture();
  await tab.run(() => classes.forEach(([it, names]) => it.setAttribute("class", names ?? "")));
  const counts = await tab.run(countPixels, selector, [before, after], contrast);
  return counts.map((count) => count >= leastPixels);
}

async function addStyles(tab, css) {
  await tab.run((text) => {
    const sheet = new CSSStyleSheet();
    sheet.replaceSync(text);
    document.adoptedStyleSheets = [sheet];
  }, css);
}

const styles = `
  .gone { visibility: hidden }
  * { transition: none !important; animation: none !important }
`;
const hide = (element) => element.classList.add("gone");
const reopen = (chip) => chip.closest(".wish").classList.remove("closed", "current");

// For each of a row's choices, whether it can be read, and whether it has a line or a ring.
async function readChoices(tab, row) {
  await addStyles(tab, styles);
  const readable = await standsOut(tab, `${row} .chip > svg`, hide, forText);

  // Otherwise a letter that had only faded would count as marked.
  await addStyles(tab, `${styles} .chip > svg > * { visibility: hidden }`);
  return { readable, marked: await standsOut(tab, `${row} .chip`, reopen, forShapes) };
}

// What a screen reader is told of a choice says whether it's closed.
async function checkList(tab, theme) {
  const { readable, marked } = await readChoices(tab, ".riders");
  const choices = await tab.run(() =>
    [...document.querySelectorAll(".wish .sr-only")].map((it) => it.textContent));
  assert(choices.length > 0);
  for (const [index, choice] of choices.entries()) {
    if (!readable[index]) faults.add(`${theme}: a choice can't be read`);
    if (marked[index] !== choice.includes("(")) faults.add(`${theme}: a choice is wrongly marked`);
  }
}

async function checkMarks(tab, theme, selector, change, contrast) {
  await addStyles(tab, styles);
  const found = await standsOut(tab, selector, change, contrast);
  assert(found.length > 0);
  if (found.includes(false)) faults.add(`${theme}: ${selector} doesn't stand out`);
}

async function checkTheme(tab, theme) {
  const features = [
    { name: "forced-colors", value: "active" },
    { name: "prefers-color-scheme", value: theme },
  ];
  const window = { width: 1000, height: 700, deviceScaleFactor: 1, mobile: false };
  await tab.send("Emulation.setEmulatedMedia", { features });
  await tab.send("Emulation.setDeviceMetricsOverride", window);

  // Junior wants the wheel, F, G and E, and is in G.
  await tab.openGig(8);
  const junior = await readChoices(tab, ".riders li.who-junior");
  const right = { readable: [true, true, true, true], marked: [true, false, true, false] };
  if (!isDeepStrictEqual(junior, right)) faults.add(`${theme}: Junior's row is wrong`);

  for (let number = 1; number <= 12; number++) {
    await tab.openGig(number);
    await checkList(tab, theme);
  }

  // Following gig 3's hints previews moves, fills a lap and earns stars.
  await tab.openGig(3);
  while (await tab.run(() => document.querySelector(".result") === null)) {
    await tab.click(".tools button:last-child");
    await tab.waitFor(".hinted");
    await checkList(tab, theme);
    await checkMarks(tab, theme, ".hinted", (it) => it.classList.remove("hinted"), forShapes);
    await tab.click(".hinted");
  }

  // The current gig's ticket has colors of its own.
  for (const number of [3, 4]) {
    await tab.openGig(number);
    await tab.click("[aria-label='Set list']");
    await checkMarks(tab, theme, ".ticket > :not(.stars)", hide, forText);
    await checkMarks(tab, theme, ".earned", (it) => it.classList.remove("earned"), forShapes);
  }

  await tab.click(".your-gigs header button");
  await tab.waitFor(".par.found");
  await checkMarks(tab, theme, "[aria-label='Move Cleo']", hide, forShapes);
}

await Promise.all(["dark", "light"].map((theme) => withTab((tab) => checkTheme(tab, theme))));
assert.deepEqual([...faults].sort(), []);
