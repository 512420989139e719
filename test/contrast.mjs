#!/usr/bin/env node
// With the system's colors forced, each mark has to stand out. Stet's page tests can't force them, or
// read a pixel. A mark is measured by taking it away, and comparing the pictures before and after.
import assert from "node:assert/strict";
import { withTab } from "./lib/chromium.mjs";

// These are WCAG's least contrasts.
const forText = 4.5;
const forShapes = 3;

// A mark needs this many pixels that have the contrast.
const leastPixels = 15;

// This runs in the page. For each match, it counts the pixels in or just around it that differ enough.
async function countPixels(selector, pictures, contrast) {
  const [before, after] = await Promise.all(pictures.map(async (png) => {
    const bytes = Uint8Array.from(atob(png), (letter) => letter.charCodeAt(0));
    const context = new OffscreenCanvas(innerWidth, innerHeight).getContext("2d");
    context.drawImage(await createImageBitmap(new Blob([bytes])), 0, 0);
    return context;
  }));
  const linear = (it) => (it <= 10 ? it / 3294.6 : ((it / 255 + 0.055) / 1.055) ** 2.4);
  const light = (data, at) =>
    0.05 + 0.2126 * linear(data[at]) + 0.7152 * linear(data[at + 1]) + 0.0722 * linear(data[at + 2]);

  return [...document.querySelectorAll(selector)].map((element) => {
    const { x, y, width, height } = element.getBoundingClientRect();
    const [a, b] = [before, after].map((it) => it.getImageData(x - 4, y - 4, width + 8, height + 8).data);
    let count = 0;
    for (let at = 0; at < a.length; at += 4) {
      const ratio = light(a, at) / light(b, at);
      if (Math.max(ratio, 1 / ratio) >= contrast) count++;
    }

    return count;
  });
}

// Whether each match loses a clear mark when `change` is called on it. That's then undone.
async function standsOut(tab, selector, change, contrast) {
  const picture = async () => (await tab.send("Page.captureScreenshot")).data;
  const before = await picture();
  await tab.run(`(selector) => {
    window.changed = [...document.querySelectorAll(selector)].map((it) => [it, it.getAttribute("class")]);
    for (const [element] of changed) (${change})(element);
  }`, selector);
  const after = await picture();
  await tab.run(() => changed.forEach(([it, names]) => it.setAttribute("class", names ?? "")));
  return (await tab.run(countPixels, selector, [before, after], contrast)).map((it) => it >= leastPixels);
}

async function addStyles(tab, css) {
  await tab.run((text) => {
    const sheet = new CSSStyleSheet();
    sheet.replaceSync(text);
    document.adoptedStyleSheets = [sheet];
  }, css);
}

const styles = ".gone { visibility: hidden } * { transition: none !important; animation: none !important }";
const hide = (element) => element.classList.add("gone");
const reopen = (element) => element.classList.remove("closed", "current");

// For each of a row's choices, whether it can be read, and whether it has a line or a ring.
async function readChoices(tab, row) {
  await addStyles(tab, styles);
  const readable = await standsOut(tab, `${row} .chip > svg`, hide, forText);

  // Otherwise a letter that had only faded would count as marked.
  await addStyles(tab, `${styles} .chip > svg > * { visibility: hidden }`);
  return { readable, marked: await standsOut(tab, `${row} .wish`, reopen, forShapes) };
}

for (const theme of ["dark", "light"]) {
  await withTab(async (tab) => {
    const features = [
      { name: "forced-colors", value: "active" },
      { name: "prefers-color-scheme", value: theme },
    ];
    await tab.send("Emulation.setEmulatedMedia", { features });
    await tab.send("Emulation.setDeviceMetricsOverride", {
      width: 1280,
      height: 800,
      deviceScaleFactor: 1,
      mobile: false,
    });

    // Junior wants the wheel, F, G and E, and is in G.
    await tab.openGig(8);
    assert.deepEqual({ theme, ...(await readChoices(tab, ".riders li.who-junior")) }, {
      theme,
      readable: [true, true, true, true],
      marked: [true, false, true, false],
    });
  });
}
