#!/usr/bin/env node
// Reads the page's pixels in light and dark high contrast, which a page test can't turn on.
import { setTimeout as sleep } from "node:timers/promises";
import { withChromium } from "./support/chromium.mjs";

// The builder's route through the first set. Ola arrives on its first stroke, and Rory on the next.
const route = [[-45, 70], [-63, 70], [36, 38], [-126, 53]];

// These are WCAG's least contrasts.
const forText = 4.5;
const forShapes = 3;

async function openGame(openTab, scheme, strokes) {
  const tab = await openTab();
  const size = { width: 1366, height: 768, deviceScaleFactor: 1, mobile: false };
  await tab.send("Emulation.setDeviceMetricsOverride", size);
  await tab.send("Emulation.setEmulatedMedia", {
    features: [
      { name: "forced-colors", value: "active" },
      { name: "prefers-color-scheme", value: scheme },
      { name: "prefers-reduced-motion", value: "reduce" },
    ],
  });
  const card = route.slice(0, strokes).map(([angle, strength]) => ({ angle, strength }));
  const progress = JSON.stringify({ cards: [[1, card]] });
  await tab.send("Page.enable");
  await tab.send("Page.addScriptToEvaluateOnNewDocument", { source: `localStorage.progress = '${progress}'` });
  await tab.visit("/?set=1");
  await tab.until(() => document.querySelector(".scorecard td") !== null);
  return tab;
}

async function press(tab, name) {
  await tab.run((name) => {
    const buttons = [...document.querySelectorAll("button")];
    buttons.find((it) => (it.ariaLabel ?? it.textContent) === name).click();
  }, name);
  await sleep(300);
}

// This runs in the page. For each match, it gives the brightness of every pixel, leaving out an edge
// of `inset` pixels.
async function readPixels(picture, selector, inset) {
  const bytes = Uint8Array.from(atob(picture), (it) => it.charCodeAt(0));
  const bitmap = await createImageBitmap(new Blob([bytes]));
  const pen = new OffscreenCanvas(bitmap.width, bitmap.height).getContext("2d");
  pen.drawImage(bitmap, 0, 0);
  const linear = (it) => (it <= 10 ? it / 3294 : ((it / 255 + 0.055) / 1.055) ** 2.4);
  return [...document.querySelectorAll(selector)].map((element) => {
    const { x, y, width, height } = element.getBoundingClientRect();
    const { data } = pen.getImageData(x + inset, y + inset, width - 2 * inset, height - 2 * inset);
    const pixels = Array.from({ length: data.length / 4 }, (_, i) => {
      const [red, green, blue] = [0, 1, 2].map((channel) => linear(data[4 * i + channel]));
      return 0.2126 * red + 0.7152 * green + 0.0722 * blue;
    });
    return { name: element.ariaLabel ?? element.textContent, pixels };
  });
}

const contrast = (one, other) => (Math.max(one, other) + 0.05) / (Math.min(one, other) + 0.05);

// Gives each match's pixels, and the commonest of them as its ground.
async function look(tab, selector, inset = 4) {
  const { data } = await tab.send("Page.captureScreenshot");
  const found = await tab.run(readPixels, data, selector, inset);
  if (found.length === 0) throw Error(`Nothing matches ${selector}`);
  return found.map(({ name, pixels }) => {
    const groups = [...Map.groupBy(pixels, (it) => it).values()];
    return { name, pixels, ground: groups.reduce((most, it) => (it.length > most.length ? it : most))[0] };
  });
}

const countInk = (pixels, ground, least) => pixels.filter((it) => contrast(it, ground) >= least).length;
const isLegible = ({ pixels, ground }) => countInk(pixels, ground, forText) >= 15;

async function checkSound(tab, expect) {
  const [on] = await look(tab, "[aria-label=Sound]");
  await press(tab, "Sound");
  const [off] = await look(tab, "[aria-label=Sound]");
  expect(isLegible(on), "Sound can be seen when it's on");
  expect(isLegible(off), "Sound can be seen when it's off");
  expect(contrast(on.ground, off.ground) >= forShapes, "Sound's on and off are distinct");
}

async function checkJourney(tab, expect) {
  const [{ ground }] = await look(tab, ".scorecard");

  // A stroke is a bar, an arrival is a ring, and a wait is a dot.
  function kind({ pixels }) {
    const share = countInk(pixels, ground, forShapes) / pixels.length;
    return share > 0.7 ? "stroke" : share > 0.25 ? "arrival" : share > 0.05 ? "wait" : "nothing";
  }

  const journeys = { marge: "stroke stroke", ola: "arrival wait", rory: "stroke arrival" };
  for (const [member, expected] of Object.entries(journeys)) {
    const shown = (await look(tab, `.journey.member-${member} i`, 0)).map(kind).join(" ");
    expect(shown === expected, `${member}'s journey is "${expected}", but it shows "${shown}"`);
  }
}

// Every button that can be pressed is legible, and so is whatever is current in a list, which also
// stands out from the rest.
async function checkScreen(tab, expect, within) {
  // With no more frames, the builder stays on its first stroke.
  await tab.run(() => void (window.requestAnimationFrame = () => 0));
  for (const part of await look(tab, `${within} :is(button:enabled, [aria-current=true])`)) {
    expect(isLegible(part), `"${part.name}" is legible`);
  }

  const isListed = (selector) => document.querySelector(selector) !== null;
  if (!(await tab.run(isListed, `${within} [aria-current=true]`))) return;
  const [current] = await look(tab, `${within} [aria-current=true]`);
  const [other] = await look(tab, `${within} ol > li:last-child`);
  expect(contrast(current.ground, other.ground) >= forShapes, `"${current.name}" stands out`);
}

// Each has how many strokes have been played, and the button that leads to it.
const screens = [
  { strokes: 2, within: "main" },
  { strokes: 4, within: "main" },
  { strokes: 2, button: "Watch the builder", within: "main" },
  { strokes: 2, button: "Start over", within: "dialog" },
  { strokes: 2, button: "Sets", within: "dialog" },
  { strokes: 2, button: "How to play", within: "dialog" },
];

await withChromium(process.env.SITE, async (openTab) => {
  for (const scheme of ["light", "dark"]) {
    function expect(isTrue, what) {
      if (isTrue) return;
      console.error(`Failed in ${scheme} high contrast: ${what}`);
      process.exitCode = 1;
    }

    const tab = await openGame(openTab, scheme, 2);
    await checkJourney(tab, expect);
    await checkSound(tab, expect);
    for (const { strokes, button, within } of screens) {
      const tab = await openGame(openTab, scheme, strokes);
      if (button) await press(tab, button);
      await checkScreen(tab, expect, within);
    }
  }
});
