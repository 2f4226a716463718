#!/usr/bin/env node
// Reads the page's pixels with forced colors on, which is what a contrast theme does. It's a script
// because test_tabs can't turn that mode on.
import { withTab } from "./support/chromium.mjs";

const starlite = "Starlite Motel\nHeated pool * Color TV\nAir conditioned rooms\nTruckers welcome";
const deal7 = `sign=${encodeURIComponent(starlite)}&deal=7&rival=friend`;
const sound = "[aria-label=Sound]";
const option = (name) => `.option:has([aria-label="${name}"])`;
const breaker = (circuit) => `[aria-label="Circuit ${circuit}"]`;

// WCAG asks for this much contrast in a control, and between its states.
const leastContrast = 3;

let theme;

function expect(isTrue, complaint) {
  if (isTrue) return;
  console.log(`${theme}: ${complaint}`);
  process.exitCode = 1;
}

const contrast = (a, b) => (Math.max(a, b) + 0.05) / (Math.min(a, b) + 0.05);

// The luminance of each pixel that's wholly inside a box.
function pixelsIn(picture, { left, top, right, bottom }) {
  const pixels = [];
  for (let y = Math.ceil(top); y < Math.floor(bottom); y++) {
    for (let x = Math.ceil(left); x < Math.floor(right); x++) pixels.push(picture(x, y));
  }

  return pixels;
}

const hasContrast = (pixels) => contrast(Math.min(...pixels), Math.max(...pixels)) >= leastContrast;

function boxOf(tab, selector) {
  return tab.run((wanted) => document.querySelector(wanted).getBoundingClientRect().toJSON(), selector);
}

// Makes a change, after which just the `changed` elements should look plainly different.
async function expectChange(tab, change, changed, unchanged = []) {
  const before = await tab.picture();
  await change();
  const after = await tab.picture();
  for (const selector of [...changed, ...unchanged]) {
    const box = await boxOf(tab, selector);
    const [was, now] = [pixelsIn(before, box), pixelsIn(after, box)];
    const share = now.filter((pixel, at) => contrast(pixel, was[at]) >= leastContrast).length / now.length;
    if (changed.includes(selector)) expect(share >= 0.05, `${selector} looks much as it did`);
    else expect(share == 0, `${selector} has changed`);
  }
}

async function checkSound(tab) {
  await tab.visit("", ".front-desk");
  for (const state of ["on", "off"]) {
    expect(hasContrast(pixelsIn(await tab.picture(), await boxOf(tab, sound))), `Sound is blank while it's ${state}`);
    await expectChange(tab, () => tab.press(sound), [sound]);
  }
}

async function checkOptions(tab) {
  await tab.visit("", ".front-desk");
  const choices = [
    ["Electrician", "Night clerk", ["Manager", "A friend"]],
    ["Blue", "Pink", []],
    ["A match", "One game", ["Electrician"]],
  ];

  for (const [chosen, dropped, others] of choices) {
    const choose = () => tab.press(`${option(chosen)} input`);
    await expectChange(tab, choose, [chosen, dropped].map(option), others.map(option));
  }
}

async function checkBreakers(tab) {
  await tab.visit(deal7, ".breaker");
  const live = [1, 2, 3, 4, 6, 7, 8, 9, 10, 11, 12, 13, 14, 15];
  const cut = () => tab.visit(`${deal7}&cuts=5.16`, ".breaker.cut");
  await expectChange(tab, cut, [5, 16].map(breaker), live.map(breaker));
}

for (theme of ["light", "dark"]) {
  await withTab(async (tab) => {
    const media = { "forced-colors": "active", "prefers-color-scheme": theme };
    const features = Object.entries(media).map(([name, value]) => ({ name, value }));
    await tab.send("Emulation.setEmulatedMedia", { features });
    await tab.send("Emulation.setDeviceMetricsOverride", { width: 1280, height: 800, deviceScaleFactor: 1, mobile: false });
    for (const check of [checkSound, checkOptions, checkBreakers]) await check(tab);
  });
}
