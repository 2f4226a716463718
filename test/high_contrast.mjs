#!/usr/bin/env node
// Reads the page's pixels with forced colors on, which is what a contrast theme does. It's a script
// because test_tabs can't turn that mode on.
import { withTab } from "./support/chromium.mjs";

const starlite = "Starlite Motel\nHeated pool * Color TV\nAir conditioned rooms\nTruckers welcome";
const deal7 = `sign=${encodeURIComponent(starlite)}&deal=7&rival=friend`;
const sound = "[aria-label=Sound]";
const option = (name) => `.option:has([aria-label="${name}"])`;
const breaker = (circuit) => `[aria-label="Circuit ${circuit}"]`;

// WCAG asks for this much contrast in a control, and between its states.
const leastContrast = 3;

let theme;

function expect(isTrue, complaint) {
  if (isTrue) return;
  console.log(`${theme}: ${complaint}`);
  process.exitCode = 1;
}

const contrast = (a, b) => (Math.max(a, b) + 0.05) / (Math.min(a, b) + 0.05);

// The luminance of each pixel that's wholly inside a box.
function pixelsIn(picture, { left, top, right, bottom }) {
  const pixels = [];
  for (let y = Math.ceil(top); y < Math.floor(bottom); y++) {
    for (let x = Math.ceil(left); x < Math.floor(right); x++) pixels.push(picture(x, y));
  }

  return pixels;
}

const hasContrast = (pixels) => contrast(Math.min(...pixels), Math.max(...pixels)) >= leastContrast;

function boxOf(tab, selector) {
  return tab.run((wanted) => document.querySelector(wanted).getBoundingClientRect().toJSON(), selector);
}

// Makes a change, after which just the `changed` elements should look plainly different.
async function expectChange(tab, change, changed, unchanged = []) {
  const before = await tab.picture();
  await change();
  const after = await tab.picture();
  for (const selector of [...changed, ...unchanged]) {
    const box = await boxOf(tab, selector);
    const [was, now] = [pixelsIn(before, box), pixelsIn(after, box)];
    const share = now.filter((pixel, at) => contrast(pixel, was[at]) >= leastContrast).length / now.length;
    if (changed.includes(selector)) expect(share >= 0.05, `${selector} looks much as it did`);
    else expect(share == 0, `${selector} has changed`);
  }
}

// Runs in the page. Gives the place of each piece of text and each icon, in a dialog if one is open.
function findMarks() {
  const root = document.querySelector("dialog[open]") ?? document.body;
  const walker = document.createTreeWalker(root);
  const marks = [];
  for (let node; (node = walker.nextNode()); ) {
    const isText = node instanceof Text && /\w/.test(node.data);
    if (!(isText || node instanceof SVGSVGElement) || node.parentElement.closest(".sr-only")) continue;
    const range = new Range();
    range.selectNode(node);
    const name = isText ? `"${node.data}"` : `the icon of "${node.parentElement.textContent}"`;
    for (const box of range.getClientRects()) marks.push({ name, box: box.toJSON() });
  }

  return marks.filter(({ box }) => box.width > 4);
}

async function expectAllLegible(tab, screen) {
  const picture = await tab.picture();
  const marks = await tab.run(findMarks);
  expect(marks.length > 10, `${screen} has next to nothing on it`);
  for (const { name, box } of marks) {
    expect(hasContrast(pixelsIn(picture, box)), `in ${screen}, ${name} can't be made out`);
  }
}

async function hover(tab, selector) {
  const { x, y, width, height } = await boxOf(tab, selector);
  await tab.send("Input.dispatchMouseEvent", { type: "mouseMoved", x: x + width / 2, y: y + height / 2 });
}

async function checkEveryScreen(tab) {
  await tab.visit("sign=Inn", ".refused");
  await expectAllLegible(tab, "the front desk with a poor sign");
  await tab.press(".caption button");
  await tab.waitFor(".toasts button");
  await expectAllLegible(tab, "the front desk with an offer");
  await tab.press("[aria-label=Rules]");
  await expectAllLegible(tab, "the house rules");
  await tab.visit(deal7, ".redeal");
  await tab.press(".word");
  for (const pointed of [sound, ".word", breaker(16), "h1"]) {
    await hover(tab, pointed);
    await expectAllLegible(tab, `a game with the pointer on ${pointed}`);
  }

  const screens = [
    ["a game under way", "cuts=5.16", ".breaker.cut"],
    ["a game's end", "cuts=6.11.15.16", ".choices"],
    ["a match's interval", "play=match&cuts=6.11.15.16", ".choices"],
    ["the scorecard", "play=match&cuts=6.11.15.16_4.6.10.16_2.3.13_2.8.13.16", ".row-link"],
  ];

  for (const [screen, query, ready] of screens) {
    await tab.visit(`${deal7}&${query}`, ready);
    await expectAllLegible(tab, screen);
  }
}

async function checkSound(tab) {
  await tab.visit("", ".front-desk");
  for (const state of ["on", "off"]) {
    expect(hasContrast(pixelsIn(await tab.picture(), await boxOf(tab, sound))), `Sound is blank while it's ${state}`);
    await expectChange(tab, () => tab.press(sound), [sound]);
  }
}

async function checkOptions(tab) {
  await tab.visit("", ".front-desk");
  const choices = [
    ["Electrician", "Night clerk", ["Manager", "A friend"]],
    ["Blue", "Pink", []],
    ["A match", "One game", ["Electrician"]],
  ];

  for (const [chosen, dropped, others] of choices) {
    const choose = () => tab.press(`${option(chosen)} input`);
    await expectChange(tab, choose, [chosen, dropped].map(option), others.map(option));
  }
}

async function checkBreakers(tab) {
  await tab.visit(deal7, ".breaker");
  const live = [1, 2, 3, 4, 6, 7, 8, 9, 10, 11, 12, 13, 14, 15];
  const cut = () => tab.visit(`${deal7}&cuts=5.16`, ".breaker.cut");
  await expectChange(tab, cut, [5, 16].map(breaker), live.map(breaker));
}

// The other things that the ordinary look tells by color alone.
async function checkOtherStates(tab) {
  await tab.visit(deal7, ".breaker");
  await expectChange(tab, () => tab.press(".word"), [".word"], [".blue .word"]);

  // SHOW is the third of Pink's words, and circuit 16 carries all its routes.
  const gauge = ".pink li:nth-child(3) .gauge";
  await expectChange(tab, () => hover(tab, breaker(16)), [breaker(16), gauge], [breaker(15)]);
  await hover(tab, "h1");
  await expectChange(tab, () => tab.visit(`${deal7}&cuts=16`, ".breaker.cut"), [gauge]);
}

for (theme of ["light", "dark"]) {
  await withTab(async (tab) => {
    const media = { "forced-colors": "active", "prefers-color-scheme": theme };
    const features = Object.entries(media).map(([name, value]) => ({ name, value }));
    await tab.send("Emulation.setEmulatedMedia", { features });
    await tab.send("Emulation.setDeviceMetricsOverride", { width: 1280, height: 800, deviceScaleFactor: 1, mobile: false });
    for (const check of [checkEveryScreen, checkSound, checkOptions, checkBreakers, checkOtherStates]) {
      await check(tab);
    }
  });
}
