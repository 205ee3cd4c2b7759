#!/usr/bin/env node
// With forced colours, light and dark, every mark and word is plain to see, and each swatch looks
// like its mark.
import { entry, report, withChromium } from "./support/chromium.mjs";
import { addInks } from "./support/inks.mjs";

// WCAG's least contrasts.
const least = { mark: 3, words: 4.5 };

// Orion 77 by hand, with b's dips at 21:00 on Dec 7 and Dec 12 labelled, and three others not.
const byHand = {
  logbook: { entries: [entry("orion", 77, [0, 2, 6, 8, 11], { way: "by_hand" })] },
  "label/orion-77/147": { planets: 1 },
  "label/orion-77/267": { planets: 1 },
  "shortlist/orion-77/b": { orbits: [{ period: 60, start: 27 }, { period: 30, start: 27 }] },
  "trial/orion-77/b": { orbit: { period: 30, start: 27 } },
};

// Gemini 1 has a dip on Dec 1 that fits either planet.
const alike = {
  logbook: { entries: [entry("gemini", 1, [0, 1, 2, 4, 6])] },
  "trial/gemini-1/b": { period: 45 },
};

const finished = {
  logbook: {
    entries: [
      entry("auriga", 2, [0, 1, 5, 6], { announced: [180, 170] }),
      entry("orion", 77, [0], { is_removed: true }),
      entry("taurus", 26, [0]),
    ],
  },
};

// Each is a star, what's in storage, and the buttons to press before looking.
const screens = {
  "by hand": ["orion-77", byHand],
  "a kept orbit that doesn't fit": ["orion-77", byHand, "Label 00:00 on the night of Dec 1 as b"],
  "asking for help": ["orion-77", byHand, "Ask for help"],
  "after help": ["orion-77", byHand, "Ask for help", "Make it assisted", "3 × 40 h"],
  "unlabelled tonight": ["orion-77", byHand, "Clear the label of 21:00 on the night of Dec 12"],
  "either planet": ["gemini-1", alike],
  "announcing": ["gemini-1", alike, "Announce…"],
  "a new star": ["taurus-1", {}, "How to play"],
  "the verdict": ["auriga-2", finished],
  "other stars": ["orion-77", finished, "Other stars"],
};

// For each key, the mark that each swatch stands for. The calendar's key is in b's colour.
const keys = {
  ".tonight": { unlabelled: ".dip.unlabelled circle" },
  ".almanac": {
    likely: ".planet-b .chance",
    tried: ".planet-b .foretold",
    dip: ".planet-b .crossed",
    unlabelled: ".hour.unlabelled",
    either: ".planet-b .unsure",
    steady: ".absent",
    cloud: ".clouded",
  },
  ".depths": { unlabelled: ".plumb.unlabelled i" },
  ".workbench > header": {
    dip: ".crossed",
    unlabelled: ".fold .unlabelled",
    either: ".unsure",
    steady: ".absent",
    cloud: ".clouded",
    ring: ".objection",
  },
  ".orbits": { fitting: ".dots.fitting", unfit: ".dots.unfit" },
};

// This and the next two run in the page. The scene, the stars behind the orbits and the star's glow
// are pictures, which have nothing to read.
function faintThings(least) {
  const isShown = it => it.checkVisibility({ visibilityProperty: true }) && !it.closest(".sr-only");
  const name = it => `${it.parentElement.classList} > ${it.localName} ${it.classList}`;
  const marks = [...document.querySelectorAll("i, svg :is(rect, circle, line, polyline, path)")]
    .filter(it => isShown(it) && !it.closest(".scene, .speck, [fill='url(#glow)']"));
  const words = [...document.querySelectorAll("body *")].filter(it =>
    isShown(it) && [...it.childNodes].some(node => node instanceof Text && node.data.trim()));
  return [
    ...marks.filter(it => inks.look(it).strength < least.mark).map(it => `${name(it)} is faint`),
    ...words.filter(it => inks.strengthOfWords(it) < least.words)
      .map(it => `the words of ${name(it)} are faint`),
  ];
}

// Gives each swatch's name, and whether it looks like its mark, or null if no such mark is drawn.
function swatchesAgainstMarks(keys) {
  const isNear = (a, b) => (a && b ? a.every((level, i) => Math.abs(level - b[i]) < 4) : a === b);
  return [...document.querySelectorAll(".legend li")].map(line => {
    const key = Object.keys(keys).find(selector => line.closest(selector));
    const swatch = line.querySelector(".swatch"), kind = swatch.classList[1];
    if (!keys[key]?.[kind]) throw new Error(`No mark is listed for "${line.textContent}"`);
    const mark = line.closest(".panel").querySelector(keys[key][kind]);
    if (!mark) return [`${key} ${kind}`, null];
    const a = inks.look(swatch), b = inks.look(mark, mark.matches(".plumb i") ? "::after" : null);
    return [
      `${key} ${kind}`,
      isNear(a.fill, b.fill) && isNear(a.edge, b.edge) && a.isBroken === b.isBroken,
    ];
  });
}

function faultsByHand() {
  const look = selector => inks.look(document.querySelector(selector));
  const isFramed = night => look(`[data-night='${night}']`).edge !== null;
  const faults = isFramed("Dec 13") && !isFramed("Dec 14") ? [] : ["no frame marks Dec 13"];
  const dips = [
    [".night .crossed", ".night .unlabelled"],
    [".fold .crossed", ".fold .unlabelled"],
    [".plumb.planet-b i", ".plumb.unlabelled i"],
  ];
  for (const pair of dips) {
    const [ofB, unlabelled] = pair.map(selector => look(selector).fill ?? [0, 0, 0]);
    const distance = Math.hypot(...ofB.map((level, i) => level - unlabelled[i]));
    if (distance < 100) faults.push(pair.join(" looks like "));
  }

  return faults;
}

async function showTooltip(tab) {
  const { x, y, tip } = await tab.run(() => {
    const dip = document.querySelector(".plumb"), box = dip.getBoundingClientRect();
    return { x: box.x + 10, y: box.y + 10, tip: dip.dataset.tip };
  });
  await tab.send("Input.dispatchMouseEvent", { type: "mouseMoved", x, y });
  await tab.until(tip => document.body.innerText.includes(tip), tip);
}

async function faultsIn(theme, tab) {
  await tab.send("Emulation.setEmulatedMedia", {
    features: [
      { name: "forced-colors", value: "active" },
      { name: "prefers-color-scheme", value: theme },
      { name: "prefers-reduced-motion", value: "reduce" },
    ],
  });

  const faults = [], compared = new Set();
  for (const [screen, [star, stored, ...buttons]] of Object.entries(screens)) {
    await tab.visit(`/?star=${star}`, stored);
    for (const button of buttons) await tab.click(button);
    await tab.run(addInks);
    if (screen === "by hand") {
      faults.push(...await tab.run(faultsByHand));
      await showTooltip(tab);
    }

    faults.push(...await tab.run(faintThings, least));
    for (const [swatch, isAlike] of await tab.run(swatchesAgainstMarks, keys)) {
      if (isAlike !== null) compared.add(swatch);
      if (isAlike === false) faults.push(`the swatch ${swatch} isn't like its mark`);
    }
  }

  for (const [key, marks] of Object.entries(keys)) {
    const missed = Object.keys(marks).filter(kind => !compared.has(`${key} ${kind}`));
    faults.push(...missed.map(kind => `no screen has the mark for ${key} ${kind}`));
  }

  return faults.map(fault => `${theme}: ${fault}`);
}

await withChromium(async openTab => {
  const tab = await openTab();
  await tab.resize(1280, 800);
  report([...await faultsIn("light", tab), ...await faultsIn("dark", tab)]);
});
