#!/usr/bin/env node
// With forced colours, light and dark, the charts can be read.
import { entry, report, withChromium } from "./support/chromium.mjs";
import { addInks } from "./support/inks.mjs";

// WCAG's least contrasts.
const least = { mark: 3, words: 4.5 };

// Orion 77 by hand, with b's dips at 21:00 on Dec 7 and Dec 12 labelled, and three others not.
const byHand = {
  logbook: { entries: [entry("orion", 77, [0, 2, 6, 8, 11], { way: "by_hand" })] },
  "label/orion-77/147": { planets: 1 },
  "label/orion-77/267": { planets: 1 },
  "shortlist/orion-77/b": { orbits: [{ period: 60, start: 27 }, { period: 30, start: 27 }] },
  "trial/orion-77/b": { orbit: { period: 30, start: 27 } },
};

// Runs in the page.
function faultsByHand(least) {
  const all = selector => [...document.querySelectorAll(selector)];
  const isPlain = {
    ".swatch, .plumb i, .trace, .reading, .map .tried": it => inks.look(it).strength >= least.mark,
    ".chart text, .gap [aria-pressed=true]": it => inks.strengthOfWords(it) >= least.words,
    "[data-night='Dec 13']": it => inks.look(it).edge !== null,
  };
  const faults = Object.entries(isPlain)
    .filter(([selector, test]) => all(selector).length === 0 || !all(selector).every(test))
    .map(([selector]) => `${selector} can't be seen`);

  const dips = [
    [".night .crossed", ".night .unlabelled"],
    [".fold .crossed", ".fold .unlabelled"],
    [".plumb.planet-b i", ".plumb.unlabelled i"],
  ];
  for (const pair of dips) {
    const [ofB, unlabelled] = pair.map(selector => inks.look(all(selector)[0]).fill ?? [0, 0, 0]);
    const distance = Math.hypot(...ofB.map((level, i) => level - unlabelled[i]));
    if (distance < 100) faults.push(`${pair.join(" looks like ")}`);
  }

  return faults;
}

const faults = [];
await withChromium(async openTab => {
  const tab = await openTab();
  await tab.resize(1280, 800);
  for (const theme of ["light", "dark"]) {
    await tab.send("Emulation.setEmulatedMedia", {
      features: [
        { name: "forced-colors", value: "active" },
        { name: "prefers-color-scheme", value: theme },
        { name: "prefers-reduced-motion", value: "reduce" },
      ],
    });
    await tab.visit("/?star=orion-77", byHand);
    await tab.run(addInks);
    faults.push(...(await tab.run(faultsByHand, least)).map(fault => `${theme}: ${fault}`));
  }
});
report(faults);
