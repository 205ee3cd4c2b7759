#!/usr/bin/env node
// With a large font, the logbook's headings and rows are whole without scrolling sideways.
import { entry, report, withChromium } from "./support/chromium.mjs";

const discovery = { announced: [58, 73], is_won: true, way: "by_hand" };
const oneRow = [entry("gemini", 899, [0], discovery)];

// The widest rows that there can be, and enough of them to bring a scroll bar.
const twelveNights = [...Array(12).keys()];
const manyRows = [
  ...oneRow,
  ...["gemini", "taurus", "auriga", "orion"].flatMap(constellation => [
    entry(constellation, 888, twelveNights, discovery),
    entry(constellation, 1, twelveNights),
  ]),
];

const commonWidths = font => (font <= 20 ? [360, 390, 1280] : [390, 1280]);

// The layout changes at whole numbers of rems, and is tightest a pixel above each change.
function tightWidths(font) {
  const common = commonWidths(font), changes = [...Array(50).keys()].map(rems => rems * font + 1);
  return [...common, ...changes.filter(width => width > common[0])];
}

// These two run in the page.
const hasFontSize = font => getComputedStyle(document.documentElement).fontSize === `${font}px`;

function faultsInLogbook() {
  const logbook = document.querySelector(".logbook"), faults = [];
  const boxOf = element => element.getBoundingClientRect();

  // A box that scrolls up and down may hide a row, but nothing may hide its sides.
  function isWhole(box, element) {
    if (element === document.body) return box.left >= 0 && box.right <= innerWidth;
    const { overflowX } = getComputedStyle(element), frame = boxOf(element);
    const left = frame.left + element.clientLeft;
    const fitsAcross = box.left >= left - 1 && box.right <= left + element.clientWidth + 1;
    const fitsDown = box.top >= frame.top - 1 && box.bottom <= frame.bottom + 1;
    const fits = overflowX === "visible" || (fitsAcross && (fitsDown || overflowX === "auto"));
    return fits && isWhole(box, element.parentElement);
  }

  const words = [...logbook.querySelectorAll("th *:not(.sr-only), td, td *")]
    .flatMap(element => [...element.childNodes].filter(node => node instanceof Text && node.data))
    .map(node => {
      const range = new Range();
      range.selectNode(node);
      return { text: node.data, box: boxOf(range), element: node.parentElement };
    });
  for (const text of ["Star", "Result", "Gemini 899", "Discovered by hand", "Remove"]) {
    if (!words.some(it => it.text === text && it.box.width > 0)) faults.push(`no "${text}"`);
  }

  for (const { text, box, element } of words) {
    if (!isWhole(box, element)) faults.push(`"${text}" is cut off`);
  }

  for (const box of [logbook, logbook.closest("dialog")]) {
    if (box.scrollWidth > box.clientWidth) faults.push(`${box.className} scrolls sideways`);
  }

  const remove = logbook.querySelector("td button");
  remove.focus({ focusVisible: true, preventScroll: true });
  const { outlineStyle, outlineWidth, outlineOffset } = getComputedStyle(remove);
  const reach = parseFloat(outlineWidth) + parseFloat(outlineOffset);
  const { x, y, width, height } = boxOf(remove);
  const ring = new DOMRect(x - reach, y - reach, width + 2 * reach, height + 2 * reach);
  if (outlineStyle === "none" || !isWhole(ring, remove.parentElement)) {
    faults.push("the focus ring is cut off");
  }

  const distance = (a, b) => Math.hypot(
    Math.max(0, a.left - b.right, b.left - a.right),
    Math.max(0, a.top - b.bottom, b.top - a.bottom),
  );
  const headings = words.filter(it => it.element.closest("th"));
  for (const heading of headings) {
    const arrows = boxOf(heading.element.closest("th").querySelector("svg"));
    const toOwn = distance(arrows, heading.box);
    const toOthers = headings.filter(it => it !== heading).map(it => distance(arrows, it.box));
    if (toOwn > arrows.width / 2 || Math.min(...toOthers) < 2 * toOwn) {
      faults.push(`the arrows of "${heading.text}" aren't plainly its own`);
    }
  }

  return faults;
}

await withChromium(async openTab => {
  const tab = await openTab(), faults = [];
  const reducedMotion = { name: "prefers-reduced-motion", value: "reduce" };
  await tab.send("Emulation.setEmulatedMedia", { features: [reducedMotion] });
  for (const [entries, widths] of [[oneRow, commonWidths], [manyRows, tightWidths]]) {
    await tab.visit("/?star=taurus-26", { logbook: { entries } });
    await tab.click("Other stars");
    for (const font of [16, 18, 20, 22, 24]) {
      await tab.send("Page.setFontSizes", { fontSizes: { standard: font } });
      for (const width of widths(font)) {
        await tab.resize(width, 800);
        await tab.until(hasFontSize, font);
        const found = await tab.run(faultsInLogbook);
        faults.push(...found.map(fault => `${font} px, ${width} wide: ${fault}`));
      }
    }
  }

  report(faults);
});
