@import "stet/look";

@palette { color: #f5c66b; gray: cool }

/* It's always night here, so the page has no light mode. */
:root { color-scheme: dark }

.observatory {
  --font-heading: "Iowan Old Style", "Palatino Linotype", Palatino, Georgia, "Liberation Serif", serif;
  --radius: 10px;
  --background: #070b1c;
  --foreground: #e9ecfa;
  --card: #0f1630;
  --popover: #141c3c;
  --muted: #1a2348;
  --muted-foreground: #a0aad0;
  --secondary: #1e2852;
  --accent: #2a366b;
  --input: #55629b;
  --border: #252f5a;
  --primary: #f5c66b;
  --primary-foreground: #221703;
  --primary-text: #f5c66b;

  /* The charts' marks take their colors from here, so that high contrast can change them all. */
  --well: #0a1026;
  --open-night: linear-gradient(#232a63, #0b1130 30% 70%, #1b2c5e);
  --steady: #3d5596;
  --steady-tile: #5572c0;
  --starlight: #cfdcff;
  --star: #ffe9ad;
  --cloud: #737a8f;
  --fine-gray: var(--cloud);
  --unlabelled: #d4d7e0;
  --foretold: #fff;
  --trial-ring: var(--foreground);
  --good: #8fe3a8;
  --bad: #ff8f9a;
}

.planet-b { --planet: #ffa463 }
.planet-c { --planet: #55dcd0 }
.planet-d { --planet: #cf9dff }
.planet-unknown { --planet: #f2f4ff }

body {
  min-height: 100dvh;
  background: radial-gradient(90rem 40rem at 20% -10rem, #1a2456, transparent) no-repeat #070b1c;
}

.observatory {
  max-width: 88rem;
  margin-inline: auto;
  padding: 0.75rem 1.25rem 2rem;
  background: none;
}

.observatory > main {
  display: grid;
  grid-template-columns: minmax(0, 7fr) minmax(0, 4fr);
  gap: 0.75rem;
}

.observatory > main.by-hand { grid-template-columns: minmax(0, 1fr) }

.masthead {
  display: flex;
  flex-wrap: wrap;
  align-items: center;
  gap: 0.5rem 1.5rem;
  margin-bottom: 0.75rem;
}

.masthead hgroup { margin-inline-end: auto }
.masthead h1 { font-size: 1.7rem; font-weight: 500; letter-spacing: 0.01em }
.masthead > .row { outline: none }
.masthead hgroup p { margin: 0; color: var(--muted-foreground) }

.allowance { display: flex; align-items: center; gap: 0.6rem; white-space: nowrap }
.lamps { display: flex; gap: 2px }

.lamps i {
  width: 15px;
  height: 15px;
  background: var(--border);
  clip-path: polygon(50% 0, 63% 37%, 100% 50%, 63% 63%, 50% 100%, 37% 63%, 0 50%, 37% 37%);
  transition: background 0.8s;
}

.lamps .lit { background: var(--primary) }

.no-such-star { display: flex; align-items: center; gap: 1rem; margin-bottom: 0.75rem }
.no-such-star p { flex: 1; margin: 0; overflow-wrap: anywhere }

.unsaved-handiwork { position: sticky; bottom: 0.5rem; z-index: 2; margin: 0.75rem 0 0 }

/* A control that takes the focus is scrolled clear of the warning. */
:root:has(.unsaved-handiwork) { scroll-padding-bottom: 7rem }

.panel {
  display: flex;
  flex-direction: column;
  gap: 0.6rem;
  min-width: 0;
  padding: 0.8rem 1rem;
  border: 1px solid var(--border);
  border-radius: 14px;
  background: var(--card);
}

.panel > header {
  display: flex;
  flex-wrap: wrap;
  align-items: baseline;
  justify-content: space-between;
  gap: 0.25rem 1rem;
}

.observatory h2 { font-family: var(--font-heading); font-weight: 500 }
.panel h2 { font-size: 1.25rem }
dialog h2 { font-size: 1.4rem }
.panel p { margin: 0 }

.legend {
  display: flex;
  flex-wrap: wrap;
  gap: 0.1rem 1rem;
  margin: 0;
  padding: 0;
  list-style: none;
  color: var(--muted-foreground);
  font-size: 0.8rem;
}

/* Labels may stand outside a chart, in the padding round it. */
.chart { display: block; flex: none; width: 100%; overflow: visible }
:where(.chart) text { fill: var(--muted-foreground); font-size: 0.7rem }
.chart .middle { text-anchor: middle }
.chart .last { text-anchor: end }
.chart .rule { stroke: var(--border) }

/* A planet's letter, as a disc of its color. */
.letter {
  display: inline-grid;
  place-content: center;
  width: 1.35em;
  height: 1.35em;
  border-radius: 50%;
  background: var(--planet);
  color: var(--background);
  font-weight: 700;
  line-height: 1;
}

@media (max-width: 60rem) {
  .observatory { padding-inline: 0.6rem }
  .observatory > main { grid-template-columns: minmax(0, 1fr) }

  /* The dips don't fit beside the night here. They go down to the fold, as they do by hand, so that
     the calendar stays next to the night that it plays. */
  .depths, .workbench { order: 1 }
}

/* In high contrast, the browser gives HTML the theme's colors, and leaves SVG as it is. So the
   charts' colors are taken from the theme here, and a mark that's made of HTML opts out to match. */
@media (forced-colors: active) {
  .observatory {
    --card: Canvas;
    --well: Canvas;
    --open-night: none;
    --muted-foreground: CanvasText;
    --ring: CanvasText;
    --starlight: CanvasText;
    --star: CanvasText;
    --fine-gray: CanvasText;
    --unlabelled: CanvasText;
    --foretold: CanvasText;
    --trial-ring: CanvasText;
    --border: color-mix(in srgb, CanvasText 50%, Canvas);
    --cloud: color-mix(in srgb, CanvasText 55%, Canvas);
    --steady: #7896f0;
    --steady-tile: var(--steady);
  }

  .planet-unknown { --planet: CanvasText }
  .letter, .lamps i { forced-color-adjust: none }
  .letter { outline: 1px solid Canvas; color: Canvas }
  .lamps i { scale: 0.6 }
  .lamps .lit { background: CanvasText; scale: 1 }
  button:is(:disabled, [aria-disabled=true]) { border-color: GrayText; color: GrayText; opacity: 1 }
}

@media (forced-colors: active) and (prefers-color-scheme: light) {
  .observatory { --steady: #2f5bd0; --bad: #c4122f }
  .planet-b { --planet: #bd4b00 }
  .planet-c { --planet: #007a70 }
  .planet-d { --planet: #8a35d1 }
}

@media (prefers-reduced-motion: reduce) {
  * { animation: none !important; transition: none !important }
}
