@import "stet/look";

@palette { color: #a63d2f; gray: warm }

:root {
  --font-sans: "Iowan Old Style", "Palatino Linotype", Palatino, Georgia, "Liberation Serif", serif;
  --font-heading: var(--font-sans);
  --font-size: 16px;
  --radius: 5px;
  --ink: #3a2e26;
  --faded-ink: #6d5d4e;
  --red-ink: #a63d2f;
  --paper: #faf3e1;
  --cream: #fffcf2; /* A card, and the sketch that lies on it. */
  --rule: #d9cbab;
  --sea: #cfe2dc;
  --pale-sky: #d9eaf0;
  --cloth: #2c403c;
  --step-time: 1.2s;
}

html, body { background: var(--cloth) }
dialog { background: var(--paper); color: var(--ink) }
h2 { margin: 0; font-size: 1.2rem; font-style: italic; font-weight: 600 }

.tint-0 { --tint: #f0cd78 }
.tint-1 { --tint: #eba894 }
.tint-2 { --tint: #b3cc8f }
.tint-3 { --tint: #c6b5dc }

.sheet { padding: 0.7rem 0.9rem; border-radius: 6px; background: var(--paper); box-shadow: 0 4px 16px #0005 }
.sketch { display: block; width: 100%; height: var(--sketch-height, 3.9rem) }
.vignette { border-radius: 2px }
.tally { min-height: 2.4rem; margin: 0 7.2rem 0 0; font-size: 0.95rem; line-height: 1.25 }

/* Chromium's automatic dark theme leaves an `only light` page alone, unless the device is light. */
.desk { color-scheme: only light }

/* The width follows the window's height, so that the road and the whole atlas show at once. */
.desk { max-width: clamp(64rem, 270dvh - 51rem, 110rem); margin: 0 auto; padding: 0 1rem 1rem; background: none; color: var(--ink) }
.masthead { display: flex; flex-wrap: wrap; align-items: center; gap: 0.2rem 1.2rem; padding: 0.55rem 0; color: var(--paper) }
.masthead h1 { margin: 0; font-size: 1.55rem; font-style: italic; font-weight: 400 }
.errands { display: flex; margin: 0 -0.6rem }
.errands button { padding-inline: 0.6rem; color: inherit }
.errands button:hover { background: #fff2 }
main { display: grid; grid-template-columns: minmax(0, 55fr) minmax(0, 45fr); gap: 1rem; }
.outdoors { display: grid; grid-template-columns: minmax(0, 1fr); grid-template-rows: auto 1fr; gap: 1rem }

/* A high-contrast theme has its own colors for what's picked or disabled, which outrank the page's. */
@media (forced-colors: active) {
  :disabled, :has(> [role="switch"]:disabled) { color: GrayText !important; opacity: 1 !important }
  [aria-pressed="true"] { border-color: Highlight !important; background: Highlight !important }
  [aria-pressed="true"], [aria-pressed="true"] small { color: HighlightText !important }
  .plain[aria-pressed="true"] { box-shadow: 0 0 0 3px Highlight !important }
  :focus-visible { outline-color: CanvasText }
}

@media (max-width: 56rem) {
  .desk { padding: 0 0.5rem 1rem }
  main { grid-template-columns: minmax(0, 1fr) }
}

@media (max-width: 22rem) {
  .errands { flex-wrap: wrap; margin: 0 -0.4rem }
  .errands button { padding-inline: 0.4rem }
}
