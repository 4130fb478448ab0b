// Measuring whether words stand out from their ground.
import { closeUps } from "./pixels.mjs"
import { fail } from "./reporting.mjs"

// Luminance and contrast are as WCAG has them, and so is the least that words need.
const leastContrast = 4.5

function luminance(pixel) {
  const [red, green, blue] = pixel.map(it => it / 255)
    .map(it => it <= 0.04045 ? it / 12.92 : ((it + 0.055) / 1.055) ** 2.4)
  return 0.2126 * red + 0.7152 * green + 0.0722 * blue
}

const contrast = (a, b) => (Math.max(a, b) + 0.05) / (Math.min(a, b) + 0.05)

// The ground is the commonest shade, and the ink has to cover at least a fiftieth of the box.
function contrastOfInk(pixels) {
  const byColor = Map.groupBy(pixels, ([red, green, blue]) => red << 16 | green << 8 | blue)
  const shades = [...byColor.values()].map(it => ({ shade: luminance(it[0]), count: it.length }))
  const ground = shades.reduce((a, b) => a.count >= b.count ? a : b).shade
  const inks = shades.map(({ shade, count }) => ({ ratio: contrast(shade, ground), count }))
  let covered = 0
  return inks.sort((a, b) => b.ratio - a.ratio)
    .find(ink => (covered += ink.count) > pixels.length / 50).ratio
}

// Each line of words that shows in these elements, and each of the legend's symbols. Lettering in
// a drawing is left out. This runs in the page.
function writingIn(selector) {
  const lines = []
  for (const element of document.querySelectorAll(`${selector}, ${selector} *`)) {
    if (element.matches(".caption svg")) {
      lines.push({ words: "a symbol", ...element.getBoundingClientRect().toJSON() })
    }
    if (element.closest("svg, .sr-only")) continue
    if (!element.checkVisibility({ visibilityProperty: true })) continue
    for (const text of [...element.childNodes].filter(it => it instanceof Text && it.data.trim())) {
      const range = new Range()
      range.selectNode(text)
      const words = text.data.trim()
      for (const box of range.getClientRects()) lines.push({ words, ...box.toJSON() })
    }
  }
  return lines.filter(line => line.width > 4)
}

export async function expectReadable(tab, selector, where) {
  const lines = await tab.run(writingIn, selector)
  if (lines.length === 0) fail(`Nothing is written in ${selector} ${where}.`)
  for (const [i, pixels] of (await closeUps(tab, lines)).entries()) {
    const ratio = contrastOfInk(pixels)
    if (ratio < leastContrast) {
      fail(`"${lines[i].words}" has a contrast of only ${ratio.toFixed(1)} ${where}.`)
    }
  }
}
