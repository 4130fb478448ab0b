// Helpers for the tests of pixels.

// Between them, their first mornings have every custom, and every kind of border on every side.
export const countries = [1, 5, 23, 24, 26, 27, 45]

// How much of its scene or sketch a drawing has to take up, with all else in place.
export const leastInView = 0.01

export function fail(message) {
  console.error(message)
  process.exitCode = 1
}

export const percent = share => `${(share * 100).toFixed(1)}%`

export const isClear = pixel => pixel[3] < 128

export function colorsDiffer(a, b) {
  if (isClear(a) || isClear(b)) return isClear(a) !== isClear(b)
  return Math.hypot(a[0] - b[0], a[1] - b[1], a[2] - b[2]) > 40
}

// A share of the pixels that either picture covers.
export function difference(a, b, differ = colorsDiffer) {
  if (a.length !== b.length) throw new Error("two pictures have different sizes")
  const covered = a.filter((pixel, i) => !isClear(pixel) || !isClear(b[i])).length
  return a.filter((pixel, i) => differ(pixel, b[i])).length / Math.max(covered, 1)
}

// This runs in the page.
export async function settle(selector, text) {
  for (let tries = 0; !document.querySelector(selector)?.textContent.includes(text); tries++) {
    if (tries === 6000) throw new Error(`"${text}" never appeared`)
    await new Promise(resolve => setTimeout(resolve, 10))
  }
  for (const animation of document.getAnimations()) animation.cancel()
}

// Returns where the picture that holds these drawings is. This runs in the page.
function setHidden(selector, isHidden) {
  const drawings = document.querySelectorAll(selector)
  for (const drawing of drawings) drawing.style.visibility = isHidden ? "hidden" : ""
  const { x, y, width, height } = drawings[0].ownerSVGElement.getBoundingClientRect()
  return { x: x + scrollX, y: y + scrollY, width, height, scale: Math.min(1, 320 / width) }
}

export async function shareInView(tab, selector) {
  const without = await tab.pixelsOf(await tab.photograph(await tab.run(setHidden, selector, true)))
  const whole = await tab.pixelsOf(await tab.photograph(await tab.run(setHidden, selector, false)))
  return difference(whole, without)
}

// Saves a day as another tab would, which is quicker than walking it.
export async function skipTo(tab, country, today, past = []) {
  await tab.run(newValue => {
    localStorage.setItem("journal", newValue)
    const change = { key: "journal", newValue, storageArea: localStorage }
    dispatchEvent(new StorageEvent("storage", change))
  }, JSON.stringify({ tours: [{ country, past, today }] }))
}

export async function visit(tab, country) {
  await tab.visit(`/?country=${country}`)
  await tab.run(settle, ".atlas", "Atlas of")
}

export async function press(tab, selector, text = "") {
  await tab.run(settle, `body:has(${selector})`, text)
  await tab.run((selector, text) => {
    [...document.querySelectorAll(selector)].find(it => it.textContent.includes(text))
      .dispatchEvent(new MouseEvent("click", { bubbles: true }))
  }, selector, text)
}

export async function openTheTour(tab) {
  const guessed = { pin: { column: 4, row: 3 }, is_over: true }
  await visit(tab, 4242)
  await skipTo(tab, 4242, guessed, Array(4).fill(guessed))
  await tab.run(settle, ".progress", "Morning 5")
  await press(tab, ".atlas .primary:enabled", "See the tour")
  await tab.run(settle, "dialog", "Five mornings")
}

// The pixels in each box of the window, at twice the size, where a letter has solid strokes.
export async function closeUps(tab, boxes) {
  const view =
    await tab.run(() => ({ x: scrollX, y: scrollY, width: innerWidth, height: innerHeight }))
  const doubled = boxes.map(({ x, y, width, height }) => (
    { x: Math.round(2 * x), y: Math.round(2 * y), width: 2 * width, height: 2 * height }
  ))
  return tab.partsOf(await tab.photograph({ ...view, scale: 2 }), doubled)
}

// Luminance and contrast are as WCAG has them, and so is the least that words need.
const leastContrast = 4.5

function luminance(pixel) {
  const [red, green, blue] = pixel.map(it => it / 255)
    .map(it => it <= 0.04045 ? it / 12.92 : ((it + 0.055) / 1.055) ** 2.4)
  return 0.2126 * red + 0.7152 * green + 0.0722 * blue
}

const contrast = (a, b) => (Math.max(a, b) + 0.05) / (Math.min(a, b) + 0.05)

// The ground is the commonest shade, and the ink has to cover at least a fiftieth of the box.
function contrastOfInk(pixels) {
  const byColor = Map.groupBy(pixels, ([red, green, blue]) => red << 16 | green << 8 | blue)
  const shades = [...byColor.values()].map(it => ({ shade: luminance(it[0]), count: it.length }))
  const ground = shades.reduce((a, b) => a.count >= b.count ? a : b).shade
  const inks = shades.map(({ shade, count }) => ({ ratio: contrast(shade, ground), count }))
  let covered = 0
  return inks.sort((a, b) => b.ratio - a.ratio)
    .find(ink => (covered += ink.count) > pixels.length / 50).ratio
}

// Each line of words that shows in these elements, and each of the legend's symbols. Lettering in
// a drawing is left out. This runs in the page.
function writingIn(selector) {
  const lines = []
  for (const element of document.querySelectorAll(`${selector}, ${selector} *`)) {
    if (element.matches(".caption svg")) {
      lines.push({ words: "a symbol", ...element.getBoundingClientRect().toJSON() })
    }
    if (element.closest("svg, .sr-only")) continue
    if (!element.checkVisibility({ visibilityProperty: true })) continue
    for (const text of [...element.childNodes].filter(it => it instanceof Text && it.data.trim())) {
      const range = new Range()
      range.selectNode(text)
      const words = text.data.trim()
      for (const box of range.getClientRects()) lines.push({ words, ...box.toJSON() })
    }
  }
  return lines.filter(line => line.width > 4)
}

export async function expectReadable(tab, selector, where) {
  const lines = await tab.run(writingIn, selector)
  if (lines.length === 0) fail(`Nothing is written in ${selector} ${where}.`)
  for (const [i, pixels] of (await closeUps(tab, lines)).entries()) {
    const ratio = contrastOfInk(pixels)
    if (ratio < leastContrast) {
      fail(`"${lines[i].words}" has a contrast of only ${ratio.toFixed(1)} ${where}.`)
    }
  }
}
