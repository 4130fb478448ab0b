// Helpers for the tests of pixels.

// Between them, their first mornings have every custom, and every kind of border on every side.
export const countries = [1, 5, 23, 24, 26, 27, 45]

// How much of its scene or sketch a drawing has to take up, with all else in place.
export const leastInView = 0.01

export function fail(message) {
  console.error(message)
  process.exitCode = 1
}

export const percent = share => `${(share * 100).toFixed(1)}%`

export const isClear = pixel => pixel[3] < 128

export function colorsDiffer(a, b) {
  if (isClear(a) || isClear(b)) return isClear(a) !== isClear(b)
  return Math.hypot(a[0] - b[0], a[1] - b[1], a[2] - b[2]) > 40
}

// A share of the pixels that either picture covers.
export function difference(a, b, differ = colorsDiffer) {
  if (a.length !== b.length) throw new Error("two pictures have different sizes")
  const covered = a.filter((pixel, i) => !isClear(pixel) || !isClear(b[i])).length
  return a.filter((pixel, i) => differ(pixel, b[i])).length / Math.max(covered, 1)
}

// This runs in the page.
export async function settle(selector, text) {
  for (let tries = 0; !document.querySelector(selector)?.textContent.includes(text); tries++) {
    if (tries === 6000) throw new Error(`"${text}" never appeared`)
    await new Promise(resolve => setTimeout(resolve, 10))
  }
  for (const animation of document.getAnimations()) animation.cancel()
}

// Returns where the picture that holds these drawings is. This runs in the page.
function setHidden(selector, isHidden) {
  const drawings = document.querySelectorAll(selector)
  for (const drawing of drawings) drawing.style.visibility = isHidden ? "hidden" : ""
  const { x, y, width, height } = drawings[0].ownerSVGElement.getBoundingClientRect()
  return { x: x + scrollX, y: y + scrollY, width, height, scale: Math.min(1, 320 / width) }
}

export async function shareInView(tab, selector) {
  const without = await tab.pixelsOf(await tab.photograph(await tab.run(setHidden, selector, true)))
  const whole = await tab.pixelsOf(await tab.photograph(await tab.run(setHidden, selector, false)))
  return difference(whole, without)
}

// Saves a day as another tab would, which is quicker than walking it.
export async function skipTo(tab, country, today, past = []) {
  await tab.run(newValue => {
    localStorage.setItem("journal", newValue)
    const change = { key: "journal", newValue, storageArea: localStorage }
    dispatchEvent(new StorageEvent("storage", change))
  }, JSON.stringify({ tours: [{ country, past, today }] }))
}
