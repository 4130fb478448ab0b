// Reading the page's pixels, and comparing them.

// How much of its scene or sketch a drawing has to take up, with all else in place.
export const leastInView = 0.01

export const isClear = pixel => pixel[3] < 128

export function colorsDiffer(a, b) {
  if (isClear(a) || isClear(b)) return isClear(a) !== isClear(b)
  return Math.hypot(a[0] - b[0], a[1] - b[1], a[2] - b[2]) > 40
}

// A share of the pixels that either picture covers.
export function difference(a, b, differ = colorsDiffer) {
  if (a.length !== b.length) throw new Error("two pictures have different sizes")
  const covered = a.filter((pixel, i) => !isClear(pixel) || !isClear(b[i])).length
  return a.filter((pixel, i) => differ(pixel, b[i])).length / Math.max(covered, 1)
}

// Returns where the picture that holds these drawings is. This runs in the page.
function setHidden(selector, isHidden) {
  const drawings = document.querySelectorAll(selector)
  for (const drawing of drawings) drawing.style.visibility = isHidden ? "hidden" : ""
  const { x, y, width, height } = drawings[0].ownerSVGElement.getBoundingClientRect()
  return { x: x + scrollX, y: y + scrollY, width, height, scale: Math.min(1, 320 / width) }
}

export async function shareInView(tab, selector) {
  const without = await tab.pixelsOf(await tab.photograph(await tab.run(setHidden, selector, true)))
  const whole = await tab.pixelsOf(await tab.photograph(await tab.run(setHidden, selector, false)))
  return difference(whole, without)
}

// Where each of these elements is in the window, with its text as its name.
export const boxesOf = (tab, selector) => tab.run(
  selector => [...document.querySelectorAll(selector)]
    .map(it => ({ name: it.textContent, ...it.getBoundingClientRect().toJSON() })),
  selector,
)

// The pixels in each box of the window, at twice the size, where a letter has solid strokes.
export async function closeUps(tab, boxes) {
  const view =
    await tab.run(() => ({ x: scrollX, y: scrollY, width: innerWidth, height: innerHeight }))
  const doubled = boxes.map(({ x, y, width, height }) => (
    { x: Math.round(2 * x), y: Math.round(2 * y), width: 2 * width, height: 2 * height }
  ))
  return tab.partsOf(await tab.photograph({ ...view, scale: 2 }), doubled)
}
