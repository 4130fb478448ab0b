#!/usr/bin/env node
// Checks the page's words and marks under the high-contrast themes, where they take its colors.
//
//     stet build && SITE=site/tmp/site test/contrast.mjs
import { withTab } from "./helpers/chromium.mjs"
import { expectReadable } from "./helpers/legibility.mjs"
import { boxesOf, closeUps, colorsDiffer, difference } from "./helpers/pixels.mjs"
import { openTheTour, press, settle, skipTo, visit } from "./helpers/playing.mjs"
import { fail, percent } from "./helpers/reporting.mjs"

// The color at one place in each element, which is given in shares of its width and height.
async function colorsOf(tab, selector, across, down) {
  const boxes = await boxesOf(tab, selector)
  const spots = boxes.map(({ x, y, width, height }) => (
    { x: x + across * width, y: y + down * height, width: 1, height: 1 }
  ))
  return (await closeUps(tab, spots)).map(pixels => pixels[0])
}

const unlikeTheFirst = colors =>
  colors.flatMap((it, i) => colorsDiffer(it, colors[0]) ? [i + 1] : [])

// A ticked border, the spent miles and the picked card each have to stand out from their fellows.
async function expectPicksToShow(tab, where) {
  await visit(tab, 4242)
  await skipTo(tab, 4242, { moves: ["east", "east"] })
  await press(tab, ".note", "Open country to the east")
  await tab.run(settle, ".note[aria-pressed=true]", "Open country")
  await expectReadable(tab, ".note[aria-pressed=true]", where)
  await expectReadable(tab, ".page-picker", where)
  const spent = unlikeTheFirst(await colorsOf(tab, ".hours i", 0.5, 0.5))
  if (spent.join() !== "11,12") fail(`The dots that look spent are [${spent}] ${where}.`)

  await press(tab, ".district", "Alwen")
  await press(tab, ".declare", "She woke in Alwen")
  await tab.run(settle, ".clue[aria-pressed=true]", "3. Hedgerows")
  await expectReadable(tab, ".clue[aria-pressed=true]", where)
  const picked = unlikeTheFirst(await colorsOf(tab, ".clue", 0.1, 0.9))
  if (picked.join() !== "3") fail(`The cards that look picked are [${picked}] ${where}.`)
}

// Whatever is picked, ticked or spent. These two run in the page.
function findMarks() {
  const states = "[aria-pressed=true], [aria-selected=true], :checked, i.lit,"
    + " .progress i:is(.found, .next-door, .lost)"
  window.marks = [...document.querySelectorAll(states)].map(it => [it, it.className])
  return marks.map(([it]) => {
    const { x, y, width, height } = it.getBoundingClientRect()
    const ring = it.matches("button") ? 3 : 0
    const name = it.textContent || it.className
    return { name, x: x - ring, y: y - ring, width: width + 2 * ring, height: height + 2 * ring }
  })
}

function toggleMarks(isOn) {
  for (const [it, className] of marks) {
    if (it.matches("input")) it.checked = isOn
    else if (it.matches("i")) it.className = isOn ? className : ""
    else it[it.ariaPressed ? "ariaPressed" : "ariaSelected"] = isOn
  }
  for (const animation of document.getAnimations()) animation.cancel()
}

const leastThatAMarkChanges = 0.1  // A share of the pixels in its box.

async function expectPlainMarks(tab, where) {
  const marks = await tab.run(findMarks)
  const marked = await closeUps(tab, marks)
  await tab.run(toggleMarks, false)
  const unmarked = await closeUps(tab, marks)
  await tab.run(toggleMarks, true)
  for (const [i, { name }] of marks.entries()) {
    const change = difference(marked[i], unmarked[i])
    if (change < leastThatAMarkChanges) {
      fail(`Marking "${name}" changes only ${percent(change)} of it ${where}.`)
    }
  }
}

// Chromium repaints a button only if the page's own style for it changes, and not just the theme's.
async function expectFreshButtons(tab, where) {
  const buttons = await boxesOf(tab, "button")
  const shown = await closeUps(tab, buttons)
  await tab.redraw()
  for (const [i, fresh] of (await closeUps(tab, buttons)).entries()) {
    const isStale = difference(shown[i], fresh) > 0.02
    if (isStale) fail(`"${buttons[i].name}" has its old colors ${where}.`)
  }
}

// The earlier mornings were found, next door and lost, and this one has a mistaken tick.
async function lookAtEveryScreen(tab, where) {
  const past = [[2, 1], [0, 1], [0, 1]]
    .map(([column, row]) => ({ pin: { column, row }, is_over: true }))
  await visit(tab, 4242)
  await skipTo(tab, 4242, { moves: ["east", "east", "east"] }, past)
  await tab.run(settle, ".progress", "Morning 4 of 5 · 125 points")
  await press(tab, ".hurry input")
  await press(tab, ".note[aria-pressed]")
  await press(tab, "[role=tab]", "Roofs")
  await press(tab, ".entry", "Bell gables")
  await tab.run(settle, ".note .tick", "Bell gables")
  await expectReadable(tab, ".desk", `on the road, ${where}`)
  await expectPlainMarks(tab, `on the road, ${where}`)

  await press(tab, ".district", "Alwen")
  await press(tab, ".declare", "She woke in Alwen")
  await press(tab, ".clue", "1. ")
  await tab.run(settle, ".atlas:has(.primary:enabled)", "Next morning")
  await expectFreshButtons(tab, `in the review, ${where}`)
  await expectReadable(tab, ".desk", `in the review, ${where}`)
  await expectPlainMarks(tab, `in the review, ${where}`)

  await press(tab, ".errands button", "How to play")
  await tab.run(settle, "dialog", "How to play")
  await expectReadable(tab, "dialog", `in the help, ${where}`)
  await openTheTour(tab)
  await expectReadable(tab, "dialog", `in the tour, ${where}`)
}

await withTab(process.env.SITE, async tab => {
  for (const theme of ["light high-contrast", "dark high-contrast"]) {
    await tab.setTheme(theme)
    await tab.resize(1280, 1000)
    await expectPicksToShow(tab, `under the ${theme} theme`)
    await lookAtEveryScreen(tab, `under the ${theme} theme`)
    await tab.resize(390, 1800)
    await lookAtEveryScreen(tab, `on a phone, under the ${theme} theme`)
  }
})
