#!/usr/bin/env node
// A browser's theme can repaint a page, but the pictures are the clues. So this checks that under
// each theme they look as usual, which is what pictures.mjs approves.
//
//     stet build && SITE=site/tmp/site test/themes.mjs
import { withTab } from "./helpers/chromium.mjs"
import { expectReadable } from "./helpers/legibility.mjs"
import { closeUps, colorsDiffer, difference, leastInView, shareInView } from "./helpers/pixels.mjs"
import {
  countries, finishedDay, labelsInView, openTheTour, press, settle, skipTo, visit, walk,
} from "./helpers/playing.mjs"
import { fail, percent } from "./helpers/reporting.mjs"

const darkThemes = ["dark high-contrast", "automatic dark", "automatic dark-on-light"]
const otherThemes = [...darkThemes, "light high-contrast"]
const mostThatChanges = 0.02  // A share of a picture's pixels.

async function expectOnTheRoad(tab, drawing, where) {
  const inView = await shareInView(tab, `.here ${drawing}`)
  if (inView < leastInView) fail(`The road's ${drawing} can't be seen ${where}.`)
}

async function expectTintsOfTheMap(tab, where) {
  const tints = await tab.run(() => [0, 1, 2, 3].map(tint => {
    const { x, y } = document.querySelector(`.tint-${tint} .caption`).getBoundingClientRect()
    const { fill } = getComputedStyle(document.querySelector(`.district.tint-${tint}`))
    return { x: x + 3, y: y + 3, width: 1, height: 1, onMap: fill.match(/\d+/g).map(Number) }
  }))
  for (const [i, [inLegend]] of (await closeUps(tab, tints)).entries()) {
    const onMap = [...tints[i].onMap, 255]
    if (colorsDiffer(inLegend, onMap)) fail(`The legend lacks tint ${i} ${where}.`)
  }
}

// She wakes in Alwen, by a cottage, and there's a farm to the east.
async function expectCluesToShow(tab, theme) {
  const where = `under the ${theme} theme`
  await tab.setTheme(theme)
  await visit(tab, 4242)
  await skipTo(tab, 4242, {})
  await tab.run(settle, ".notebook", "Her notebook")
  await expectOnTheRoad(tab, ".roof-upswept", where)
  await expectTintsOfTheMap(tab, where)
  await expectReadable(tab, ".legend", where)

  await walk(tab, 4242, ["east"])
  for (const row of ["[fill*=crop]", "[fill*=fence]"]) await expectOnTheRoad(tab, row, where)

  await skipTo(tab, 4242, { moves: ["east"], pin: { column: 2, row: 1 }, is_over: true })
  await tab.run(settle, ".verdict", "Yes! She woke in Alwen.")
  await expectOnTheRoad(tab, ".house", `in the review, ${where}`)
}

// Every drawing but an icon counts, and so do the legend's tints. Controls take the theme's
// colors, so those that lie on a picture are hidden. This runs in the page.
function picturesIn(selector) {
  const sheet = new CSSStyleSheet()
  sheet.insertRule(".walk, .hurry, .chronicle, button::before { visibility: hidden !important }")
  sheet.insertRule(".postcards div { rotate: none !important }")
  document.adoptedStyleSheets = [sheet]

  const drawings = "svg:not([viewBox='0 0 24 24'], .zoomable-buttons *, .picture *, .caption *)"
  const pictures = document.querySelectorAll(`${selector} :is(.picture, .caption, ${drawings})`)
  return [...pictures].map(it => {
    const { x, y, width, height } = it.getBoundingClientRect()
    const name = it.closest("[class]").classList[0]

    // The rim blends with whatever is round it.
    return { name, x: x + 2, y: y + 2, width: width - 4, height: height - 4 }
  })
}

// The road alone is large enough to compare at a fraction of its size.
async function photographPictures(tab, theme, selector) {
  await tab.setTheme(theme)
  const boxes = await tab.run(picturesIn, selector)
  const pictures = selector === ".road"
    ? [await tab.pixelsOf(await tab.photograph({ ...boxes[0], scale: 1 / 4 }))]
    : await tab.partsOf(await tab.photograph(), boxes)
  return { boxes, pictures }
}

async function expectAsUsual(tab, selector, where, themes = otherThemes) {
  const usual = await photographPictures(tab, "usual", selector)
  if (usual.boxes.length === 0) fail(`There's no picture in ${where}.`)
  for (const theme of themes) {
    const { boxes, pictures } = await photographPictures(tab, theme, selector)
    for (const [i, { name }] of boxes.entries()) {
      const change = difference(pictures[i], usual.pictures[i])
      if (change > mostThatChanges) {
        fail(`The ${theme} theme changes ${percent(change)} of a .${name} in ${where}.`)
      }
    }
  }
}

// There are 24 customs, and four kinds of border on each of four sides.
async function compareEveryClue(tab) {
  const seen = new Set()
  for (const country of countries) {
    await visit(tab, country)
    for (const way of ["north", "east", "south", "west"]) {
      for (const moves of [[], [way], [way, way]]) {
        await walk(tab, country, moves)
        const labels = await labelsInView(tab)
        if (labels.every(label => seen.has(label))) continue
        labels.forEach(label => seen.add(label))
        await expectAsUsual(tab, ".road", `the scene with ${labels.join(", ")}`)
      }
    }
  }
  if (seen.size !== 40) fail(`Saw ${seen.size} of 40 clues.`)
}

// The light changes through the day, and by dusk she has sketches of every kind.
async function compareAWholeDay(tab) {
  const moves = Array(12).fill("east")
  await visit(tab, 4242)
  for (const miles of [4, 8, 10, 12]) {
    await walk(tab, 4242, moves.slice(0, miles))
    await expectAsUsual(tab, ".road", `mile ${miles}`)
  }

  await tab.resize(1280, 1200)
  await expectAsUsual(tab, "main", "the evening")
  await skipTo(tab, 4242, { ...finishedDay, moves })
  await press(tab, ".clue", "3. Hedgerows")
  await tab.run(settle, ".clue[aria-pressed=true]", "3. Hedgerows")
  await expectAsUsual(tab, "main", "the review")

  // This theme takes a small enough drawing for an icon, and inverts it.
  await tab.resize(320, 2600)
  await expectAsUsual(tab, "main", "the review on a phone", ["automatic dark-on-light"])

  await tab.resize(1280, 800)
  await openTheTour(tab)
  await expectAsUsual(tab, "dialog", "the tour")
}

await withTab(process.env.SITE, async tab => {
  for (const theme of darkThemes) await expectCluesToShow(tab, theme)
  await compareEveryClue(tab)
  await compareAWholeDay(tab)
})
