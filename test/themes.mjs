#!/usr/bin/env node
// A browser's theme can repaint a page, so this checks that the pictures can still be seen.
//
//     stet build && SITE=site/tmp/site test/themes.mjs
import { withTab } from "./chromium.mjs"
import {
  closeUps, colorsDiffer, expectReadable, fail, leastInView, settle, shareInView, skipTo, visit,
} from "./looking.mjs"

async function expectOnTheRoad(tab, drawing, where) {
  const inView = await shareInView(tab, `.here ${drawing}`)
  if (inView < leastInView) fail(`The road's ${drawing} can't be seen ${where}.`)
}

async function expectTintsOfTheMap(tab, where) {
  const tints = await tab.run(() => [0, 1, 2, 3].map(tint => {
    const { x, y } = document.querySelector(`.tint-${tint} .caption`).getBoundingClientRect()
    const { fill } = getComputedStyle(document.querySelector(`.district.tint-${tint}`))
    return { x: x + 3, y: y + 3, width: 1, height: 1, onMap: fill.match(/\d+/g).map(Number) }
  }))
  for (const [i, [inLegend]] of (await closeUps(tab, tints)).entries()) {
    if (colorsDiffer(inLegend, [...tints[i].onMap, 255])) fail(`The legend lacks tint ${i} ${where}.`)
  }
}

// She wakes in Alwen, by a cottage, and there's a farm to the east.
async function playFirstMorning(tab, theme) {
  const where = `under the ${theme} theme`
  await tab.setTheme(theme)
  await visit(tab, 4242)
  await skipTo(tab, 4242, {})
  await tab.run(settle, ".notebook", "Her notebook")
  await expectOnTheRoad(tab, ".roof-upswept", where)
  await expectTintsOfTheMap(tab, where)
  await expectReadable(tab, ".legend", where)

  await skipTo(tab, 4242, { moves: ["east"] })
  await tab.run(settle, ".daylight", "11 miles")
  for (const row of ["[fill*=crop]", "[fill*=fence]"]) await expectOnTheRoad(tab, row, where)

  await skipTo(tab, 4242, { moves: ["east"], pin: { column: 2, row: 1 }, is_over: true })
  await tab.run(settle, ".verdict", "Yes! She woke in Alwen.")
  await expectOnTheRoad(tab, ".house", `in the review, ${where}`)
}

await withTab(process.env.SITE, async tab => {
  for (const theme of ["usual", "dark high-contrast", "automatic dark"]) {
    await playFirstMorning(tab, theme)
  }
})
