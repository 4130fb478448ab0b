#!/usr/bin/env node
// Checks the page's words and marks under the high-contrast themes, where they take its colors.
//
//     stet build && SITE=site/tmp/site test/contrast.mjs
import { withTab } from "./chromium.mjs"
import {
  closeUps, colorsDiffer, expectReadable, fail, press, settle, skipTo, visit,
} from "./looking.mjs"

// The color at one place in each element, which is given in shares of its width and height.
async function colorsOf(tab, selector, across, down) {
  const boxes = await tab.run(
    selector => [...document.querySelectorAll(selector)].map(it => it.getBoundingClientRect().toJSON()),
    selector,
  )
  const spots = boxes.map(({ x, y, width, height }) => (
    { x: x + across * width, y: y + down * height, width: 1, height: 1 }
  ))
  return (await closeUps(tab, spots)).map(pixels => pixels[0])
}

const unlikeTheFirst = colors => colors.flatMap((it, i) => colorsDiffer(it, colors[0]) ? [i + 1] : [])

async function playFirstMorning(tab, where) {
  await visit(tab, 4242)
  await skipTo(tab, 4242, { moves: ["east", "east"] })
  await press(tab, ".note", "Open country to the east")
  await tab.run(settle, ".note[aria-pressed=true]", "Open country")
  await expectReadable(tab, ".note[aria-pressed=true]", where)
  await expectReadable(tab, ".page-picker", where)
  const spent = unlikeTheFirst(await colorsOf(tab, ".hours i", 0.5, 0.5))
  if (spent.join() !== "11,12") fail(`The dots that look spent are [${spent}] ${where}.`)

  await press(tab, ".district", "Alwen")
  await press(tab, ".declare", "She woke in Alwen")
  await tab.run(settle, ".clue[aria-pressed=true]", "3. Hedgerows")
  await expectReadable(tab, ".clue[aria-pressed=true]", where)
  const picked = unlikeTheFirst(await colorsOf(tab, ".clue", 0.1, 0.9))
  if (picked.join() !== "3") fail(`The cards that look picked are [${picked}] ${where}.`)
}

await withTab(process.env.SITE, async tab => {
  for (const theme of ["light high-contrast", "dark high-contrast"]) {
    await tab.setTheme(theme)
    await playFirstMorning(tab, `under the ${theme} theme`)
  }
})
