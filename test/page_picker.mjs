#!/usr/bin/env node
// On a phone the atlas's pages wrap. A line parts two that share a row, and never begins one.
//
//     stet build && SITE=site/tmp/site test/page_picker.mjs
import { withTab } from "./helpers/chromium.mjs"
import { boxesOf, colorsDiffer } from "./helpers/pixels.mjs"
import { finishedDay, settle, skipTo, visit } from "./helpers/playing.mjs"
import { fail } from "./helpers/reporting.mjs"

await withTab(process.env.SITE, async tab => {
  await tab.resize(390, 2000)
  await visit(tab, 4242)
  const moves = [...Array(4).fill("east"), ...Array(4).fill("south"), "west", "west"]
  await skipTo(tab, 4242, { moves }, [finishedDay, finishedDay])
  await tab.run(settle, ".page-picker", "1 district south")

  const pages = await boxesOf(tab, ".page-picker button")
  if (pages.at(-1).y === pages[0].y) fail("The atlas's pages no longer wrap, so this needs more.")

  // The first page is picked, so neither it nor the next has a line.
  for (const { name, x, y, height } of pages.slice(2)) {
    const edge = { x: Math.round(x) - 2, y: y + height / 2, width: 4, height: 1, scale: 1 }
    const pixels = await tab.pixelsOf(await tab.photograph(edge))
    const hasLine = pixels.some(pixel => colorsDiffer(pixel, pixels.at(-1)))
    if (hasLine && x === pages[0].x) fail(`A stray line begins the row of "${name}".`)
    if (!hasLine && x > pages[0].x) fail(`No line parts "${name}" from the page before it.`)
  }
})
