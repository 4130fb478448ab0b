#!/usr/bin/env node
// A start is only fair if different customs look different, so this looks at the page's pixels.
//
// Each drawing has to match the picture in test/pictures/ that bears its name, and to differ from
// all its rivals. After redrawing one, delete its picture and run this, which saves a new one and
// fails once. Look at the new picture, and commit it if it shows what its name says.
//
//     stet build && SITE=site/tmp/site test/pictures.mjs
import { existsSync, readFileSync, writeFileSync } from "node:fs"
import { withTab } from "./helpers/chromium.mjs"
import { colorsDiffer, difference, isClear, leastInView, shareInView } from "./helpers/pixels.mjs"
import {
  countries, finishedDay, labelsInView, settle, skipTo, visit, walk,
} from "./helpers/playing.mjs"
import { fail, percent } from "./helpers/reporting.mjs"

const isInk = ([red, green, blue]) => 0.3 * red + 0.59 * green + 0.11 * blue < 74

// A house's colors mean nothing, so only its outline and its dark lines count.
function shapesDiffer(a, b) {
  if (isClear(a) || isClear(b)) return isClear(a) !== isClear(b)
  return isInk(a) !== isInk(b)
}

// `frame` is the left, top, width and height of the part that's compared, in the drawing's units.
const kinds = [
  {
    name: "roof", count: 6, selector: ".house", frame: [-110, -158, 220, 112], differ: shapesDiffer,
  },
  { name: "crop", count: 6, selector: "[fill*=crop]", frame: [0, -116, 120, 122] },
  { name: "fence", count: 6, selector: "[fill*=fence]", frame: [0, -66, 120, 72] },
  { name: "border", count: 16, selector: "[class*=border-]", frame: [0, 0, 960, 520], zoom: 1 / 8 },
]

// These are shares of the pixels that either of two pictures covers.
const mostThatLikesDiffer = 0.02
const leastThatRivalsDiffer = 0.07  // The closest, crow steps and bell gables, differ by 0.09.

// Thin marks, such as letters and the map's rivers, take up less of a picture than `leastInView`.
const leastLettering = 0.0005

// Leaves just one drawing showing, with its frame at the corner of the window. It's still the
// page's own element, under the page's styles. A border's plants and hills are random, so they go.
// This runs in the page.
function singleOut(selector, [left, top, width, height], zoom) {
  const drawing = [...document.querySelectorAll(selector)].at(-1)
  const svg = drawing.ownerSVGElement
  const viewBox = svg.getAttribute("viewBox")
  const { a, d, e, f } = svg.getScreenCTM().inverse().multiply(drawing.getScreenCTM())
  const styles = [
    [document.documentElement, "background: none"],
    [document.body, "background: none; visibility: hidden"],
    ...[drawing, ...document.querySelectorAll("pattern")].map(it => [it, "visibility: visible"]),
    ...[...drawing.querySelectorAll(".prop, .hill")].map(it => [it, "visibility: hidden"]),
    [svg, `position: fixed; inset: 0; width: ${width * zoom}px; height: ${height * zoom}px`],
  ]
  svg.setAttribute("viewBox", `${e + left * a} ${f + top * d} ${width * a} ${height * d}`)
  for (const [element, style] of styles) element.style.cssText = style
  window.putBack = () => {
    svg.setAttribute("viewBox", viewBox)
    for (const [element] of styles) element.style.cssText = ""
  }
  return { x: scrollX, y: scrollY, width: width * zoom, height: height * zoom, scale: 1 }
}

// The picture on file for each label that has been seen, with its kind.
const approved = new Map()
const inspected = new Set()

// Checks that an element plainly shows the thing that's called `label`.
async function inspect(tab, within, kind, label, where) {
  const subject = `"${label}" in ${where}`
  if (inspected.has(subject)) return
  inspected.add(subject)

  const selector = `${within} ${kind.selector}`
  const inView = await shareInView(tab, selector)
  if (inView < leastInView) fail(`${subject} takes up only ${percent(inView)} of its picture.`)

  const png = await tab.photograph(await tab.run(singleOut, selector, kind.frame, kind.zoom ?? 1))
  await tab.run(() => window.putBack())

  const name = `pictures/${label.toLowerCase().replaceAll(" ", "-")}.png`
  const file = new URL(name, import.meta.url)
  if (!existsSync(file)) {
    writeFileSync(file, png, "base64")
    fail(`test/${name} is new. Look at it before you commit it.`)
  }
  if (!approved.has(label)) {
    approved.set(label, { label, kind, pixels: await tab.pixelsOf(readFileSync(file, "base64")) })
  }

  const change = difference(await tab.pixelsOf(png), approved.get(label).pixels, kind.differ)
  if (change > mostThatLikesDiffer) {
    fail(`${subject} differs from test/${name} by ${percent(change)}.`)
  }
}

// Lettering depends on the machine's fonts, so page tests read it. This sees only that it shows.
async function inspectSign(tab, within, label, where) {
  const subject = `"${label}" in ${where}`
  if (inspected.has(subject)) return
  inspected.add(subject)

  const inView = await shareInView(tab, `${within} .village-sign text`)
  if (inView < leastLettering) fail(`${subject} can't be seen.`)
}

async function inspectLegends(tab) {
  for (const [index, plate] of ["Roofs", "Crops", "Fences", "Names"].entries()) {
    await tab.run(index => document.querySelectorAll("[role=tab]")[index].click(), index)
    await tab.run(settle, "[role=tab][aria-selected=true]", plate)
    const labels =
      await tab.run(() => [...document.querySelectorAll(".entry")].map(it => it.ariaLabel))
    for (const label of labels) {
      const within = `.entry[aria-label="${label}"]`
      if (plate === "Names") await inspectSign(tab, within, label, "the atlas")
      else await inspect(tab, within, kinds[index], label, "the atlas")
    }
  }
}

// Each tint has to be the same on the map as in the legend, and unlike the others.
async function inspectMap(tab) {
  const tints = await tab.run(() => [0, 1, 2, 3].map(tint => ({
    map: getComputedStyle(document.querySelector(`.district.tint-${tint}`)).fill,
    legend: getComputedStyle(document.querySelector(`.tint-${tint} .caption`)).backgroundColor,
  })))
  const colors = tints.map(({ map }) => [...map.match(/\d+/g).map(Number), 255])
  for (const [i, { map, legend }] of tints.entries()) {
    if (map !== legend) fail(`Tint ${i} is ${map} on the map, but ${legend} in the legend.`)
    const isDistinct = colors.slice(0, i).every(other => colorsDiffer(other, colors[i]))
    if (!isDistinct) fail(`Tint ${i} looks like another.`)
  }

  for (const mark of ["river", "peak", "symbol", "name"]) {
    const inView = await shareInView(tab, `.map .${mark}`)
    if (inView < leastLettering) fail(`The map's ${mark}s can't be seen.`)
  }
}

async function kindsIn(tab, within) {
  const isThere = await tab.run(
    selectors => selectors.map(selector => document.querySelector(selector) !== null),
    kinds.map(kind => `${within} ${kind.selector}`),
  )
  return kinds.filter((_, i) => isThere[i])
}

async function inspectScene(tab) {
  const labels = await labelsInView(tab)
  const where = ["a scene of its own", "a village", "a farm"][labels.length - 1]
  const drawn = await kindsIn(tab, ".here")
  for (const [i, label] of labels.entries()) {
    if (label.startsWith("Names")) await inspectSign(tab, ".here", label, where)
    else await inspect(tab, ".here", drawn[i], label, where)
  }
}

// These are the notebook's sketches or the review's cards.
async function inspectSketches(tab, sheet) {
  const labels = await tab.run(selector => [...document.querySelectorAll(selector)].map(it => {
    const words = it.ariaLabel ?? (it.querySelector(".what") ?? it).textContent
    return words.replace(/^(Look up|\d+\.) /, "")
  }), `.${sheet} li > *`)
  for (const [i, label] of labels.entries()) {
    const within = `.${sheet} li:nth-child(${i + 1})`
    if (label.startsWith("Names")) await inspectSign(tab, within, label, `the ${sheet}`)
    else await inspect(tab, within, (await kindsIn(tab, within))[0], label, `the ${sheet}`)
  }
}

async function inspectCountry(tab, country) {
  await visit(tab, country)
  if (country === countries[0]) await inspectMap(tab)
  await inspectLegends(tab)
  await inspectScene(tab)
  for (const way of ["north", "east", "south", "west"]) {
    for (const moves of [[way], [way, way]]) {
      await walk(tab, country, moves)
      await inspectScene(tab)
    }

    await inspectSketches(tab, "notebook")
    await skipTo(tab, country, { ...finishedDay, moves: [way, way] })
    await tab.run(settle, ".review", "How each clue")
    await inspectSketches(tab, "review")
  }
}

// She knows which way she walked, so a border's rivals are those on the same side.
const sideOf = ({ label }) => label.split(" to the ")[1]

function compareRivals(kind) {
  const rivals = [...approved.values()].filter(picture => picture.kind === kind)
  if (rivals.length !== kind.count) fail(`Saw ${rivals.length} of ${kind.count} ${kind.name}s.`)
  for (const [i, a] of rivals.entries()) {
    for (const b of rivals.slice(0, i).filter(other => sideOf(other) === sideOf(a))) {
      const gap = difference(a.pixels, b.pixels, kind.differ)
      if (gap < leastThatRivalsDiffer) {
        fail(`"${a.label}" and "${b.label}" differ by only ${percent(gap)}.`)
      }
    }
  }
}

await withTab(process.env.SITE, async tab => {
  for (const country of countries) await inspectCountry(tab, country)
})
kinds.forEach(compareRivals)
console.log(`Looked at ${inspected.size} drawings of ${approved.size} things.`)
