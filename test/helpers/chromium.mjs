// Shows the built site in Chromium, for the scripts. Stet's own tabs can't read an SVG's pixels.
import { spawn } from "node:child_process"
import { once } from "node:events"
import { mkdtemp, readFile, rm } from "node:fs/promises"
import { createServer } from "node:http"
import { tmpdir } from "node:os"
import { extname, join } from "node:path"

const timeLimit = 300_000
const contentTypes = { ".html": "text/html", ".js": "text/javascript", ".css": "text/css" }

// Forced colors are what a high-contrast theme turns on. A page can opt out of the automatic dark
// theme, except on a device whose own scheme is light.
const themes = {
  "usual": { scheme: "light", forcedColors: "none" },
  "dark high-contrast": { scheme: "dark", forcedColors: "active" },
  "light high-contrast": { scheme: "light", forcedColors: "active" },
  "automatic dark": { scheme: "dark", forcedColors: "none", darkensSites: true },
  "automatic dark-on-light": { scheme: "light", forcedColors: "none", darkensSites: true },
}

async function serve(site) {
  const server = createServer(async (request, response) => {
    const { pathname } = new URL(request.url, "http://127.0.0.1")
    const file = join(site, pathname === "/" ? "index.html" : pathname)
    const body = await readFile(file).catch(() => null)
    const type = contentTypes[extname(file)] ?? "application/octet-stream"
    response.writeHead(body ? 200 : 404, { "content-type": type }).end(body)
  })
  await once(server.listen(0, "127.0.0.1"), "listening")
  return server
}

// Returns a function that sends a command of the DevTools protocol, and waits for its result.
function connect(browser) {
  const waiting = new Map()
  let lastId = 0, unread = ""
  browser.stdio[4].setEncoding("utf8").on("data", text => {
    const messages = (unread + text).split("\0")
    unread = messages.pop()
    for (const { id, result, error } of messages.map(message => JSON.parse(message))) {
      if (error) waiting.get(id)?.reject(new Error(error.message))
      else waiting.get(id)?.resolve(result)
      waiting.delete(id)
    }
  })
  browser.on("exit", () => waiting.forEach(call => call.reject(new Error("Chromium stopped"))))

  return (method, params, sessionId) => new Promise((resolve, reject) => {
    waiting.set(++lastId, { resolve, reject })
    browser.stdio[3].write(JSON.stringify({ id: lastId, method, params, sessionId }) + "\0")
  })
}

async function openTab(sendToBrowser, origin) {
  const { targetId } = await sendToBrowser("Target.createTarget", { url: "about:blank" })
  const { sessionId } = await sendToBrowser("Target.attachToTarget", { targetId, flatten: true })
  const send = (method, params) => sendToBrowser(method, params, sessionId)
  const screen = { deviceScaleFactor: 1, mobile: false }
  const resize = (width, height) =>
    send("Emulation.setDeviceMetricsOverride", { ...screen, width, height })
  await resize(1280, 800)
  await send("Emulation.setDefaultBackgroundColorOverride", { color: { r: 0, g: 0, b: 0, a: 0 } })

  // Calls a function in the page, so it can use only its arguments and what the browser has.
  async function run(code, ...values) {
    const expression = `(${code})(...${JSON.stringify(values)})`
    const { result, exceptionDetails } =
      await send("Runtime.evaluate", { expression, awaitPromise: true, returnByValue: true })
    if (exceptionDetails) throw new Error(exceptionDetails.exception.description)
    return result.value
  }

  return {
    run,
    resize,
    redraw: () => run(redraw),
    visit: path => send("Page.navigate", { url: origin + path }),
    async setTheme(name) {
      const { scheme, forcedColors, darkensSites = false } = themes[name]
      const features = [
        { name: "prefers-color-scheme", value: scheme },
        { name: "forced-colors", value: forcedColors },
      ]
      await send("Emulation.setEmulatedMedia", { features })
      await send("Emulation.setAutoDarkModeOverride", { enabled: darkensSites })
      await run(redraw)
    },
    // A PNG, in base64.
    photograph: async clip =>
      (await send("Page.captureScreenshot", { clip, optimizeForSpeed: true })).data,
    // The red, green, blue and opacity of each of its pixels.
    pixelsOf: async png => toPixels((await run(decode, png))[0]),
    // The same, for each of several boxes in it.
    partsOf: async (png, boxes) => (await run(decode, png, boxes)).map(toPixels),
  }
}

// Chromium would keep the tiles of a pattern as it drew them under the last theme.
function redraw() {
  document.body.style.display = "none"
  document.body.getBoundingClientRect()
  document.body.style.display = ""
  for (const animation of document.getAnimations()) animation.cancel()
}

function toPixels(base64) {
  const bytes = Buffer.from(base64, "base64")
  const pixels = []
  for (let i = 0; i < bytes.length; i += 4) {
    pixels.push([bytes[i], bytes[i + 1], bytes[i + 2], bytes[i + 3]])
  }
  return pixels
}

async function decode(png, boxes) {
  const bytes = Uint8Array.from(atob(png), char => char.charCodeAt(0))
  const image = await createImageBitmap(new Blob([bytes]))
  const canvas = new OffscreenCanvas(image.width, image.height).getContext("2d")
  canvas.drawImage(image, 0, 0)
  return (boxes ?? [image]).map(({ x = 0, y = 0, width, height }) => {
    const { data } = canvas.getImageData(x, y, width, height)
    let text = ""
    for (let i = 0; i < data.length; i += 8192) {
      text += String.fromCharCode.apply(null, data.subarray(i, i + 8192))
    }
    return btoa(text)
  })
}

export async function withTab(site, steps) {
  const server = await serve(site)
  const profile = await mkdtemp(join(tmpdir(), "pictures-"))
  const flags = ["--headless", "--remote-debugging-pipe", "--disable-gpu", "--hide-scrollbars"]

  // This follows Stet's own setting. Chromium has no sandbox for root in any case.
  if (process.env.STET_NO_BROWSER_SANDBOX || process.getuid() === 0) flags.push("--no-sandbox")

  const browser = spawn(
    process.env.CHROME_PATH ?? "chromium",
    [...flags, `--user-data-dir=${profile}`],
    { stdio: ["ignore", "ignore", "ignore", "pipe", "pipe"], timeout: timeLimit },
  )
  const stopped = once(browser, "exit")
  try {
    await steps(await openTab(connect(browser), `http://127.0.0.1:${server.address().port}`))
  } finally {
    browser.kill()
    await stopped
    server.close()
    await rm(profile, { recursive: true, force: true, maxRetries: 10 })
  }
}
