// Serves the built site on the loopback address, and opens it in Chromium, for a script.
import { spawn, spawnSync } from "node:child_process"
import { once } from "node:events"
import { mkdtempSync, readFile, rmSync, writeFileSync } from "node:fs"
import { createServer } from "node:http"
import { tmpdir } from "node:os"
import { extname, join } from "node:path"
import { setTimeout as sleep } from "node:timers/promises"

const timeLimit = 300_000
const contentTypes = { ".html": "text/html", ".js": "text/javascript", ".css": "text/css" }

export async function withPage(look) {
  const { CHROME, CHROME_PATH, SITE, SKIP_FILE } = process.env
  const program = [CHROME, CHROME_PATH, "chromium", "chromium-browser", "google-chrome"].find(
    name => name && spawnSync(name, ["--version"]).status === 0
  )
  if (!program) return writeFileSync(SKIP_FILE, "There's no Chromium.")

  const server = serve(SITE)
  await once(server, "listening")
  const profile = mkdtempSync(join(tmpdir(), "night-listeners-"))

  // Chromium's own sandbox seldom starts in a container, and it's only shown our own page.
  const flags = ["--headless", "--no-sandbox", "--remote-debugging-pipe", `--user-data-dir=${profile}`]
  const stdio = ["ignore", "ignore", "ignore", "pipe", "pipe"]
  const chromium = spawn(program, flags, { stdio, timeout: timeLimit })
  const exited = once(chromium, "exit")
  const send = connect(chromium, exited)
  try {
    const { targetId } = await send("Target.createTarget", { url: "about:blank" })
    const { sessionId } = await send("Target.attachToTarget", { targetId, flatten: true })
    const address = `http://127.0.0.1:${server.address().port}/`
    await look(pageFor((method, params) => send(method, params, sessionId), address))
  } finally {
    send("Browser.close").catch(() => {})
    await exited
    server.close()
    rmSync(profile, { recursive: true, force: true, maxRetries: 5 })
  }
}

function serve(site) {
  return createServer((request, response) => {
    const path = new URL(request.url, "http://site").pathname.replace(/\/$/, "/index.html")
    readFile(join(site, path), (error, body) => {
      const type = contentTypes[extname(path)] ?? "text/plain"
      response.writeHead(error ? 404 : 200, { "content-type": type }).end(body)
    })
  }).listen(0, "127.0.0.1")
}

// The DevTools protocol, in which each message ends with a zero byte.
function connect(chromium, exited) {
  const waiting = new Map()
  let lastId = 0, unread = ""
  chromium.stdio[3].on("error", () => {})
  chromium.stdio[4].setEncoding("utf8").on("data", text => {
    const messages = (unread + text).split("\0")
    unread = messages.pop()
    for (const message of messages.map(it => JSON.parse(it))) waiting.get(message.id)?.(message)
  })

  return async (method, params, sessionId) => {
    const reply = new Promise(resolve => waiting.set(++lastId, resolve))
    chromium.stdio[3].write(JSON.stringify({ id: lastId, method, params, sessionId }) + "\0")
    const { result, error } = await Promise.race([reply, exited])
    if (!result) throw Error(`${method}: ${error?.message ?? "Chromium has stopped"}`)
    return result
  }
}

function pageFor(send, address) {
  // Calls the function in the page.
  async function run(code, ...values) {
    const expression = `(${code})(...${JSON.stringify(values)})`
    const reply = await send("Runtime.evaluate", { expression, awaitPromise: true, returnByValue: true })
    if (reply.exceptionDetails) throw Error(reply.exceptionDetails.exception.description)
    return reply.result.value
  }

  return {
    run,

    // It waits for the comparison and the hundred nights, after which nothing moves.
    async open(code, minute) {
      const screen = { width: 1280, height: 3000, deviceScaleFactor: 1, mobile: false }
      await send("Emulation.setDeviceMetricsOverride", screen)
      await send("Page.navigate", { url: `${address}?night=${code}` })
      const isDone = () => [".trial.best", ".mark.bad"].every(it => document.querySelector(it))
      while (!(await run(isDone))) await sleep(100)
      await run(minute => {
        const timeline = document.querySelector("[aria-label='Time of night']")
        timeline.value = minute
        timeline.dispatchEvent(new Event("input", { bubbles: true }))
        document.adoptedStyleSheets = [new CSSStyleSheet(), new CSSStyleSheet()]
        document.adoptedStyleSheets[0].replaceSync("* { transition: none !important }")
      }, minute)
    },

    // `theme` is "light" or "dark", or null for the page's own colors.
    forceColors(theme) {
      const features = [
        { name: "forced-colors", value: theme ? "active" : "none" },
        { name: "prefers-color-scheme", value: theme ?? "dark" },
      ]
      return send("Emulation.setEmulatedMedia", { features })
    },

    async withStyle(rules, look) {
      const setStyle = text => document.adoptedStyleSheets[1].replaceSync(text)
      await run(setStyle, rules)
      const seen = await look()
      await run(setStyle, "")
      return seen
    },

    // The red, green and blue of each pixel of the first match, or of its parent if it's a
    // ::before, and of a margin around it.
    async pixelsOf(selector, margin = 4) {
      const clip = await run((selector, margin) => {
        const box = document.querySelector(selector).getBoundingClientRect()
        const [x, y] = [Math.round(box.x) - margin, Math.round(box.y) - margin]
        const [width, height] = [box.width, box.height].map(size => Math.ceil(size) + 2 * margin)
        return { x, y, width, height, scale: 1 }
      }, selector.replace("::before", ""), margin)
      const { data } = await send("Page.captureScreenshot", { clip })
      return run(async png => {
        const bytes = Uint8Array.from(atob(png), letter => letter.charCodeAt(0))
        const picture = await createImageBitmap(new Blob([bytes]))
        const pen = new OffscreenCanvas(picture.width, picture.height).getContext("2d")
        pen.drawImage(picture, 0, 0)
        const levels = pen.getImageData(0, 0, picture.width, picture.height).data
        return Array.from({ length: levels.length / 4 }, (_, at) => [...levels.slice(4 * at, 4 * at + 3)])
      }, data)
    },
  }
}
