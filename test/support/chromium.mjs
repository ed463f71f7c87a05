// Opens the built site in a real Chromium, for what a page test can't make the browser do.
import { spawn } from "node:child_process"
import { once } from "node:events"
import { mkdtemp, readFile, rm } from "node:fs/promises"
import { createServer } from "node:http"
import { tmpdir } from "node:os"
import { extname, join } from "node:path"
import { setTimeout as sleep } from "node:timers/promises"

const usualFlags = ["--headless", "--no-sandbox", "--remote-debugging-pipe"]
const types = { ".html": "text/html", ".js": "text/javascript", ".css": "text/css" }

async function serve(request, response) {
  const path = new URL(request.url, "http://site").pathname.replace(/\/$/, "/index.html")
  const body = await readFile(join(process.env.SITE, path)).catch(() => null)
  response.writeHead(body ? 200 : 404, { "content-type": types[extname(path)] ?? "text/plain" })
  response.end(body)
}

// Gives a function that sends one DevTools command, and waits for its answer.
function connect(browser) {
  const waiting = new Map()
  let lastId = 0, unread = ""
  browser.stdio[4].setEncoding("utf8").on("data", text => {
    const messages = (unread + text).split("\0")
    unread = messages.pop()
    for (const message of messages.map(it => JSON.parse(it))) waiting.get(message.id)?.(message)
  })

  return (method, params = {}, sessionId) => new Promise((resolve, reject) => {
    waiting.set(++lastId, ({ error, result }) => {
      error ? reject(new Error(`${method}: ${error.message}`)) : resolve(result)
    })
    browser.stdio[3].write(JSON.stringify({ id: lastId, method, params, sessionId }) + "\0")
  })
}

export async function until(what, condition) {
  for (const deadline = Date.now() + 60_000; Date.now() < deadline; await sleep(100)) {
    if (await condition()) return
  }

  throw new Error(`gave up waiting until ${what}`)
}

async function openPage(send, address, { width, height, hasTouch = false }) {
  const { targetId } = await send("Target.createTarget", { url: "about:blank", newWindow: true })
  const { sessionId } = await send("Target.attachToTarget", { targetId, flatten: true })
  const page = { send: (method, params) => send(method, params, sessionId), sendToBrowser: send }

  // Runs a function in the page, and gives its result.
  page.run = async (code, ...args) => {
    const expression = `(${code})(...${JSON.stringify(args)})`
    const { result, exceptionDetails } =
      await page.send("Runtime.evaluate", { expression, returnByValue: true, awaitPromise: true })
    if (exceptionDetails) throw new Error(result.description)
    return result.value
  }

  page.settle = () => page.run(async () => {
    for (let i = 0; i < 3; i++) await new Promise(requestAnimationFrame)
  })

  page.text = selector => page.run(it => document.querySelector(it)?.innerText ?? "", selector)

  page.click = async label => {
    await page.run(wanted => {
      const named = it => (it.ariaLabel ?? it.innerText.trim()) == wanted
      Array.from(document.querySelectorAll("button")).find(named).click()
    }, label)
    await page.settle()
  }

  page.slide = async (selector, value) => {
    await page.run((selector, value) => {
      const slider = document.querySelector(selector)
      slider.value = value
      for (const it of ["input", "change"]) slider.dispatchEvent(new Event(it, { bubbles: true }))
    }, selector, value)
    await page.settle()
  }

  const screen = { width, height, deviceScaleFactor: 1, mobile: hasTouch }
  await page.send("Emulation.setDeviceMetricsOverride", screen)
  await page.send("Emulation.setTouchEmulationEnabled", { enabled: hasTouch, maxTouchPoints: 5 })
  await page.send("Page.navigate", { url: address })
  await until("the page has opened", () => page.text(".clock").catch(() => ""))
  await page.settle()
  return page
}

// Where Floor, 4 left is in the window.
export const emptyPeg = page => page.run(() => {
  const { x, y, width } = document.querySelector("canvas").getBoundingClientRect()
  return [x + 232 * width / 960, y + 436 * width / 960]
})

export const canUndo = page => page.run(() => !document.querySelector("[aria-label=Undo]").disabled)

// Calls `use` with a function that opens the site in a window of a fresh browser.
export async function withChromium(flags, use) {
  const server = createServer(serve).listen(0, "127.0.0.1")
  await once(server, "listening")
  const profile = await mkdtemp(join(tmpdir(), "sinkhole-"))
  const browser = spawn(
    process.env.CHROME ?? process.env.CHROME_PATH ?? "chromium",
    [...usualFlags, `--user-data-dir=${profile}`, ...flags],
    { stdio: ["ignore", "ignore", "ignore", "pipe", "pipe"], timeout: 300_000 },
  )

  const send = connect(browser), ended = once(browser, "exit")
  try {
    await use(screen => openPage(send, `http://127.0.0.1:${server.address().port}/`, screen))
  } finally {
    browser.kill()
    await ended
    server.close()
    await rm(profile, { recursive: true, force: true, maxRetries: 10 })
  }
}
