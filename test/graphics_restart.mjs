#!/usr/bin/env node
// Ends Chromium's GPU process, as a driver's reset would, and checks that the picture comes back.
import assert from "node:assert/strict"
import { until, withChromium } from "./support/chromium.mjs"

// With these, a 2D canvas lives on a GPU that's drawn in software, however often that's ended.
const flags = [
  "--enable-gpu", "--use-angle=swiftshader", "--enable-unsafe-swiftshader",
  "--ignore-gpu-blocklist", "--enable-gpu-rasterization", "--disable-gpu-process-crash-limit",
  "--disable-domain-blocking-for-3d-apis",
]

const screen = { width: 960, height: 600 }

// It's a screenshot, since reading a canvas's own pixels can take the canvas off the GPU.
async function picture(page) {
  const clip = await page.run(() => {
    const { x, y, width, height } = document.querySelector("canvas").getBoundingClientRect()
    return { x, y, width, height, scale: 1 }
  })

  return (await page.send("Page.captureScreenshot", { clip })).data
}

async function restartGraphics(page) {
  await page.run(() => {
    window.isRestored = false
    document.querySelector("canvas").oncontextrestored = () => window.isRestored = true
  })

  await page.sendToBrowser("Browser.crashGpuProcess")
  await until("the browser gives the canvas back", () => page.run(() => window.isRestored))
}

const shows = (page, wanted, name) =>
  until(`the picture is ${name}`, async () => await picture(page) == wanted)

async function pausedAtNight(open) {
  const page = await open(screen)
  await page.click("Ore Pit")
  const orePit = await picture(page)
  await page.click("First Light")
  await page.click("Ratchet 1")
  await page.slide(".inspector input", 2)
  await page.click("Run the week")
  await page.slide(".transport input", 3900)
  const night = await picture(page), clock = await page.text(".clock")
  assert.match(clock, /^Monday night/)

  await restartGraphics(page)
  await shows(page, night, "as it was on Monday night")
  assert.equal(await page.text(".clock"), clock)
  await page.click("Undo")
  assert.match(await page.text(".inspector label"), /^3 teeth/)
  await page.click("Ore Pit")
  await shows(page, orePit, "Ore Pit's")
}

// Each of these leaves the picture to stand still or to move, and may take it back to a known time.
const phases = {
  building: { begin: page => page.click("Piston") },
  playing: {
    async begin(page) {
      await page.click("¼×")
      await page.click("Run the week")
      await page.slide(".transport input", 1200)
    },
    go: page => page.click("Resume"),
    comeBack: page => page.slide(".transport input", 1200),
  },
  paused: { begin: page => page.slide(".transport input", 2400) },
  over: { begin: page => page.click("Skip to the end") },
}

// The restarts all come in one visit, so each has to be survived by what the last one left.
async function inEveryPhase(open) {
  const page = await open(screen)
  for (const [name, { begin, go, comeBack }] of Object.entries(phases)) {
    await begin(page)
    const before = await picture(page), text = await page.text("main")
    await go?.(page)
    await restartGraphics(page)
    assert.equal(await page.text(".transport .primary") == "Pause", name == "playing")
    await comeBack?.(page)
    await shows(page, before, `as it was while ${name}`)
    if (!go) assert.equal(await page.text("main"), text)
  }
}

// A browser may also lose canvases one at a time, so this does to each what the browser would.
async function oneCanvasAtATime(open) {
  const page = await open(screen)

  // This finds the picture's canvas, and the four that were last drawn onto it.
  await page.run(() => {
    const draw = CanvasRenderingContext2D.prototype.drawImage
    CanvasRenderingContext2D.prototype.drawImage = function (source, ...place) {
      const latest = new Set([this.canvas, source, ...window.canvases ?? []])
      window.canvases = Array.from(latest).slice(0, 5)
      draw.call(this, source, ...place)
    }
  })

  // At dawn, the night's rock and the day's both show.
  await page.slide(".transport input", 10)
  const before = await picture(page)
  for (let i = 0; i < await page.run(() => window.canvases.length); i++) {
    await page.run(i => {
      window.canvases[i].getContext("2d").reset()
      window.canvases[i].dispatchEvent(new Event("contextrestored"))
    }, i)

    await page.settle()
    if (i > 0) for (const minute of [0, 10]) await page.slide(".transport input", minute)
    await shows(page, before, `whole after canvas ${i} was lost`)
  }
}

await withChromium(flags, pausedAtNight)
await withChromium(flags, inEveryPhase)
await withChromium([], oneCanvasAtATime)
