#!/usr/bin/env node
// Ends Chromium's GPU process, as a driver's reset would, and checks that the picture comes back.
import assert from "node:assert/strict"
import { until, withChromium } from "./support/chromium.mjs"

// With these, a 2D canvas lives on a GPU that's drawn in software, however often that's ended.
const flags = [
  "--enable-gpu", "--use-angle=swiftshader", "--enable-unsafe-swiftshader",
  "--ignore-gpu-blocklist", "--enable-gpu-rasterization", "--disable-gpu-process-crash-limit",
  "--disable-domain-blocking-for-3d-apis",
]

const screen = { width: 1280, height: 800 }

// It's a screenshot, since reading a canvas's own pixels can take the canvas off the GPU.
async function picture(page) {
  const clip = await page.run(() => {
    const { x, y, width, height } = document.querySelector("canvas").getBoundingClientRect()
    return { x, y, width, height, scale: 1 }
  })

  return (await page.send("Page.captureScreenshot", { clip })).data
}

async function restartGraphics(page) {
  await page.run(() => {
    window.isRestored = false
    document.querySelector("canvas").oncontextrestored = () => window.isRestored = true
  })

  await page.sendToBrowser("Browser.crashGpuProcess")
  await until("the browser gives the canvas back", () => page.run(() => window.isRestored))
}

const shows = (page, wanted, name) =>
  until(`the picture is ${name}`, async () => await picture(page) == wanted)

async function pausedAtNight(open) {
  const page = await open(screen)
  await page.click("Ore Pit")
  const orePit = await picture(page)
  await page.click("First Light")
  await page.click("Ratchet 1")
  await page.slide(".inspector input", 2)
  await page.click("Run the week")
  await page.slide(".transport input", 3900)
  const night = await picture(page), clock = await page.text(".clock")
  assert.match(clock, /^Monday night/)

  await restartGraphics(page)
  await shows(page, night, "as it was on Monday night")
  assert.equal(await page.text(".clock"), clock)
  await page.click("Undo")
  assert.match(await page.text(".inspector label"), /^3 teeth/)
  await page.click("Ore Pit")
  await shows(page, orePit, "Ore Pit's")
}

await withChromium(flags, pausedAtNight)
