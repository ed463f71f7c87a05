#!/usr/bin/env node
// A page test's fingers leave no zoom to read, and can't flick, so these are Chromium's own.
import assert from "node:assert/strict"
import { setTimeout as sleep } from "node:timers/promises"
import { canUndo, emptyPeg, withChromium } from "./support/chromium.mjs"

const phone = { width: 390, height: 800, hasTouch: true }
const sideways = { width: 844, height: 390, hasTouch: true }

// `time` is when it happened, in milliseconds, from which the browser works out a flick's speed.
function touch(page, type, points, time = Date.now()) {
  const touchPoints = points.map(([x, y], id) => ({ x, y, id }))
  return page.send("Input.dispatchTouchEvent", { type, touchPoints, timestamp: time / 1000 })
}

async function expectNoChange(page) {
  await page.settle()
  assert.equal(await page.text(".spares"), "1")
  assert.ok(!await canUndo(page))
}

// Each finger moves by its own step, ten times.
async function useTwoFingers(open, gap, [first, second]) {
  const page = await open(phone)
  await page.click("Piston")
  const [x, y] = await emptyPeg(page)
  const at = i => [
    [x + i * first[0], y + i * first[1]],
    [x + 50 + i * second[0], y - 30 + i * second[1]],
  ]

  if (gap > 0) await touch(page, "touchStart", [[x, y]]).then(() => sleep(gap))
  await touch(page, "touchStart", at(0))
  for (let i = 1; i <= 10; i++) await touch(page, "touchMove", at(i))
  await touch(page, "touchEnd", [])
  await expectNoChange(page)
  return page.run(() => ({ zoom: visualViewport.scale, scrolled: scrollY }))
}

// A busy machine may miss the peg, or find the page already still, so this may take a few tries.
async function stopFlick(open) {
  for (let tries = 0; tries < 20; tries++) {
    const page = await open(sideways)
    await page.click("Piston")
    await page.run(() => {
      document.querySelector("canvas").scrollIntoView({ block: "end" })
      addEventListener("touchstart", event => {
        const aim = document.querySelector(".cursor-status").textContent
        window.wasCaught = !event.cancelable && aim == "Floor, 4 left: empty"
      })
    })

    await page.settle()
    const [x, y] = await emptyPeg(page), start = Date.now() - 60
    await touch(page, "touchStart", [[x, y]], start)
    for (let i = 1; i <= 5; i++) await touch(page, "touchMove", [[x, y - 6 * i]], start + 10 * i)
    await touch(page, "touchEnd", [], start + 55)
    await touch(page, "touchStart", [await emptyPeg(page)])
    await touch(page, "touchEnd", [])
    await page.settle()
    if (await page.run(() => window.wasCaught)) return expectNoChange(page)
    await page.run(() => localStorage.clear())
  }

  assert.fail("no flick was caught moving")
}

await withChromium([], async open => {
  for (const gap of [0, 15]) {
    assert.ok((await useTwoFingers(open, gap, [[-4, 2], [6, -4]])).zoom > 1.2)
    assert.ok((await useTwoFingers(open, gap, [[0, -12], [0, -12]])).scrolled > 60)
  }

  await stopFlick(open)
})
