#!/usr/bin/env node
// A page test's mouse has no middle button, so this is Chromium's own.
import assert from "node:assert/strict"
import { canUndo, emptyPeg, withChromium } from "./support/chromium.mjs"

await withChromium([], async open => {
  const page = await open({ width: 1280, height: 800 })
  await page.click("Piston")
  const [x, y] = await emptyPeg(page)
  for (const button of ["middle", "right", "left"]) {
    for (const type of ["mousePressed", "mouseReleased"]) {
      await page.send("Input.dispatchMouseEvent", { type, x, y, button, clickCount: 1 })
    }

    await page.settle()
    const isPlaced = button == "left"
    assert.equal(await page.text(".spares"), isPlaced ? "0" : "1")
    assert.equal(await canUndo(page), isPlaced)
  }
})
