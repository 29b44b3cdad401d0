#!/usr/bin/env node
// The cave looks as it did after the browser's graphics process has been restarted.
import assert from "node:assert/strict"
import { withTab } from "./lib/browser.mjs"

// These have the graphics process draw the canvas, even where there is no GPU, and go on doing so
// however often it crashes.
const flags = [
  "--use-angle=swiftshader", "--enable-unsafe-swiftshader", "--ignore-gpu-blocklist",
  "--enable-gpu-rasterization", "--enable-accelerated-2d-canvas", "--disable-gpu-process-crash-limit",
]

// The cave's colors, coarsely. They're read from a copy, since Chromium takes a canvas that's read
// off the GPU.
function picture(tab) {
  return tab.run(async () => {
    for (let i = 0; i < 2; i++) await new Promise(requestAnimationFrame)
    const pen = new OffscreenCanvas(144, 90).getContext("2d", { willReadFrequently: true })
    pen.drawImage(document.querySelector("canvas"), 0, 0, 144, 90)
    return [...pen.getImageData(0, 0, 144, 90).data]
  })
}

function redAt(picture, x, y) { return picture[4 * (144 * (y / 10) + x / 10)] }

function areAlike(one, other) { return one.every((value, i) => value === other[i]) }

async function survives(tab, lampX, harm) {
  let before = await picture(tab)
  await tab.until("the picture is still", async () => areAlike(before, before = await picture(tab)))
  assert.ok(redAt(before, lampX, 400) > 240, "the lamp is drawn")
  await harm(tab)
  await tab.until(`the cave looks as it did after ${harm.name}`, async () => areAlike(before, await picture(tab)))
}

async function restart(tab) {
  await tab.run(() => {
    window.isRestored = false
    document.querySelector("canvas").oncontextrestored = () => window.isRestored = true
  })
  await tab.tellBrowser("Browser.crashGpuProcess")
  await tab.until("the canvas is restored", () => tab.run(() => window.isRestored))
}

await withTab(flags, async tab => {
  await tab.shoot("270", "20")
  await survives(tab, 900, restart)
  await tab.click("Caves")
  await tab.click("Mirror a copy")
  await tab.shoot("270", "20")
  await survives(tab, 540, restart)
  assert.deepEqual(await tab.texts(".tally dd"), ["0 of 1", "1", "1", "600"])
  for (const button of ["Caves", "Carve a copy", "Add boulder"]) await tab.click(button)
  await survives(tab, 540, restart)
  assert.equal((await tab.texts("option")).filter(it => it.startsWith("Boulder 1 at")).length, 1)
})

// The cave is drawn through canvases that are off the page, and the browser can lose any of them
// by itself. This finds them all, however many there come to be.
await withTab([], async tab => {
  await tab.run(() => {
    const { getContext } = HTMLCanvasElement.prototype
    HTMLCanvasElement.prototype.getContext = function (...options) {
      if (this.isConnected) window.pens = []
      window.pens.push(getContext.apply(this, options))
      return window.pens.at(-1)
    }
  })
  await tab.click("Caves")
  await tab.click("Mirror a copy")
  await tab.shoot("270", "20")
  await picture(tab)
  const count = await tab.run(() => window.pens.length)
  assert.ok(count > 1)
  for (let i = 0; i < count; i++) {
    await survives(tab, 540, async function wipe() {
      await tab.run(i => window.pens[i].reset(), i)

      // Some are only used when the mineral changes.
      for (const button of ["Start over", "Undo"]) {
        await tab.click(button)
        await picture(tab)
      }
    })
  }
})
