#!/usr/bin/env node
// A drag is called off when the window loses the focus, since its release may never be heard.
import assert from "node:assert/strict"
import { withTab } from "./lib/browser.mjs"

// The place is in the cave's centimeters.
async function mouse(tab, type, x, y) {
  const { left, top, width } = await tab.run(() => document.querySelector("canvas").getBoundingClientRect().toJSON())
  const place = { x: left + x * width / 1440, y: top + y * width / 1440 }
  await tab.tell("Input.dispatchMouseEvent", { type, ...place, button: "left", clickCount: 1 })
}

async function dragAndLoseFocus(tab, from, to, dragging) {
  await mouse(tab, "mousePressed", ...from)
  await mouse(tab, "mouseMoved", ...to)
  await tab.until("the drag shows", dragging)
  await tab.run(() => window.dispatchEvent(new Event("blur")))
  await mouse(tab, "mouseReleased", ...to)
}

await withTab([], async tab => {
  const aim = () => tab.texts(".aiming b")
  await dragAndLoseFocus(tab, [700, 400], [500, 400], async () => (await aim())[0] === "0.0°")
  assert.deepEqual(await aim(), ["30.0°", "40"])
  assert.deepEqual(await tab.texts(".tally dd"), ["0 of 1", "0", "1", "0"])

  for (const button of ["Caves", "Carve a copy"]) await tab.click(button)
  const place = () => tab.run(() => [...document.querySelectorAll("input")].slice(0, 2).map(it => it.value))
  await dragAndLoseFocus(tab, [900, 400], [800, 400], async () => (await place())[0] === "800")
  assert.deepEqual(await place(), ["900", "400"])
  assert.ok((await tab.texts("option")).includes("Lamp at 900, 400"))
  assert.ok((await tab.texts("button:disabled")).includes("Undo"))
})
