#!/usr/bin/env node
// With a larger font, every screen still fits every window.
import assert from "node:assert/strict"
import { withTab } from "./lib/browser.mjs"
import { layoutFaults } from "./lib/layout.mjs"

// Each is a font's size, and a window's width and height.
const setups = [20, 24].flatMap(font => [[font, 320, 256], [font, 390, 750], [font, 750, 390]])

function setFont(tab, size) { return tab.tell("Page.setFontSizes", { fontSizes: { standard: size } }) }

function sizeOfLine(tab) {
  return tab.run(() => parseFloat(getComputedStyle(document.querySelector("footer p")).fontSize))
}

await withTab([], async tab => {
  const faults = []
  async function check(screen) {
    for (const [font, width, height] of setups) {
      await setFont(tab, font)
      await tab.resize(width, height)
      const found = await tab.run(layoutFaults)
      if (found.length > 0) faults.push(`${screen}, at ${font} px in ${width} by ${height}: ${found.join("; ")}`)
    }
  }

  for (const [font, width, height] of setups) {
    await tab.resize(width, height)
    await setFont(tab, 16)
    const usual = await sizeOfLine(tab)
    await setFont(tab, font)
    assert.ok(font === 16 || await sizeOfLine(tab) > usual, `words grow at ${font} px in ${width} by ${height}`)
  }

  await check("before a shot")
  await tab.shoot("13", "59")
  await check("the victory bar")
  await tab.click("How to play")
  await check("How to play")
  await tab.click("Close")
  await tab.click("Caves")
  await check("Caves")
  await tab.click("Carve a copy")
  await check("the workshop")
  await tab.click("Save")
  await tab.shoot("13", "59")
  await tab.click("Share")
  await check("Share")
  assert.ok(faults.length === 0, faults.join("\n"))
})
