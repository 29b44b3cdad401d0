#!/usr/bin/env node
// With any font from 16 to 24 px, every screen fits every window of at least 320 by 256.
import assert from "node:assert/strict"
import { withTab } from "./lib/browser.mjs"
import { layoutFaults, wordSizes } from "./lib/layout.mjs"

// Each is a font's size, and a window's width and height.
const setups = []
for (const font of [16, 20, 24]) {
  for (const size of [[320, 256], [320, 750], [390, 750], [750, 390]]) setups.push([font, ...size])

  // The layout is tightest where it has just changed.
  for (const width of [20 * font, 30 * font, 280 + 17 * font, 280 + 21 * font, 56 * font]) {
    for (const height of [256, 30 * font]) setups.push([font, width, height])
  }
}

// The rest are drawn at random, but are the same each time.
let seed = 1
const below = limit => (seed = seed * 48271 % 2147483647) % limit
for (let i = 0; i < 30; i++) setups.push([16 + below(9), 320 + below(i % 2 ? 200 : 1100), 256 + below(500)])

const widestName = "W".repeat(30)

function setFont(tab, size) { return tab.tell("Page.setFontSizes", { fontSizes: { standard: size } }) }

async function checkScreens(tab) {
  const faults = []
  async function check(screen) {
    for (const [font, width, height] of setups) {
      await tab.resize(width, height)
      await setFont(tab, 16)
      const usual = await tab.run(wordSizes)
      await setFont(tab, font)
      const found = await tab.run(layoutFaults)
      const sizes = await tab.run(wordSizes)
      if (font > 16 && sizes.some((size, i) => size <= usual[i])) found.push("a word hasn't grown")
      if (found.length > 0) faults.push(`${screen}, at ${font} px in ${width} by ${height}: ${found.join("; ")}`)
    }
  }

  await check("before a shot")
  await tab.shoot("270", "20")
  await check("a report")
  await tab.shoot("13", "59")
  await check("the victory bar")
  for (const button of ["How to play", "Keys"]) await tab.click(button)
  await check("How to play")
  for (const button of ["Close", "Caves", "Carve a copy"]) await tab.click(button)
  await tab.type("Name", widestName)
  await tab.click("Save")
  await tab.shoot("13", "59")
  await check("the victory bar of a cave with the widest name")
  await tab.click("Share")
  await check("Share")
  for (const button of ["Close", "Caves"]) await tab.click(button)
  await check("Caves")
  await tab.click(`Delete ${widestName}`)
  await check("the question before a deletion")
  for (const button of ["Cancel", `Edit ${widestName}`, "Add patch"]) await tab.click(button)
  await tab.type("X", "1400")
  await tab.type("Radius", "0")
  await tab.click("Place")
  await check("the workshop, with a patch, a refusal and a warning")
  await tab.click("Add boulder")
  await tab.type("X", "1100")
  await tab.click("Add corner")
  await check("the workshop, with a boulder's corner")
  await tab.click("Cancel")
  await check("the question before edits are discarded")
  assert.ok(faults.length === 0, faults.join("\n"))
}

// A phone has larger controls, and its scroll bars take no room.
const phone = [
  "--hide-scrollbars",
  "--blink-settings=primaryPointerType=2,availablePointerTypes=2,primaryHoverType=1,availableHoverTypes=1",
]

await Promise.all([[], phone].map(flags => withTab(flags, checkScreens)))
