#!/usr/bin/env node
// Staying, when the browser asks before a reload, keeps everything.
import assert from "node:assert/strict"
import { withTab } from "./lib/browser.mjs"

async function reloadButStay(tab) {
  tab.questions.length = 0
  await tab.run(() => void setTimeout(() => location.reload()))
  await tab.until("the browser asks", () => tab.questions.includes("beforeunload"))
}

async function hasBoulder(tab) {
  return (await tab.texts("option")).some(it => it.startsWith("Boulder 1 at"))
}

await withTab([], async tab => {
  for (const button of ["Caves", "Carve a copy", "Add boulder"]) await tab.click(button)
  await reloadButStay(tab)
  assert.equal(await hasBoulder(tab), true)
  await tab.click("Undo")
  assert.equal(await hasBoulder(tab), false)

  // This fills the real storage, to the last character.
  await tab.run(() => {
    let filler = ""
    for (let size = 1 << 23; size >= 1; size >>= 1) {
      try {
        localStorage.filler = filler + "x".repeat(size)
        filler = localStorage.filler
      } catch {}
    }
  })
  await tab.type("Name", "Mine")
  for (const button of ["Save", "Dismiss"]) await tab.click(button)
  await reloadButStay(tab)
  await tab.run(() => localStorage.removeItem("filler"))
  await tab.shoot("270", "20")
  assert.match(await tab.run(() => localStorage["crystal-cave.caves"]), /"Mine"/)
})
