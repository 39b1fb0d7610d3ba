#!/usr/bin/env node
// The court moves from below the garden to beside it at a width that depends on the font's size.
import assert from "node:assert/strict"
import { withTab } from "./chromium.mjs"

// This runs in the page.
function placeOfCourt() {
  const [garden, court] = [".board", ".bench"].map(it => document.querySelector(it).getBoundingClientRect())
  if (court.left >= garden.right) return "beside"
  return court.top >= garden.bottom ? "below" : "over"
}

for (const [fontSize, narrowestWide] of [[16, 860], [24, 1118]]) {
  await withTab({ fontSize }, async tab => {
    await tab.visit("12")
    for (const [width, place] of [[narrowestWide - 1, "below"], [narrowestWide, "beside"]]) {
      await tab.resize(width, 800)
      assert.equal(await tab.run(placeOfCourt), place, `at ${width} px, with a ${fontSize} px font`)
    }
  })
}
