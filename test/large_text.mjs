#!/usr/bin/env node
// Case 12 can be read and played with the browser's larger font sizes.
import { withTab } from "./chromium.mjs"

const windows = [[1280, 800], [1024, 700], [960, 950], [860, 800], [360, 740]]

// This runs in the page.
function findFaults() {
  const box = selector => document.querySelector(selector).getBoundingClientRect()
  const overlap = (a, b) => a.left < b.right && b.left < a.right && a.top < b.bottom && b.top < a.bottom
  const { scrollWidth, clientWidth } = document.documentElement
  return [
    box(".board").width < 300 && `the garden is ${box(".board").width} px wide`,
    scrollWidth > clientWidth && "the page scrolls sideways",
    overlap(box(".segmented"), box("hgroup")) && "the brushes cover the rules",
    box(".masthead b").top < 0 && "the game's title is cut off",
    overlap(box(".masthead b"), box("h1")) && "the titles overlap",
  ].filter(Boolean)
}

for (const fontSize of [20, 24]) {
  await withTab({ fontSize }, async tab => {
    await tab.visit("12")
    for (const [width, height] of windows) {
      await tab.resize(width, height)
      for (const fault of await tab.run(findFaults)) {
        console.log(`${fontSize} px at ${width} × ${height}: ${fault}`)
        process.exitCode = 1
      }
    }
  })
}
