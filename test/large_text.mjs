#!/usr/bin/env node
// With any font size from 16 to 24 px, in a window of 360 × 700 or larger, every screen can be read.
import { withTab } from "./chromium.mjs"
import { faultsOnPage } from "./faults_on_page.mjs"

const windows = [[1280, 800], [1024, 700], [960, 950], [860, 800], [360, 740], [360, 700], [480, 700]]

// Presses the last control that's labeled, or else reads, like this. It runs in the page.
function press(label) {
  const controls = [...document.querySelectorAll("button")]
  controls.findLast(it => (it.ariaLabel ?? it.textContent).startsWith(label)).click()
}

// Each is a case, and the presses that lead on from one of its screens to the next. Between them
// they have the largest garden, the longest names and titles, and all that the court can show.
const tours = [
  ["12", "Dulcie", "Suppose mistaken", "Withdraw", "Ask for a hint", "Show me", "How to play"],
  ["1", "C1 + C2 + D2 + C3 + D3 + C4 + D4", "Rest your case", "D4 + Rest your case", "Cases"],
  ["quarter-999999"],
  ["no-such-case"],
]

// The narrowest window in which the court is beside the garden.
async function narrowestWideWindow(tab) {
  const isWide = () => document.querySelector("h1").offsetLeft > document.querySelector(".board").offsetWidth
  await tab.visit("12")
  let narrow = 360, wide = 1920
  while (wide - narrow > 1) {
    const width = Math.floor((narrow + wide) / 2)
    await tab.resize(width, 700)
    if (await tab.run(isWide)) wide = width
    else narrow = width
  }

  return [wide, 700]
}

async function checkScreens(tab, device) {
  const sizes = [...windows, await narrowestWideWindow(tab)]
  for (const [id, ...steps] of tours) {
    await tab.visit(id, ".board, .recess a")
    for (const step of ["", ...steps]) {
      for (const label of step.split(" + ").filter(Boolean)) await tab.run(press, label)
      for (const [width, height] of sizes) {
        await tab.resize(width, height)
        for (const fault of await tab.run(faultsOnPage, device.fontSize)) {
          console.log(`${JSON.stringify(device)}, ${width} × ${height}, case ${id} [${step}]: ${fault}`)
          process.exitCode = 1
        }
      }
    }
  }
}

await Promise.all([false, true].map(async hasTouchScreen => {
  for (const fontSize of [16, 20, 24]) {
    const device = { fontSize, hasTouchScreen }
    await withTab(device, tab => checkScreens(tab, device))
  }
}))
