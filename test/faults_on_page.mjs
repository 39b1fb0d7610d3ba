// Lists whatever makes the page hard to read, as it's drawn now. This runs in the page, so it can
// use nothing from outside itself.
export function faultsOnPage(fontSize) {
  const faults = new Set()
  const scene = document.querySelector("dialog") ?? document.body
  const all = selector => [...scene.querySelectorAll(selector)]
  const isShown = element => element.checkVisibility({ visibilityProperty: true })
  const boxOf = element => element.getBoundingClientRect()
  const name = element => element.getAttribute("class") || element.localName

  // Boxes that only touch, give or take their rounding, neither overlap nor spill.
  const overlap = (a, b) =>
    Math.min(a.right, b.right) - Math.max(a.left, b.left) > 1
      && Math.min(a.bottom, b.bottom) - Math.max(a.top, b.top) > 1
  const spills = (inner, outer) =>
    Math.max(outer.left - inner.left, inner.right - outer.right, outer.top - inner.top, inner.bottom - outer.bottom) > 1

  for (const garden of all(".board").map(boxOf)) {
    if (garden.width < 300) faults.add(`the garden is ${garden.width} px wide`)
  }

  for (const element of [document.documentElement, ...document.querySelectorAll("dialog")]) {
    if (element.scrollWidth > element.clientWidth) faults.add(`${name(element)} scrolls sideways`)
  }

  // Each line of words, without the space above and below its letters. What's written on the garden
  // and the witnesses is part of the picture, and tags.tests looks after that.
  const lines = []
  const texts = document.createTreeWalker(scene, NodeFilter.SHOW_TEXT)
  for (let text; (text = texts.nextNode());) {
    const element = text.parentElement, words = `"${text.data.trim().slice(0, 24)}"`
    if (!text.data.trim() || !isShown(element) || element.closest("svg, .board, .sr-only")) continue
    const range = new Range()
    range.selectNode(text)
    for (const { x, y, width, height } of range.getClientRects()) {
      lines.push({ element, words, box: new DOMRect(x, y + height * .2, width, height * .6) })
    }
  }

  // On a phone, the first objection is meant to lie over the case's story.
  const mayCover = (upper, lower) => upper.closest(".outcry") && lower.closest("hgroup")
  const solids = all("button, a, svg, .board, .outcry").filter(isShown)
  for (const line of lines) {
    const { element, words, box } = line
    if (parseFloat(getComputedStyle(element).fontSize) < fontSize * .6) faults.add(`${words} is too small`)

    const frame = element.closest("button:not(.witness), .cases a, li, section, hgroup, .outcry, .masthead, main")
    if (frame && spills(box, boxOf(frame))) faults.add(`${words} spills out of ${name(frame)}`)

    for (const other of lines) {
      if (other.element === element || mayCover(element, other.element) || mayCover(other.element, element)) continue
      if (overlap(box, other.box)) faults.add(`${words} runs into ${other.words}`)
    }

    for (const solid of solids) {
      const isItsOwn = solid.contains(element) || element.closest(".picture, .witness")?.contains(solid)
      if (isItsOwn || mayCover(solid, element) || mayCover(element, solid)) continue
      if ([...solid.getClientRects()].some(it => overlap(box, it))) faults.add(`${name(solid)} covers ${words}`)
    }
  }

  return [...faults]
}
