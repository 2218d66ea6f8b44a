#!/usr/bin/env node
// Ridges are solid and red, and valleys dashed and blue, wherever they're drawn. This reads the
// pixels along each line, so it doesn't matter which style sheet or rule gets that wrong.
import assert from "node:assert/strict"

import { withPage } from "./support/chromium.mjs"

const onNapkin = name => `.board .crease[aria-label^="${name}:"]`
const inCloseUp = direction => `.disc .crease[aria-label*=", ${direction}:"]`

// On Cocktail No. 1, B3–C4 and C2–B3 are pinned. The player labels A3–B3 and B3–B5.
const clicks = [onNapkin("A3–B3"), onNapkin("B3–B5"), onNapkin("B3–B5"), `[aria-label^="Point B3:"]`]

const lines = {
  ridge: [onNapkin("B3–C4"), inCloseUp("southeast"), onNapkin("A3–B3"), inCloseUp("west")],
  valley: [onNapkin("C2–B3"), inCloseUp("northeast"), onNapkin("B3–B5"), inCloseUp("south")],
}

// These two run in the page.
async function click(selector) {
  while (!document.querySelector(selector)) await new Promise(requestAnimationFrame)
  document.querySelector(selector).dispatchEvent(new MouseEvent("click", { bubbles: true }))
  await new Promise(requestAnimationFrame)
}

// It leaves out a line's ends, where the points are, and the place of any pin.
async function pixelsAlong(selectors, png) {
  const picture = await createImageBitmap(new Blob([Uint8Array.from(atob(png), c => c.charCodeAt())]))
  const pen = new OffscreenCanvas(picture.width, picture.height).getContext("2d")
  pen.drawImage(picture, 0, 0)
  return selectors.map(selector => {
    const thread = document.querySelector(`${selector} > .thread`)
    const isPinned = document.querySelector(`${selector} > .pin`) !== null
    const pixels = []
    for (let percent = 15; percent <= 85; percent += 0.5) {
      if (isPinned && Math.abs(percent - 50) < 13) continue
      const { x, y } = thread
        .getPointAtLength(thread.getTotalLength() * percent / 100)
        .matrixTransform(thread.getScreenCTM())
      pixels.push([...pen.getImageData(x * devicePixelRatio, y * devicePixelRatio, 1, 1).data])
    }

    return pixels
  })
}

function colorName([red, green, blue]) {
  if (red > Math.max(green, blue) + 80) return "red"
  return blue > Math.max(red + 80, green) ? "blue" : "bare"
}

// Words such as "dashed blue". A dashed line has several dashes, and gaps that are plain to see.
function lookOf(pixels) {
  const names = pixels.map(colorName)
  const colors = [...new Set(names.filter(name => name !== "bare"))].join(" and ") || "colorless"
  const dashes = names.filter((name, at) => name !== "bare" && name !== names[at - 1]).length
  const gaps = names.filter(name => name === "bare").length / names.length
  if (gaps === 0) return `solid ${colors}`
  return `${dashes >= 2 && gaps > 0.15 && gaps < 0.7 ? "dashed" : "patchy"} ${colors}`
}

function inkOf(pixels) {
  const inked = pixels.filter(pixel => colorName(pixel) !== "bare").map(String)
  const count = ink => inked.filter(other => other === ink).length
  return inked.reduce((commonest, ink) => count(ink) > count(commonest) ? ink : commonest)
}

await withPage("/?napkin=cocktail-1", async ({ run, screenshot }) => {
  for (const selector of clicks) await run(click, selector)
  const png = await screenshot()
  for (const [label, look] of [["ridge", "solid red"], ["valley", "dashed blue"]]) {
    const selectors = [`.legend .${label}`, ...lines[label]]
    const drawn = await run(pixelsAlong, selectors, png)
    for (const [at, pixels] of drawn.entries()) {
      assert.equal(lookOf(pixels), look, `${selectors[at]} is ${lookOf(pixels)}, not ${look}`)
      assert.equal(inkOf(pixels), inkOf(drawn[0]), `${selectors[at]} isn't the legend's color`)
    }
  }
})
