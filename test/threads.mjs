#!/usr/bin/env node
// Ridges are solid and red, and valleys dashed and blue, wherever they're drawn. This reads the
// pixels along each line, so it doesn't matter which style sheet or rule gets that wrong. It reads
// those beside each line too, where pencil and the guess differ from sure labels in light and dark.
import assert from "node:assert/strict"

import { withPage } from "./support/chromium.mjs"
import { click, onNapkin } from "./support/page.mjs"

const inCloseUp = direction => `.disc .crease[aria-label*=", ${direction}:"]`

// On Cocktail No. 1, B3–C4 and C2–B3 are pinned. The player labels A3–B3 and B3–B5.
const clicks = [onNapkin("A3–B3"), onNapkin("B3–B5"), onNapkin("B3–B5"), `[aria-label^="Point B3:"]`]

const lines = {
  ridge: [onNapkin("B3–C4"), inCloseUp("southeast"), onNapkin("A3–B3"), inCloseUp("west")],
  valley: [onNapkin("C2–B3"), inCloseUp("northeast"), onNapkin("B3–B5"), inCloseUp("south")],
}

// Then the player begins a trial, and pencils C4–E4 as the guess, a valley, and C4–C5 as a ridge.
const trialClicks = [
  ".trial button", onNapkin("C4–E4"), onNapkin("C4–E4"), onNapkin("C4–C5"), `[aria-label^="Point C4:"]`,
]

const inTrial = [
  [[onNapkin("C4–E4"), inCloseUp("east")], "dashed blue", "outlined, with a blot"],
  [[onNapkin("C4–C5"), inCloseUp("south")], "solid red", "outlined"],
  [[onNapkin("A3–B3"), inCloseUp("northwest")], "solid red", "plain"],
]

// This runs in the page. It leaves out a line's ends, where the points are, and the place of any pin.
// `aside` is a distance from the line, in the drawing's units.
async function pixelsAlong(selectors, png, aside = 0) {
  const picture = await createImageBitmap(new Blob([Uint8Array.from(atob(png), c => c.charCodeAt())]))
  const pen = new OffscreenCanvas(picture.width, picture.height).getContext("2d")
  pen.drawImage(picture, 0, 0)
  return selectors.map(selector => {
    const thread = document.querySelector(`${selector} > .thread`)
    const isPinned = document.querySelector(`${selector} > .pin`) !== null
    const pixels = []
    for (let percent = 15; percent <= 85; percent += 0.5) {
      if (isPinned && Math.abs(percent - 50) < 13) continue
      const { x, y } = new DOMPoint(thread.getTotalLength() * percent / 100, aside)
        .matrixTransform(thread.getScreenCTM())
      pixels.push([...pen.getImageData(x * devicePixelRatio, y * devicePixelRatio, 1, 1).data])
    }

    return pixels
  })
}

function colorName([red, green, blue]) {
  if (red > Math.max(green, blue) + 80) return "red"
  return blue > Math.max(red + 80, green) ? "blue" : "bare"
}

// Words such as "dashed blue". A dashed line has several dashes, and gaps that are plain to see.
function lookOf(pixels) {
  const names = pixels.map(colorName)
  const colors = [...new Set(names.filter(name => name !== "bare"))].join(" and ") || "colorless"
  const dashes = names.filter((name, at) => name !== "bare" && name !== names[at - 1]).length
  const gaps = names.filter(name => name === "bare").length / names.length
  if (gaps === 0) return `solid ${colors}`
  return `${dashes >= 2 && gaps > 0.15 && gaps < 0.7 ? "dashed" : "patchy"} ${colors}`
}

function inkOf(pixels) {
  const inked = pixels.filter(pixel => colorName(pixel) !== "bare").map(String)
  const count = ink => inked.filter(other => other === ink).length
  return inked.reduce((commonest, ink) => count(ink) > count(commonest) ? ink : commonest)
}

const darkShare = pixels =>
  pixels.filter(([red, green, blue]) => Math.max(red, green, blue) < 100).length / pixels.length

// `near` is along a sleeve's edge, and `far` is outside it.
function surroundOf(near, far) {
  if (darkShare(near) < 0.9) return darkShare(near) + darkShare(far) < 0.05 ? "plain" : "smudged"
  return darkShare(far) > 0.05 ? "outlined, with a blot" : "outlined"
}

await withPage("/?napkin=cocktail-1", async ({ run, screenshot }) => {
  for (const selector of clicks) await run(click, selector)
  const png = await screenshot()
  for (const [label, look] of [["ridge", "solid red"], ["valley", "dashed blue"]]) {
    const selectors = [`.legend .${label}`, ...lines[label]]
    const drawn = await run(pixelsAlong, selectors, png)
    for (const [at, pixels] of drawn.entries()) {
      assert.equal(lookOf(pixels), look, `${selectors[at]} is ${lookOf(pixels)}, not ${look}`)
      assert.equal(inkOf(pixels), inkOf(drawn[0]), `${selectors[at]} isn't the legend's color`)
    }
  }

  for (const selector of trialClicks) await run(click, selector)
  const trialPng = await screenshot()
  for (const [selectors, look, surround] of inTrial) {
    const [on, near, far] =
      await Promise.all([0, 11, 18].map(aside => run(pixelsAlong, selectors, trialPng, aside)))
    for (const [at, selector] of selectors.entries()) {
      assert.deepEqual([selector, lookOf(on[at]), surroundOf(near[at], far[at])], [selector, look, surround])
    }
  }
})
