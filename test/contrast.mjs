#!/usr/bin/env node
// In a high-contrast theme, text has at least 4.5 to 1 against what's behind it. A theme replaces
// only some of the page's colors, and none in an SVG, so this reads the pixels.
import assert from "node:assert/strict"

import { withBrowser } from "./support/chromium.mjs"

// An address, the part of the page to read, and any button to press first.
const screens = [
  ["cocktail-1", "main"],
  ["cocktail-1&labels=tbbrvvbrbrqPb", "main", ".toolbar .primary"],
  ["cocktail-1&labels=nvrrvvvrvrrvr", "main"],
  ["banquet-5", "main"],
  ["banquet-5", "dialog", `[aria-label="How to play"]`],
  ["banquet-5&labels=x", ".toast"],
]

// These two run in the page.
async function settle(button) {
  while (!document.querySelector(".progress")) await new Promise(requestAnimationFrame)
  if (button) document.querySelector(button).click()
  await new Promise(requestAnimationFrame)
  await Promise.allSettled(document.getAnimations().map(animation => animation.finished))
  await new Promise(requestAnimationFrame)
}

// Each piece of text, with its contrast. Its box's commonest color is what's behind it, and its ink
// is the color that stands out most from that, of those that fill more than a speck. This leaves
// out disabled buttons, which the theme dims, and words that are only for a screen reader.
async function contrasts(selector, png) {
  const picture = await createImageBitmap(new Blob([Uint8Array.from(atob(png), c => c.charCodeAt())]))
  const pen = new OffscreenCanvas(picture.width, picture.height).getContext("2d")
  pen.drawImage(picture, 0, 0)

  function luminance(color) {
    const [red, green, blue] = [0, 8, 16].map(shift => (color >> shift & 255) / 255)
      .map(part => part <= 0.04045 ? part / 12.92 : ((part + 0.055) / 1.055) ** 2.4)
    return 0.2126 * red + 0.7152 * green + 0.0722 * blue
  }

  function contrastIn({ x, y, width, height }) {
    const { data } = pen.getImageData(...[x, y, width, height].map(it => it * devicePixelRatio))
    const counts = new Map()
    for (const color of new Uint32Array(data.buffer)) counts.set(color, (counts.get(color) ?? 0) + 1)
    const [behind, ...others] = [...counts].filter(([, count]) => count >= 4)
      .sort((a, b) => b[1] - a[1]).map(([color]) => luminance(color) + 0.05)
    return Math.max(1, ...others.map(ink => Math.max(ink / behind, behind / ink)))
  }

  const found = []
  const walker = document.createTreeWalker(document.body, NodeFilter.SHOW_TEXT)
  for (let text; text = walker.nextNode(); ) {
    const parent = text.parentElement
    if (!text.data.trim() || !parent.closest(selector) || parent.closest(":disabled")) continue
    if (parent.getBoundingClientRect().width <= 1) continue
    const range = new Range()
    range.selectNode(text)
    found.push([text.data.trim(), contrastIn(range.getClientRects()[0])])
  }

  return found
}

await withBrowser(async openTab => {
  const { visit, run, send, screenshot } = await openTab()
  const faint = []

  async function read(theme, address, selector, button) {
    await visit(`/?napkin=${address}`)
    await run(settle, button)
    const found = await run(contrasts, selector, await screenshot())
    assert.notEqual(found.length, 0)
    for (const [text, ratio] of found) {
      if (ratio < 4.5) faint.push(`${theme}, ${address}: "${text}" has ${ratio.toFixed(1)} to 1`)
    }

    await run(() => localStorage.clear())
    return found.map(([text]) => text).join(" ")
  }

  // This is tall enough for all of the help.
  const size = { width: 1000, height: 1300, deviceScaleFactor: 3, mobile: false }
  await send("Emulation.setDeviceMetricsOverride", size)
  for (const theme of ["light", "dark"]) {
    const features =
      [{ name: "forced-colors", value: "active" }, { name: "prefers-color-scheme", value: theme }]
    await send("Emulation.setEmulatedMedia", { features })
    const names = await read(theme, "cocktail-1", `.board, .key, [aria-selected="true"]`)
    assert.equal(names, "Cocktail 4 × 4 A 1 B 2 C 3 D 4 E 5 1 2 3 4")
    for (const screen of screens) await read(theme, ...screen)
  }

  assert.ok(faint.length === 0, faint.join("\n"))
})
