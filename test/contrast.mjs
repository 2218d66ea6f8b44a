#!/usr/bin/env node
// In a high-contrast theme, text has at least 4.5 to 1 against what's behind it. A theme replaces
// only some of the page's colors, and none in an SVG, so this reads the pixels.
import assert from "node:assert/strict"

import { withBrowser } from "./support/chromium.mjs"

// These two run in the page.
async function settle() {
  while (!document.querySelector(".progress")) await new Promise(requestAnimationFrame)
  await Promise.allSettled(document.getAnimations().map(animation => animation.finished))
  await new Promise(requestAnimationFrame)
}

// Each piece of text, with its contrast. Its box's commonest color is what's behind it, and its ink
// is the color that stands out most from that, of those that fill more than a speck.
async function contrasts(selector, png) {
  const picture = await createImageBitmap(new Blob([Uint8Array.from(atob(png), c => c.charCodeAt())]))
  const pen = new OffscreenCanvas(picture.width, picture.height).getContext("2d")
  pen.drawImage(picture, 0, 0)

  function luminance(color) {
    const [red, green, blue] = [0, 8, 16].map(shift => (color >> shift & 255) / 255)
      .map(part => part <= 0.04045 ? part / 12.92 : ((part + 0.055) / 1.055) ** 2.4)
    return 0.2126 * red + 0.7152 * green + 0.0722 * blue
  }

  function contrastIn({ x, y, width, height }) {
    const { data } = pen.getImageData(...[x, y, width, height].map(it => it * devicePixelRatio))
    const counts = new Map()
    for (const color of new Uint32Array(data.buffer)) counts.set(color, (counts.get(color) ?? 0) + 1)
    const [behind, ...others] = [...counts].filter(([, count]) => count >= 4)
      .sort((a, b) => b[1] - a[1]).map(([color]) => luminance(color) + 0.05)
    return Math.max(1, ...others.map(ink => Math.max(ink / behind, behind / ink)))
  }

  const found = []
  const walker = document.createTreeWalker(document.body, NodeFilter.SHOW_TEXT)
  for (let text; text = walker.nextNode(); ) {
    if (!text.data.trim() || !text.parentElement.closest(selector)) continue
    const range = new Range()
    range.selectNode(text)
    found.push([text.data.trim(), contrastIn(range.getClientRects()[0])])
  }

  return found
}

await withBrowser(async openTab => {
  const { visit, run, send, screenshot } = await openTab()
  const faint = []
  for (const theme of ["light", "dark"]) {
    const features =
      [{ name: "forced-colors", value: "active" }, { name: "prefers-color-scheme", value: theme }]
    await send("Emulation.setEmulatedMedia", { features })
    await visit("/?napkin=cocktail-1")
    await run(settle)
    const found = await run(contrasts, `.board, .key, [aria-selected="true"]`, await screenshot())
    assert.equal(found.map(([text]) => text).join(" "), "Cocktail 4 × 4 A 1 B 2 C 3 D 4 E 5 1 2 3 4")
    for (const [text, ratio] of found) {
      if (ratio < 4.5) faint.push(`${theme}: "${text}" has ${ratio.toFixed(1)} to 1`)
    }
  }

  assert.deepEqual(faint, [])
})
