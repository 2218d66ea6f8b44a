#!/usr/bin/env node
// A browser that won't copy gets the link to copy by hand. A page test's clipboard never refuses.
import assert from "node:assert/strict"
import { setTimeout as sleep } from "node:timers/promises"

import { withPage } from "./support/chromium.mjs"
import { click, onNapkin } from "./support/page.mjs"

const copyButton = `[aria-label="Copy link"]`

// These two run in the page.
async function napkinShown() {
  while (!document.querySelector(".progress")) await new Promise(requestAnimationFrame)
  await new Promise(requestAnimationFrame)
  return {
    labels: [...document.querySelectorAll(".board .crease")]
      .map(crease => crease.ariaLabel)
      .filter(words => !/(blank|pinned)$/.test(words)),
    progress: document.querySelector(".progress").textContent,
    toasts: document.querySelectorAll(".toast").length,
    address: location.search,
  }
}

async function selectedLink() {
  while (!document.querySelector("dialog[open]")) await new Promise(requestAnimationFrame)
  await new Promise(requestAnimationFrame)
  const field = document.activeElement
  if (field.scrollHeight > field.clientHeight) throw new Error("some of the link is out of sight")
  return field.value.slice(field.selectionStart, field.selectionEnd)
}

const expected = {
  labels: ["C1–C2: valley", "A2–C2: ridge", "C4–E4: ridge"],
  progress: "5 creases left · 1 of 4 points flat",
  toasts: 0,
  address: "?napkin=cocktail-1",
}

await withPage("/?napkin=cocktail-1", async ({ run, send }) => {
  async function press(key, windowsVirtualKeyCode) {
    for (const type of ["keyDown", "keyUp"]) {
      await send("Input.dispatchKeyEvent", { type, key, windowsVirtualKeyCode })
    }

    await run(() => new Promise(requestAnimationFrame))
  }

  const focusAndClick = selector => run(click, selector, { takesFocus: true })
  const isDialogOpen = () => run(() => document.querySelector("dialog[open]") !== null)
  for (const name of ["A2–C2", "C1–C2", "C1–C2", "C4–E4"]) await focusAndClick(onNapkin(name))

  // Stet tries the older way of copying too, so both have to refuse.
  await run(() => {
    navigator.clipboard.writeText = () => Promise.reject(new DOMException("No", "NotAllowedError"))
    document.execCommand = () => false
  })

  await focusAndClick(copyButton)
  const link = await run(selectedLink)
  assert.equal(link, `${await run(() => location.href)}&labels=nvbrvvbrbrbrb`)

  // It outlasts any toast, and the game's keys and a click outside do nothing meanwhile.
  await press("1", 49)
  await sleep(6000)
  assert.equal(await run(selectedLink), link)
  for (const type of ["mousePressed", "mouseReleased"]) {
    await send("Input.dispatchMouseEvent", { type, x: 20, y: 20, button: "left", clickCount: 1 })
  }

  assert.equal(await isDialogOpen(), true)
  assert.deepEqual(await run(napkinShown), expected)
  await press("Escape", 27)
  assert.equal(await isDialogOpen(), false)
  assert.equal(await run(() => document.activeElement.ariaLabel), "Copy link")

  // A page that isn't served by https has only the older way.
  await run(() => { delete Navigator.prototype.clipboard })
  await focusAndClick(copyButton)
  assert.equal(await run(selectedLink), link)
  await focusAndClick("dialog button")
  assert.equal(await isDialogOpen(), false)

  await run(() => localStorage.clear())
  await send("Page.navigate", { url: link })
  assert.deepEqual(await run(napkinShown), expected)
})
