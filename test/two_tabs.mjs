#!/usr/bin/env node
// Tabs that act at nearly the same moment keep each other's work. A real tab's view of storage lags
// behind the others' writes, most of all while it's starting, and a page test's never does.
import assert from "node:assert/strict"
import { setTimeout as sleep } from "node:timers/promises"

import { withBrowser } from "./support/chromium.mjs"
import { click, onNapkin } from "./support/page.mjs"

const links = [
  ["/?napkin=cocktail-2&labels=nrbrrvvrrvbrbbbbrbrvbbbrb", 11],
  ["/?napkin=dinner-7&labels=nrvrbvrbbrvbrbbrvvrbrbbvbbbbbbvbvbrbrbbvbbbvbbbbbbbrbbrvbrrbb", 35],
]

const crease = onNapkin("A1–B2")

// These two run in the page.
async function creasesLeft() {
  while (!document.querySelector(".progress")) await new Promise(requestAnimationFrame)
  return parseInt(document.querySelector(".progress").textContent)
}

function stateOf(selector) {
  const canUndo = !document.querySelector(`[aria-label="Undo"]`).disabled
  return [document.querySelector(selector).ariaLabel, canUndo]
}

async function reload(tab) {
  const address = await tab.run(() => location.search)
  await tab.visit("/icon.svg")
  await tab.visit(`/${address}`)
}

await withBrowser(async openTab => {
  const tabs = [await openTab(), await openTab()]
  const [first, second] = tabs

  async function forgetEverything() {
    for (const tab of tabs) await tab.visit("/icon.svg")
    for (const tab of tabs) await tab.run(() => localStorage.clear())
    for (const tab of tabs) await tab.visit("about:blank")
  }

  for (const delay of [0, 50, 100]) {
    for (const order of [links, links.toReversed()]) {
      await Promise.all(tabs.map((tab, at) => sleep(at * delay).then(() => tab.visit(order[at][0]))))
      await sleep(1000)
      const expected = [delay, ...order.map(([, left]) => left)]
      const shown = async () => [delay, await first.run(creasesLeft), await second.run(creasesLeft)]
      assert.deepEqual(await shown(), expected)
      for (const tab of tabs) await reload(tab)
      assert.deepEqual(await shown(), expected)
      await forgetEverything()
    }
  }

  for (const delay of [30, 60, 90, 120]) {
    await first.visit("/?napkin=cocktail-2")
    assert.equal(await first.run(creasesLeft), 16)
    await Promise.all([second.visit("/?napkin=banquet-5"), sleep(delay).then(() => first.run(click, crease))])
    await sleep(1000)
    const shown = async () => [delay, await first.run(creasesLeft), ...await first.run(stateOf, crease)]
    assert.deepEqual(await shown(), [delay, 15, "A1–B2: ridge", true])
    await reload(first)
    assert.deepEqual(await shown(), [delay, 15, "A1–B2: ridge", false])
    await forgetEverything()
  }
})
