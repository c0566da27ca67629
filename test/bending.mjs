#!/usr/bin/env node
// Bends the longest grooves that a disc can hold, on the built page.
import assert from "node:assert/strict"
import { after, test } from "node:test"
import { startBrowser } from "./studio/chromium.mjs"

const browser = await startBrowser(process.env.SITE)
after(browser.stop)

const laps = (count, spokes) => Array.from({ length: count * spokes }, (_, beat) => Math.floor(beat / spokes))

async function startBending(disc, draft) {
  const save = JSON.stringify({ records: { [disc]: { draft } } })
  const tab = await browser.openTab(`/?disc=${disc}`, `localStorage["spiral-groove"] = '${save}'`)
  await tab.evaluate(`(async () => {
    while (!document.querySelector(".stud")) await new Promise(requestAnimationFrame)
  })()`)
  await tab.press("b")
  return {
    async press(key, times = 1) {
      for (let i = 0; i < times; i++) await tab.press(key)
    },
    advice: () => tab.evaluate(`new Promise(requestAnimationFrame).then(() => document.querySelector(".advice").textContent)`),
    draft: () => tab.evaluate(`JSON.parse(localStorage["spiral-groove"]).records["${disc}"].draft`),
  }
}

test("a groove that fills every ring has no room to bend at any beat", { timeout: 120_000 }, async () => {
  const full = [...laps(7, 16), 7]
  const page = await startBending("reel-1", full)
  for (let beat = full.length - 2; beat >= 0; beat--) {
    for (const key of ["ArrowUp", "ArrowDown", "ArrowLeft"]) await page.press(key)
  }

  assert.match(await page.advice(), /^Bending lap 1, beat 1, at the \w+ on ring 1\.$/)
  assert.deepEqual(await page.draft(), full)
})

test("with one ring to spare, a bend goes through all eight laps and back", { timeout: 120_000 }, async () => {
  const start = laps(8, 12)
  const page = await startBending("carillon-1", start)
  await page.press("ArrowLeft", 90)
  await page.press("ArrowDown")
  assert.match(await page.advice(), /^Bending lap 1, beat 6, .* 7 other beats gave way\.$/)
  assert.deepEqual(await page.draft(), start.map((ring, beat) => ring + (beat % 12 === 5)))
  await page.press("ArrowUp")
  assert.deepEqual(await page.draft(), start)
})
