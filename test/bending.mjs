#!/usr/bin/env node
// Bends the longest grooves that a disc can hold, on the built page.
import assert from "node:assert/strict"
import { test } from "node:test"
import { ringByRing } from "./studio/discs.mjs"
import { advice, openPage, savedRecords, twoFrames } from "./studio/page.mjs"

const drawnAdvice = `${twoFrames}.then(() => ${advice})`
const savedDraft = disc => `${savedRecords}["${disc}"].draft`

test("a groove that fills every ring has no room to bend at any beat", { timeout: 120_000 }, async t => {
  const full = ringByRing(113, 16)
  const tab = await openPage(t, "/?disc=reel-1", { "reel-1": { draft: full } })
  await tab.press("b")
  for (let beat = full.length - 2; beat >= 0; beat--) {
    for (const key of ["ArrowUp", "ArrowDown", "ArrowLeft"]) await tab.press(key)
  }

  assert.match(await tab.evaluate(drawnAdvice), /^Bending lap 1, beat 1, at the \w+ on ring 1\.$/)
  assert.deepEqual(await tab.evaluate(savedDraft("reel-1")), full)
})

test("with one ring to spare, a bend goes through all eight laps and back", { timeout: 120_000 }, async t => {
  const start = ringByRing(96, 12)
  const tab = await openPage(t, "/?disc=carillon-1", { "carillon-1": { draft: start } })
  await tab.press("b")
  for (let i = 0; i < 90; i++) await tab.press("ArrowLeft")
  await tab.press("ArrowDown")
  assert.match(await tab.evaluate(drawnAdvice), /^Bending lap 1, beat 6, .* 7 other beats gave way\.$/)
  assert.deepEqual(await tab.evaluate(savedDraft("carillon-1")), start.map((ring, beat) => ring + (beat % 12 === 5)))
  await tab.press("ArrowUp")
  assert.deepEqual(await tab.evaluate(savedDraft("carillon-1")), start)
})
