#!/usr/bin/env node
// Page tests only pretend to have workers. This has the built page check a full cabinet in a real one.
import assert from "node:assert/strict"
import { test } from "node:test"
import { until } from "./studio/chromium.mjs"
import { lullabyAnswer } from "./studio/discs.mjs"
import { openPage, saveText, savedRecords } from "./studio/page.mjs"

test("a worker finds the one real win among 200", { timeout: 120_000 }, async t => {
  const records = {}
  for (const grade of ["lullaby", "reel", "waltz", "carillon"]) {
    for (let number = 1; number <= 50; number++) records[`${grade}-${number}`] = { winning: lullabyAnswer }
  }

  const before = `
    var replies = 0
    window.Worker = class extends Worker {
      constructor(...args) {
        super(...args)
        this.addEventListener("message", () => replies++)
      }
    }`
  const tab = await openPage(t, "/", records, { before })
  await tab.evaluate(`document.querySelector('[aria-label="Discs"]').click()`)
  await until(tab, `document.querySelector("dialog li") && document.querySelectorAll("a.solved").length < 200`)
  const solved = await tab.evaluate(`[...document.querySelectorAll("a.solved")].map(link => link.search)`)
  assert.deepEqual(solved, ["?disc=lullaby-1"])
  assert.ok(await tab.evaluate("replies") > 0)
})

// This is about the largest save that leaves a browser room for a copy.
test("one damaged record among 14,000 costs none of the others", { timeout: 120_000 }, async t => {
  const records = {}
  for (let number = 1; number <= 14_000; number++) {
    records[`reel-${number}`] = { draft: Array(50).fill(number % 2), winning: [], needed_hint: number % 3 === 0 }
  }

  const damaged = { "waltz-1": { draft: "oops" }, ...records }
  const tab = await openPage(t, "/", damaged)
  await until(tab, "location.search")
  assert.deepEqual(await tab.evaluate(savedRecords), records)
  const unread = await tab.evaluate(`localStorage["spiral-groove.unread"]`)
  assert.ok(unread === saveText(damaged), "the original text wasn't kept aside")
})
