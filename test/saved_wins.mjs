#!/usr/bin/env node
// Page tests only pretend to have workers. This has the built page check a full cabinet in a real one.
import assert from "node:assert/strict"
import { after, test } from "node:test"
import { startBrowser } from "./studio/chromium.mjs"

const browser = await startBrowser(process.env.SITE)
after(browser.stop)

const answer = [0, 0, 0, 0, 0, 0, 1, 2, 3, 3, 3, 4, 4, 5, 4, 5, 4, 4, 4, 4, 4, 5, 6]

test("a worker finds the one real win among 200", { timeout: 120_000 }, async () => {
  const records = {}
  for (const grade of ["lullaby", "reel", "waltz", "carillon"]) {
    for (let number = 1; number <= 50; number++) records[`${grade}-${number}`] = { winning: answer }
  }

  const tab = await browser.openTab("/", `
    localStorage["spiral-groove"] = '${JSON.stringify({ records })}'
    var replies = 0
    window.Worker = class extends Worker {
      constructor(...args) {
        super(...args)
        this.addEventListener("message", () => replies++)
      }
    }`)
  const solved = await tab.evaluate(`(async () => {
    const all = selector => [...document.querySelectorAll(selector)]
    const until = async isDone => { while (!isDone()) await new Promise(requestAnimationFrame) }
    await until(() => all(".stud").length > 0)
    all('[aria-label="Discs"]')[0].click()
    await until(() => all("dialog li").length > 0 && all("a.solved").length < 200)
    return all("a.solved").map(link => link.search)
  })()`)
  assert.deepEqual(solved, ["?disc=lullaby-1"])
  assert.ok(await tab.evaluate("replies") > 0)
})

// This is about the largest save that leaves a browser room for a copy.
test("one damaged record among 14,000 costs none of the others", { timeout: 120_000 }, async () => {
  const records = {}
  for (let number = 1; number <= 14_000; number++) {
    records[`reel-${number}`] = { draft: Array(50).fill(number % 2), winning: [], needed_hint: number % 3 === 0 }
  }

  const text = JSON.stringify({ records: { "waltz-1": { draft: "oops" }, ...records } })
  const tab = await browser.openTab("/", `localStorage["spiral-groove"] = '${text}'`)
  const [saved, unread] = await tab.evaluate(`(async () => {
    while (!location.search) await new Promise(requestAnimationFrame)
    return [localStorage["spiral-groove"], localStorage["spiral-groove.unread"]]
  })()`)
  assert.deepEqual(JSON.parse(saved).records, records)
  assert.ok(unread === text, "the original text wasn't kept aside")
})
