#!/usr/bin/env node
// Has two windows of the built page save at the same moment, in Chromium's own storage.
import assert from "node:assert/strict"
import { after, test } from "node:test"
import { setTimeout as sleep } from "node:timers/promises"
import { startBrowser, until } from "./studio/chromium.mjs"

const browser = await startBrowser(process.env.SITE)
after(browser.stop)

const answer = [0, 0, 0, 0, 0, 0, 1, 2, 3, 3, 3, 4, 4, 5, 4, 5, 4, 4, 4, 4, 4, 5, 6]
const save = JSON.stringify({ records: { "lullaby-1": { draft: answer }, "reel-1": { draft: [0, 0] } } })

// Frames go by `frameTime`, so that a spin ends just when a test wants it to.
const setUp = `
  localStorage["spiral-groove"] ??= '${save}'
  var frameTime = 0
  const onFrame = requestAnimationFrame.bind(window)
  window.requestAnimationFrame = draw => onFrame(() => draw(frameTime))`

async function openWindow(disc, beside) {
  const tab = await browser.openTab(`/?disc=${disc}`, setUp, beside)
  await until(tab, `document.querySelector(".stud")`)
  return tab
}

// A window hears of no other's save until its script has finished.
const afterBusySecond = script => `for (const end = Date.now() + 1000; Date.now() < end;); ${script}`
const pressDown = `document.querySelector(".page").dispatchEvent(new KeyboardEvent("keydown", { key: "ArrowDown", bubbles: true }))`

for (const isLeft of [false, true]) {
  const fate = isLeft ? "is left at once" : "stays open"
  test(`a win and its star outlast another window's bend, if the winner's page ${fate}`, { timeout: 120_000 }, async t => {
    const winner = await openWindow("lullaby-1")
    t.after(winner.close)
    const bender = await openWindow("reel-1", winner)
    await bender.press("b")
    await winner.press("s")
    await winner.evaluate("new Promise(requestAnimationFrame).then(() => new Promise(requestAnimationFrame))")

    const bend = bender.evaluate(afterBusySecond(pressDown))
    await sleep(100)
    await winner.evaluate("frameTime = 10_000")
    await until(winner, `document.querySelector(".advice.won")`)
    if (isLeft) await winner.visit("/icon.svg")
    await bend
    await sleep(1000)

    const later = await openWindow("waltz-1", winner)
    await later.evaluate(`document.querySelector('[aria-label="Discs"]').click()`)
    await until(later, `document.querySelector("dialog li a")`)
    const standing = await later.evaluate(`document.querySelector("dialog li a").ariaLabel`)
    assert.equal(standing, "Lullaby No. 1, Herons at Dusk, solved without a hint")
  })
}
