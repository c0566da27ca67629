#!/usr/bin/env node
// Has two windows of the built page save at the same moment, in Chromium's own storage.
import assert from "node:assert/strict"
import { test } from "node:test"
import { setTimeout as sleep } from "node:timers/promises"
import { until } from "./studio/chromium.mjs"
import { lullabyAnswer } from "./studio/discs.mjs"
import { openPage, twoFrames } from "./studio/page.mjs"

const records = { "lullaby-1": { draft: lullabyAnswer }, "reel-1": { draft: [0, 0] } }

// Frames go by `frameTime`, so that a spin ends just when a test wants it to.
const before = `
  var frameTime = 0
  const onFrame = requestAnimationFrame.bind(window)
  window.requestAnimationFrame = draw => onFrame(() => draw(frameTime))`

// A window hears of no other's save until its script has finished.
const afterBusySecond = script => `for (const end = Date.now() + 1000; Date.now() < end;); ${script}`
const pressDown = `document.querySelector(".page").dispatchEvent(new KeyboardEvent("keydown", { key: "ArrowDown", bubbles: true }))`

for (const isLeft of [false, true]) {
  const fate = isLeft ? "is left at once" : "stays open"
  test(`a win and its star outlast another window's bend, if the winner's page ${fate}`, { timeout: 120_000 }, async t => {
    const winner = await openPage(t, "/?disc=lullaby-1", records, { before })
    const bender = await openPage(t, "/?disc=reel-1", records, { before, beside: winner })
    await bender.press("b")
    await winner.press("s")
    await winner.evaluate(twoFrames)

    const bend = bender.evaluate(afterBusySecond(pressDown))
    await sleep(100)
    await winner.evaluate("frameTime = 10_000")
    await until(winner, `document.querySelector(".advice.won")`)
    if (isLeft) await winner.visit("/icon.svg")
    await bend
    await sleep(1000)

    const later = await openPage(t, "/?disc=waltz-1", records, { before, beside: winner })
    await later.evaluate(`document.querySelector('[aria-label="Discs"]').click()`)
    await until(later, `document.querySelector("dialog li a")`)
    const standing = await later.evaluate(`document.querySelector("dialog li a").ariaLabel`)
    assert.equal(standing, "Lullaby No. 1, Herons at Dusk, solved without a hint")
  })
}
