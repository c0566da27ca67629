#!/usr/bin/env node
// Records the built page while its sound is paused, slow to come back or missing, or the page is left.
// The breaks are staged, so each comes at an exact moment. breaks_in_real_time.mjs has real ones.
import assert from "node:assert/strict"
import { describe, test } from "node:test"
import { setTimeout as sleep } from "node:timers/promises"
import { until } from "./studio/chromium.mjs"
import { lullabyAnswer, lullabyTune } from "./studio/discs.mjs"
import { assertUnspun, assertWon, ringsTrue, savedRecords } from "./studio/page.mjs"
import {
  assertHeard, assertQuiet, chime, finish, flute, notes, openOnTape, shownAt, silence,
} from "./studio/recording.mjs"

const isPlaying = `document.querySelector(".transport").textContent.includes("Stop")`

// Each of these breaks off the sound, and gives it back.
const breaks = {
  "a pause": `tape.hold().then(() => tape.idle(9)).then(tape.release)`,
  "a phone call": `tape.hold("interrupted").then(() => tape.idle(9)).then(tape.release)`,
  "a pause between two frames": `tape.hold(), setTimeout(tape.release), tape.idle(0)`,
  "leaving the page": `dispatchEvent(new PageTransitionEvent("pagehide", { persisted: true })), tape.idle(9)`,
}

describe("a break in the sound", { concurrency: 3 }, () => {
  // These are in the run-up, just before a note, while notes ring, and after the last has been struck.
  for (const [key, time] of [["s", 0.5], ["s", 0.96], ["s", 2], ["s", 8.3], ["l", 0.3], ["l", 6.9]]) {
    for (const [name, script] of Object.entries(breaks)) {
      test(`after ${name}, ${time} s into ${key}, there's no verdict or sound until the next spin`, async t => {
        const tab = await openOnTape(t, "lullaby-1", lullabyAnswer)
        await tab.press(key)
        await tab.evaluate(`tape.windTo(${time})`)
        await tab.evaluate(script)
        await assertUnspun(tab)
        await tab.evaluate("tape.windTo(10)")
        await assertUnspun(tab)

        await tab.press("s")
        assert.deepEqual(await shownAt(tab, 18.31, ".advice.won"), [])
        assert.deepEqual(await shownAt(tab, 18.33, ".advice.won"), [ringsTrue])
        const recording = await finish(tab)
        await assertQuiet(recording, silence, time + 0.01, 10.96)
        await assertHeard(recording, [...notes(chime, lullabyTune, 10.96), ...notes(flute, lullabyTune, 10.96)])
      })
    }
  }
})

for (const isPaused of [true, false]) {
  test(`a spin that has played out in a hidden tab ${isPaused ? "is ended by a pause" : "wins"}`, async t => {
    const tab = await openOnTape(t, "lullaby-1", lullabyAnswer)
    await tab.press("s")
    await tab.evaluate("tape.windTo(0.5).then(tape.hide).then(() => tape.windTo(10))")
    if (isPaused) await tab.evaluate("tape.hold().then(tape.release)")
    await tab.evaluate("tape.show()")
    if (isPaused) await assertUnspun(tab)
    else await assertWon(tab)
    assert.deepEqual(await tab.evaluate(`${savedRecords}["lullaby-1"].draft`), lullabyAnswer)
  })
}

// Plays a moment of the tune, and has the browser pause the sound.
async function openPaused(t) {
  const tab = await openOnTape(t, "lullaby-1", lullabyAnswer)
  await tab.press("l")
  await tab.evaluate("tape.windTo(1).then(() => tape.hold())")
  return tab
}

for (const key of ["s", "l"]) {
  test(`if the sound stays paused, ${key} ends with no verdict, and isn't heard later`, async t => {
    const tab = await openPaused(t)
    await tab.press(key)
    await tab.evaluate("tape.idle(9)")
    await until(tab, `!${isPlaying}`)
    await tab.evaluate("tape.release()")
    await assertUnspun(tab)
    await assertQuiet(await finish(tab), silence, 1.01)
  })
}

test("a visit's first spin doesn't win in silence during a phone call", async t => {
  const tab = await openOnTape(t, "lullaby-1", lullabyAnswer)
  await tab.evaluate("tape.hold()")
  await tab.press("s")
  await tab.evaluate(breaks["a phone call"])
  await assertUnspun(tab)
})

test("a spin waits for paused sound that's slow to come back", async t => {
  const tab = await openPaused(t)
  await tab.press("s")
  await tab.evaluate("tape.idle(1.5).then(tape.release)")
  assert.deepEqual(await shownAt(tab, 9.31, ".advice.won"), [])
  assert.deepEqual(await shownAt(tab, 9.33, ".advice.won"), [ringsTrue])
  await assertHeard(await finish(tab), notes(chime, lullabyTune, 1.96))
})

for (const [name, script] of [["has no Web Audio", "delete window.AudioContext"], ["never starts its sound", "tape.hold()"]]) {
  test(`a browser that ${name} can still win, unless the page is left`, async t => {
    const tab = await openOnTape(t, "lullaby-1", lullabyAnswer)
    await tab.evaluate(script)
    await tab.press("s")
    await tab.evaluate(breaks["leaving the page"])
    await assertUnspun(tab)

    // This outlasts the page's wait for the sound.
    await tab.press("s")
    await sleep(2500)
    await tab.evaluate("tape.idle(8.33)")
    await assertWon(tab)
  })
}

test("sound that first starts long after it was asked for doesn't play the old notes", async t => {
  const tab = await openOnTape(t, "lullaby-1", lullabyAnswer)
  await tab.evaluate("tape.hold()")
  await tab.press("l")
  await until(tab, "tape.ends().every(end => end === 0)")
  await tab.evaluate("tape.idle(9).then(tape.release)")
  await assertQuiet(await finish(tab), silence, 0)
})
