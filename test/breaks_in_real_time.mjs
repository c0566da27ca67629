#!/usr/bin/env node
// Leaves the built page, and pauses its sound, in real time and with Chromium's own AudioContext.
// breaks_on_tape.mjs stages many more breaks, and records what's heard.
import assert from "node:assert/strict"
import { describe, test } from "node:test"
import { setTimeout as sleep } from "node:timers/promises"
import { until } from "./studio/chromium.mjs"
import { lullabyAnswer } from "./studio/discs.mjs"
import { advice, assertUnspun, assertWon, openPage, twoFrames } from "./studio/page.mjs"

// The tune has 16 notes. A chime is four sine waves, a flute's note three, and the flourish four chimes.
const [listenWaves, spinWaves, flourishWaves] = [16 * 3, 16 * 7, 4 * 4]

// This runs in the page, ahead of its own script.
function spy() {
  addEventListener("pageshow", event => window.cameBack = event.persisted)
  window.AudioContext = class extends AudioContext {
    constructor() {
      super()
      window.audio = this
    }
  }

  window.waves = new Map()
  for (const name of ["start", "stop"]) {
    const real = OscillatorNode.prototype[name]
    OscillatorNode.prototype[name] = function (time = 0) {
      waves.set(this, { ...waves.get(this), [name]: time })
      real.call(this, time)
    }
  }
}

const openWithSpy = t =>
  openPage(t, "/?disc=lullaby-1", { "lullaby-1": { draft: lullabyAnswer } }, { before: `(${spy})()` })

// How many waves sound for some time after this moment on the sound's clock.
const wavesAfter = (tab, time) =>
  tab.evaluate(`[...waves.values()].filter(wave => wave.stop > Math.max(wave.start, ${time})).length`)

async function assertEnded(tab) {
  await tab.evaluate(twoFrames)
  await assertUnspun(tab)
  assert.equal(await wavesAfter(tab, "audio.currentTime"), 0)
}

async function assertNextSpinWins(tab) {
  const start = await tab.evaluate("audio.currentTime")
  await tab.press("s")
  await until(tab, `${advice}.startsWith("It rings true!")`)
  await assertWon(tab)
  assert.equal(await wavesAfter(tab, start), spinWaves + flourishWaves)
}

describe("a spin or Listen that's interrupted", { concurrency: true, timeout: 180_000 }, () => {
  for (const [name, key, waves] of [["a spin", "s", spinWaves], ["Listen", "l", listenWaves]]) {
    test(`leaving the page ends ${name}, and the next spin plays as usual`, async t => {
      const tab = await openWithSpy(t)
      await tab.press(key)
      assert.equal(await wavesAfter(tab, 0), waves)
      await sleep(500)
      await tab.visit("/?disc=waltz-3")
      await sleep(9000)
      await tab.back()
      await until(tab, "window.cameBack")
      await assertEnded(tab)
      await assertNextSpinWins(tab)
    })

    test(`pausing the sound ends ${name}, and the next spin plays as usual`, async t => {
      const tab = await openWithSpy(t)
      await tab.press(key)
      await until(tab, "audio.currentTime >= 2")
      await tab.evaluate("audio.suspend()")
      await sleep(7500)
      await tab.evaluate("audio.resume()")
      await assertEnded(tab)
      await assertNextSpinWins(tab)
    })
  }
})
