#!/usr/bin/env node
// Leaves the built page, and pauses its sound, in real time and with Chromium's own AudioContext.
import assert from "node:assert/strict"
import { after, describe, test } from "node:test"
import { setTimeout as sleep } from "node:timers/promises"
import { startBrowser, until } from "./studio/chromium.mjs"

const browser = await startBrowser(process.env.SITE)
after(browser.stop)

const answer = [0, 0, 0, 0, 0, 0, 1, 2, 3, 3, 3, 4, 4, 5, 4, 5, 4, 4, 4, 4, 4, 5, 6]
const unspun = "The groove has reached the hub. Spin the disc to hear it."

// The tune has 16 notes. A chime is four sine waves, a flute's note three, and the flourish four chimes.
const [listenWaves, spinWaves, flourishWaves] = [16 * 3, 16 * 7, 4 * 4]

// This runs in the page, ahead of its own script.
function spy(draft) {
  localStorage["spiral-groove"] ??= JSON.stringify({ records: { "lullaby-1": { draft } } })
  addEventListener("pageshow", event => window.cameBack = event.persisted)
  window.AudioContext = class extends AudioContext {
    constructor() {
      super()
      window.audio = this
    }
  }

  window.waves = new Map()
  for (const name of ["start", "stop"]) {
    const real = OscillatorNode.prototype[name]
    OscillatorNode.prototype[name] = function (time = 0) {
      waves.set(this, { ...waves.get(this), [name]: time })
      real.call(this, time)
    }
  }
}

async function openAnswer(t, more = "") {
  const tab = await browser.openTab("/?disc=lullaby-1", `(${spy})([${answer}]); ${more}`)
  t.after(tab.close)
  await until(tab, `document.querySelector(".stud")`)
  return tab
}

const advice = `document.querySelector(".advice").textContent`
const savedWin = `JSON.parse(localStorage["spiral-groove"]).records["lullaby-1"].winning ?? []`
const firstButtons = `[...document.querySelectorAll(".transport button")].slice(0, 2).map(it => it.textContent)`

// How many waves sound for some time after this moment on the sound's clock.
const wavesAfter = (tab, time) =>
  tab.evaluate(`[...waves.values()].filter(wave => wave.stop > Math.max(wave.start, ${time})).length`)

async function assertEnded(tab) {
  await tab.evaluate("new Promise(requestAnimationFrame).then(() => new Promise(requestAnimationFrame))")
  assert.deepEqual(await tab.evaluate(`[${advice}, ${savedWin}, ${firstButtons}]`), [unspun, [], ["Listen", "Spin"]])
  assert.equal(await wavesAfter(tab, "audio.currentTime"), 0)
}

async function assertNextSpinWins(tab) {
  const start = await tab.evaluate("audio.currentTime")
  await tab.press("s")
  await until(tab, `${advice}.startsWith("It rings true!")`)
  assert.deepEqual(await tab.evaluate(savedWin), answer)
  assert.equal(await wavesAfter(tab, start), spinWaves + flourishWaves)
}

describe("a spin or Listen that's interrupted", { concurrency: true, timeout: 180_000 }, () => {
  for (const [name, key, waves] of [["a spin", "s", spinWaves], ["Listen", "l", listenWaves]]) {
    test(`leaving the page ends ${name}, and the next spin plays as usual`, async t => {
      const tab = await openAnswer(t)
      await tab.press(key)
      assert.equal(await wavesAfter(tab, 0), waves)
      await sleep(500)
      await tab.visit("/?disc=waltz-3")
      await sleep(9000)
      await tab.back()
      await until(tab, "window.cameBack")
      await assertEnded(tab)
      await assertNextSpinWins(tab)
    })

    test(`pausing the sound ends ${name}, and the next spin plays as usual`, async t => {
      const tab = await openAnswer(t)
      await tab.press(key)
      await until(tab, "audio.currentTime >= 2")
      await tab.evaluate("audio.suspend()")
      await sleep(7500)
      await tab.evaluate("audio.resume()")
      await assertEnded(tab)
      await assertNextSpinWins(tab)
    })
  }
})
