#!/usr/bin/env node
// Plays the built page in Chromium, records what its synthesizer puts out, and checks the recording.
// To run it by itself: stet build --dev && SITE=site/tmp/site test/sound.mjs
import assert from "node:assert/strict"
import { readFileSync } from "node:fs"
import { after, describe, test } from "node:test"
import { setTimeout as sleep } from "node:timers/promises"
import { startBrowser, until } from "./studio/chromium.mjs"

const tapeScript = readFileSync(new URL("studio/tape.js", import.meta.url), "utf8")
const browser = await startBrowser(process.env.SITE)
after(browser.stop)

// In hertz, from a table of equal temperament. The flute plays these, and the chimes an octave up.
const pitches = { C: 261.63, D: 293.66, E: 329.63, F: 349.23, G: 392.0, A: 440.0 }
const [flute, chime, sparkle] = [1, 2, 4]
const scratchHertz = 190

// The synthesizer starts everything this long after it's asked, in seconds.
const latency = 0.01
const silence = 0.0001

const lullaby = "ECDG––ECDG––E–DG–EGEDC"
const lullabyAnswer = [0, 0, 0, 0, 0, 0, 1, 2, 3, 3, 3, 4, 4, 5, 4, 5, 4, 4, 4, 4, 4, 5, 6]
const carillon = "C–DF–GD–EG–AA–AG–FA–AG–FE––DCDC–DF–GC–ED–CFEDC"
const carillonAnswer = [
  0, 1, 0, 1, 0, 1, 2, 1, 1, 0, 1, 2, 3, 4, 4, 3, 3, 2, 3, 4, 3, 3, 4, 4,
  5, 5, 6, 6, 6, 6, 6, 7, 7, 7, 8, 8, 8, 7, 7, 8, 8, 8, 8, 8, 8, 8, 9,
]

function notes(voice, tune, from, beatSeconds = 0.32) {
  return [...tune].flatMap((letter, beat) =>
    letter in pitches ? [{ time: from + latency + beat * beatSeconds, hertz: voice * pitches[letter] }] : [])
}

// Opens a disc that has `draft` cut in it, and `winning` as its saved win.
async function openDisc(t, disc, draft, winning = []) {
  const saved = JSON.stringify({ records: { [disc]: { draft, winning } } })
  const tab = await browser.openTab(`/?disc=${disc}`, `${tapeScript}; localStorage["spiral-groove"] = '${saved}'`)
  t.after(tab.close)
  await tab.evaluate("tape.untilDrawn()")
  return tab
}

// Presses each key at its time, and records the rest.
async function record(t, disc, draft, presses, winning) {
  const tab = await openDisc(t, disc, draft, winning)
  for (const [time, key] of presses) {
    if (time > 0) await tab.evaluate(`tape.windTo(${time})`)
    if (key) await tab.press(key)
  }

  return finish(tab)
}

async function finish(tab) {
  // A sound's sine waves are started together, from its own pitch upward.
  const waves = await tab.evaluate("tape.finish()")
  const struck = waves.filter((wave, i) => wave.time !== waves[i - 1]?.time || wave.hertz <= waves[i - 1].hertz)
  return {
    struck,
    peak: (...times) => tab.evaluate(`tape.peak(${times})`),
    level: (...args) => tab.evaluate(`tape.level(${args})`),
  }
}

function assertStruckOnceEach(recording, expected) {
  const listed = sounds =>
    sounds.map(({ time, hertz }) => `${time.toFixed(3).padStart(6)} s, ${hertz.toFixed(0)} Hz`).sort()
  assert.deepEqual(listed(recording.struck), listed(expected))
}

async function assertHeard(recording, expected) {
  for (const { time, hertz } of expected) {
    const level = await recording.level(hertz, time, time + 0.2)
    assert.ok(level > 0.03, `${hertz} Hz has a level of only ${level} at ${time} s`)
  }
}

async function assertQuiet(recording, limit, ...times) {
  const peak = await recording.peak(...times)
  assert.ok(peak < limit, `the sound reaches ${peak} from ${times.join(" s to ")} s`)
}

test("a cut rings its stud at once, or scratches where there's none", async t => {
  const recording = await record(t, "lullaby-1", [0, 0, 0], [[0, "ArrowRight"], [4, "ArrowRight"]])
  const stud = notes(chime, "G", 0)
  assertStruckOnceEach(recording, [...stud, { time: 4 + latency, hertz: scratchHertz }])
  await assertHeard(recording, stud)
  await assertQuiet(recording, silence, 3.5, 4)
  assert.ok(await recording.peak(4, 4.1) > 0.01)
})

test("Listen sounds each note of the tune once, on its beat", async t => {
  const recording = await record(t, "lullaby-1", [], [[0, "l"]])
  const tune = notes(flute, lullaby, 0)
  assertStruckOnceEach(recording, tune)
  await assertHeard(recording, tune)
  await assertQuiet(recording, silence, 9.5)
})

test("a spin is silent for its run-up, and then sounds the groove beside the original", async t => {
  const recording = await record(t, "lullaby-1", [0, 0, 2, 4, 6], [[0, "s"], [9]])
  const both = [...notes(chime, "ECG", 0.96), ...notes(flute, lullaby, 0.96)]
  assertStruckOnceEach(recording, both)
  await assertQuiet(recording, silence, 0, 0.96)
  await assertHeard(recording, both)
})

test("a spin from a lap is silent for its run-up, and then sounds only that lap", async t => {
  const recording = await record(t, "carillon-1", carillonAnswer, [[0, "b"], [0, "s"], [4]], carillonAnswer)
  const all = [
    ...notes(chime, carillon.slice(36), 0.75, 0.25),
    ...notes(flute, carillon.slice(36), 0.75, 0.25),
    ...notes(sparkle, "CDEFGA", 4.15, 0.07),
  ]
  assertStruckOnceEach(recording, all)
  await assertQuiet(recording, silence, 0, 0.75)
  await assertHeard(recording, all)
})

test("the busiest disc never clips, and its win is greeted with the scale", async t => {
  const recording = await record(t, "carillon-1", carillonAnswer, [[0, "s"], [13]])
  const all = [
    ...notes(chime, carillon, 0.75, 0.25),
    ...notes(flute, carillon, 0.75, 0.25),
    ...notes(sparkle, "CDEFGA", 13.15, 0.07),
  ]
  assertStruckOnceEach(recording, all)
  await assertHeard(recording, all)
  await assertQuiet(recording, 1, 0)
})

for (const [name, key, runUp] of [["Listen", "l", 0], ["a spin", "s", 0.96]]) {
  test(`Stop silences ${name} for good, and what's played next is heard`, async t => {
    const presses = [[0, key], [2, key], [4, key], [6, key]]
    const recording = await record(t, "lullaby-1", [0, 0, 2, 4, 6], presses)
    for (const [start, stop, nextNote] of [[0, 2, 4 + runUp], [4, 6, 20]]) {
      await assertHeard(recording, notes(flute, "ECD", start + runUp))

      // The room echoes faintly for a second.
      await assertQuiet(recording, 0.05, stop + 0.2, nextNote)
      await assertQuiet(recording, silence, stop + 1.3, nextNote)
    }
  })
}

const countAfter = (time, ends) => ends.filter(end => end > time).length

test("spins that were stopped don't pile up in the synthesizer", async t => {
  const tab = await openDisc(t, "carillon-1", carillonAnswer)
  for (let press = 0; press < 10; press++) await tab.press("s")
  assert.equal(countAfter(0.5, await tab.evaluate("tape.ends()")), 0)
})

for (const [start, end] of [["l", "l"], ["l", "s"], ["s", "s"], ["s", "l"], ["s", "h"], ["s", "ArrowLeft"]]) {
  test(`when ${end} cuts ${start} short, each wave ends within half a second, and none later than it was due to`, async t => {
    const tab = await openDisc(t, "lullaby-1", [0, 0, 2, 4, 6])
    await tab.press(start)
    await tab.evaluate("tape.windTo(2)")
    const due = await tab.evaluate("tape.ends()")
    assert.ok(countAfter(2.5, due) > 0)

    await tab.press(end)
    await tab.evaluate("tape.windTo(2.1)")
    const ends = (await tab.evaluate("tape.ends()")).slice(0, due.length)
    assert.equal(countAfter(2.5, ends), 0)
    assert.ok(ends.every((time, i) => time <= due[i]))
  })
}

// Winds the tape on, and gives the label or the text of all that a selector matches.
async function shownAt(tab, seconds, selector) {
  await tab.evaluate(`tape.windTo(${seconds})`)
  return tab.evaluate(`[...document.querySelectorAll("${selector}")].map(it => it.ariaLabel ?? it.textContent)`)
}

test("the lit beat waits for the delay that the browser reports", async t => {
  const tab = await openDisc(t, "lullaby-1", [])
  await tab.evaluate("tape.reportDelay(0.2)")
  await tab.press("l")
  assert.deepEqual(await shownAt(tab, 0.1, ".sounding"), [])
  assert.deepEqual(await shownAt(tab, 0.4, ".sounding"), ["lap 1, beat 1: tune E, yours not cut"])
  assert.deepEqual(await shownAt(tab, 0.6, ".sounding"), ["lap 1, beat 2: tune C, yours not cut"])
})

test("the lit beat doesn't wait if the browser reports no delay", async t => {
  const tab = await openDisc(t, "lullaby-1", [])
  await tab.press("l")
  assert.deepEqual(await shownAt(tab, 0.4, ".sounding"), ["lap 1, beat 2: tune C, yours not cut"])
})

for (const [delay, due] of [[0.2, 8.52], [null, 8.32]]) {
  test(`with a delay of ${delay ?? "none"}, the verdict comes at ${due} s`, async t => {
    const tab = await openDisc(t, "lullaby-1", lullabyAnswer)
    if (delay) await tab.evaluate(`tape.reportDelay(${delay})`)
    await tab.press("s")
    assert.deepEqual(await shownAt(tab, due - 0.01, ".advice.won"), [])
    assert.deepEqual(await shownAt(tab, due, ".advice.won"), ["It rings true! Every note is on its beat."])
  })
}

// This groove fills every ring of a reel, in 113 beats. The tape is too short for a spin from before lap 4.
for (const [lap, due] of [[7, 4.8], [4, 16.32]]) {
  test(`from lap ${lap} of the longest groove, the verdict comes at ${due} s`, async t => {
    const tab = await openDisc(t, "reel-1", Array.from({ length: 113 }, (_, beat) => Math.floor(beat / 16)))
    await tab.press("b")
    await tab.evaluate(`document.querySelector('.beat[aria-label^="lap ${lap}, beat 16:"]').click()`)
    await tab.press("s")
    assert.match(...await shownAt(tab, due - 0.01, ".advice"), new RegExp(`^From lap ${lap}\\. `))
    assert.match(...await shownAt(tab, due, ".advice"), /^\d+ beats are off\. On lap 1, /)
  })
}

const verdict = "It rings true! Every note is on its beat."
const advice = `document.querySelector(".advice").textContent`
const isPlaying = `document.querySelector(".transport").textContent.includes("Stop")`
const savedWin = `JSON.parse(localStorage["spiral-groove"]).records["lullaby-1"].winning`

async function assertEndedUnjudged(tab) {
  const unspun = "The groove has reached the hub. Spin the disc to hear it."
  assert.deepEqual(await tab.evaluate(`[${advice}, ${isPlaying}, ${savedWin}]`), [unspun, false, []])
}

// Each of these breaks off the sound, and gives it back.
const breaks = {
  "a pause": `tape.hold().then(() => tape.idle(9)).then(tape.release)`,
  "a phone call": `tape.hold("interrupted").then(() => tape.idle(9)).then(tape.release)`,
  "a pause between two frames": `tape.hold(), setTimeout(tape.release), tape.idle(0)`,
  "leaving the page": `dispatchEvent(new PageTransitionEvent("pagehide", { persisted: true })), tape.idle(9)`,
}

describe("a break in the sound", { concurrency: 3 }, () => {
  // These are in the run-up, just before a note, while notes ring, and after the last has been struck.
  for (const [key, time] of [["s", 0.5], ["s", 0.96], ["s", 2], ["s", 8.3], ["l", 0.3], ["l", 6.9]]) {
    for (const [name, script] of Object.entries(breaks)) {
      test(`after ${name}, ${time} s into ${key}, there's no verdict or sound until the next spin`, async t => {
        const tab = await openDisc(t, "lullaby-1", lullabyAnswer)
        await tab.press(key)
        await tab.evaluate(`tape.windTo(${time})`)
        await tab.evaluate(script)
        await assertEndedUnjudged(tab)
        await tab.evaluate("tape.windTo(10)")
        await assertEndedUnjudged(tab)

        await tab.press("s")
        assert.deepEqual(await shownAt(tab, 18.31, ".advice.won"), [])
        assert.deepEqual(await shownAt(tab, 18.33, ".advice.won"), [verdict])
        const recording = await finish(tab)
        await assertQuiet(recording, silence, time + 0.01, 10.96)
        await assertHeard(recording, [...notes(chime, lullaby, 10.96), ...notes(flute, lullaby, 10.96)])
      })
    }
  }
})

// Plays a moment of the tune, and has the browser pause the sound.
async function openPaused(t) {
  const tab = await openDisc(t, "lullaby-1", lullabyAnswer)
  await tab.press("l")
  await tab.evaluate("tape.windTo(1).then(() => tape.hold())")
  return tab
}

for (const key of ["s", "l"]) {
  test(`if the sound stays paused, ${key} ends with no verdict, and isn't heard later`, async t => {
    const tab = await openPaused(t)
    await tab.press(key)
    await tab.evaluate("tape.idle(9)")
    await until(tab, `!${isPlaying}`)
    await tab.evaluate("tape.release()")
    await assertEndedUnjudged(tab)
    await assertQuiet(await finish(tab), silence, 1.01)
  })
}

test("a visit's first spin doesn't win in silence during a phone call", async t => {
  const tab = await openDisc(t, "lullaby-1", lullabyAnswer)
  await tab.evaluate("tape.hold()")
  await tab.press("s")
  await tab.evaluate(breaks["a phone call"])
  await assertEndedUnjudged(tab)
})

test("a spin waits for paused sound that's slow to come back", async t => {
  const tab = await openPaused(t)
  await tab.press("s")
  await tab.evaluate("tape.idle(1.5).then(tape.release)")
  assert.deepEqual(await shownAt(tab, 9.31, ".advice.won"), [])
  assert.deepEqual(await shownAt(tab, 9.33, ".advice.won"), [verdict])
  await assertHeard(await finish(tab), notes(chime, lullaby, 1.96))
})

for (const [name, script] of [["has no Web Audio", "delete window.AudioContext"], ["never starts its sound", "tape.hold()"]]) {
  test(`a browser that ${name} can still win, unless the page is left`, async t => {
    const tab = await openDisc(t, "lullaby-1", lullabyAnswer)
    await tab.evaluate(script)
    await tab.press("s")
    await tab.evaluate(breaks["leaving the page"])
    await assertEndedUnjudged(tab)

    // This outlasts the page's wait for the sound.
    await tab.press("s")
    await sleep(2500)
    await tab.evaluate("tape.idle(8.33)")
    assert.deepEqual(await tab.evaluate(`[${advice}, ${savedWin}]`), [verdict, lullabyAnswer])
  })
}

test("sound that first starts long after it was asked for doesn't play the old notes", async t => {
  const tab = await openDisc(t, "lullaby-1", lullabyAnswer)
  await tab.evaluate("tape.hold()")
  await tab.press("l")
  await until(tab, "tape.ends().every(end => end === 0)")
  await tab.evaluate("tape.idle(9).then(tape.release)")
  await assertQuiet(await finish(tab), silence, 0)
})
