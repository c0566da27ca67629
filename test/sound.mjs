#!/usr/bin/env node
// Plays the built page in Chromium, records what its synthesizer puts out, and checks the recording.
// To run it by itself: stet build --dev && SITE=site/tmp/site test/sound.mjs
import assert from "node:assert/strict"
import { test } from "node:test"
import { carillonAnswer, carillonTune, lullabyAnswer, lullabyTune, ringByRing } from "./studio/discs.mjs"
import { ringsTrue } from "./studio/page.mjs"
import {
  assertHeard, assertQuiet, chime, finish, flute, latency, notes, openOnTape, shownAt, silence, sparkle,
} from "./studio/recording.mjs"

const scratchHertz = 190

// Presses each key at its time, and records the rest.
async function record(t, disc, draft, presses, winning) {
  const tab = await openOnTape(t, disc, draft, winning)
  for (const [time, key] of presses) {
    if (time > 0) await tab.evaluate(`tape.windTo(${time})`)
    if (key) await tab.press(key)
  }

  return finish(tab)
}

function assertStruckOnceEach(recording, expected) {
  const listed = sounds =>
    sounds.map(({ time, hertz }) => `${time.toFixed(3).padStart(6)} s, ${hertz.toFixed(0)} Hz`).sort()
  assert.deepEqual(listed(recording.struck), listed(expected))
}

test("a cut rings its stud at once, or scratches where there's none", async t => {
  const recording = await record(t, "lullaby-1", [0, 0, 0], [[0, "ArrowRight"], [4, "ArrowRight"]])
  const stud = notes(chime, "G", 0)
  assertStruckOnceEach(recording, [...stud, { time: 4 + latency, hertz: scratchHertz }])
  await assertHeard(recording, stud)
  await assertQuiet(recording, silence, 3.5, 4)
  assert.ok(await recording.peak(4, 4.1) > 0.01)
})

test("Listen sounds each note of the tune once, on its beat", async t => {
  const recording = await record(t, "lullaby-1", [], [[0, "l"]])
  const tune = notes(flute, lullabyTune, 0)
  assertStruckOnceEach(recording, tune)
  await assertHeard(recording, tune)
  await assertQuiet(recording, silence, 9.5)
})

test("a spin is silent for its run-up, and then sounds the groove beside the original", async t => {
  const recording = await record(t, "lullaby-1", [0, 0, 2, 4, 6], [[0, "s"], [9]])
  const both = [...notes(chime, "ECG", 0.96), ...notes(flute, lullabyTune, 0.96)]
  assertStruckOnceEach(recording, both)
  await assertQuiet(recording, silence, 0, 0.96)
  await assertHeard(recording, both)
})

test("a spin from a lap is silent for its run-up, and then sounds only that lap", async t => {
  const recording = await record(t, "carillon-1", carillonAnswer, [[0, "b"], [0, "s"], [4]], carillonAnswer)
  const all = [
    ...notes(chime, carillonTune.slice(36), 0.75, 0.25),
    ...notes(flute, carillonTune.slice(36), 0.75, 0.25),
    ...notes(sparkle, "CDEFGA", 4.15, 0.07),
  ]
  assertStruckOnceEach(recording, all)
  await assertQuiet(recording, silence, 0, 0.75)
  await assertHeard(recording, all)
})

test("the busiest disc never clips, and its win is greeted with the scale", async t => {
  const recording = await record(t, "carillon-1", carillonAnswer, [[0, "s"], [13]])
  const all = [
    ...notes(chime, carillonTune, 0.75, 0.25),
    ...notes(flute, carillonTune, 0.75, 0.25),
    ...notes(sparkle, "CDEFGA", 13.15, 0.07),
  ]
  assertStruckOnceEach(recording, all)
  await assertHeard(recording, all)
  await assertQuiet(recording, 1, 0)
})

for (const [name, key, runUp] of [["Listen", "l", 0], ["a spin", "s", 0.96]]) {
  test(`Stop silences ${name} for good, and what's played next is heard`, async t => {
    const presses = [[0, key], [2, key], [4, key], [6, key]]
    const recording = await record(t, "lullaby-1", [0, 0, 2, 4, 6], presses)
    for (const [start, stop, nextNote] of [[0, 2, 4 + runUp], [4, 6, 20]]) {
      await assertHeard(recording, notes(flute, "ECD", start + runUp))

      // The room echoes faintly for a second.
      await assertQuiet(recording, 0.05, stop + 0.2, nextNote)
      await assertQuiet(recording, silence, stop + 1.3, nextNote)
    }
  })
}

const countAfter = (time, ends) => ends.filter(end => end > time).length

test("spins that were stopped don't pile up in the synthesizer", async t => {
  const tab = await openOnTape(t, "carillon-1", carillonAnswer)
  for (let press = 0; press < 10; press++) await tab.press("s")
  assert.equal(countAfter(0.5, await tab.evaluate("tape.ends()")), 0)
})

for (const [start, end] of [["l", "l"], ["l", "s"], ["s", "s"], ["s", "l"], ["s", "h"], ["s", "ArrowLeft"]]) {
  test(`when ${end} cuts ${start} short, each wave ends within half a second, and none later than it was due to`, async t => {
    const tab = await openOnTape(t, "lullaby-1", [0, 0, 2, 4, 6])
    await tab.press(start)
    await tab.evaluate("tape.windTo(2)")
    const due = await tab.evaluate("tape.ends()")
    assert.ok(countAfter(2.5, due) > 0)

    await tab.press(end)
    await tab.evaluate("tape.windTo(2.1)")
    const ends = (await tab.evaluate("tape.ends()")).slice(0, due.length)
    assert.equal(countAfter(2.5, ends), 0)
    assert.ok(ends.every((time, i) => time <= due[i]))
  })
}

test("the lit beat waits for the delay that the browser reports", async t => {
  const tab = await openOnTape(t, "lullaby-1", [])
  await tab.evaluate("tape.reportDelay(0.2)")
  await tab.press("l")
  assert.deepEqual(await shownAt(tab, 0.1, ".sounding"), [])
  assert.deepEqual(await shownAt(tab, 0.4, ".sounding"), ["lap 1, beat 1: tune E, yours not cut"])
  assert.deepEqual(await shownAt(tab, 0.6, ".sounding"), ["lap 1, beat 2: tune C, yours not cut"])
})

test("the lit beat doesn't wait if the browser reports no delay", async t => {
  const tab = await openOnTape(t, "lullaby-1", [])
  await tab.press("l")
  assert.deepEqual(await shownAt(tab, 0.4, ".sounding"), ["lap 1, beat 2: tune C, yours not cut"])
})

for (const [delay, due] of [[0.2, 8.52], [null, 8.32]]) {
  test(`with a delay of ${delay ?? "none"}, the verdict comes at ${due} s`, async t => {
    const tab = await openOnTape(t, "lullaby-1", lullabyAnswer)
    if (delay) await tab.evaluate(`tape.reportDelay(${delay})`)
    await tab.press("s")
    assert.deepEqual(await shownAt(tab, due - 0.01, ".advice.won"), [])
    assert.deepEqual(await shownAt(tab, due, ".advice.won"), [ringsTrue])
  })
}

// This groove fills every ring of a reel, in 113 beats. The tape is too short for a spin from before lap 4.
for (const [lap, due] of [[7, 4.8], [4, 16.32]]) {
  test(`from lap ${lap} of the longest groove, the verdict comes at ${due} s`, async t => {
    const tab = await openOnTape(t, "reel-1", ringByRing(113, 16))
    await tab.press("b")
    await tab.evaluate(`document.querySelector('.beat[aria-label^="lap ${lap}, beat 16:"]').click()`)
    await tab.press("s")
    assert.match(...await shownAt(tab, due - 0.01, ".advice"), new RegExp(`^From lap ${lap}\\. `))
    assert.match(...await shownAt(tab, due, ".advice"), /^\d+ beats are off\. On lap 1, /)
  })
}
