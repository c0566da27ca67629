// Opens the built page with a tape in place of its loudspeakers, and checks what's recorded.
import assert from "node:assert/strict"
import { readFileSync } from "node:fs"
import { openPage } from "./page.mjs"

const tapeScript = readFileSync(new URL("tape.js", import.meta.url), "utf8")

// In hertz, from a table of equal temperament. The flute plays these, and the chimes an octave up.
const pitches = { C: 261.63, D: 293.66, E: 329.63, F: 349.23, G: 392.0, A: 440.0 }
export const [flute, chime, sparkle] = [1, 2, 4]

// The synthesizer starts everything this long after it's asked, in seconds.
export const latency = 0.01
export const silence = 0.0001

export function notes(voice, tune, from, beatSeconds = 0.32) {
  return [...tune].flatMap((letter, beat) =>
    letter in pitches ? [{ time: from + latency + beat * beatSeconds, hertz: voice * pitches[letter] }] : [])
}

// Opens a disc that has `draft` cut in it, and `winning` as its saved win.
export async function openOnTape(t, disc, draft, winning = []) {
  const tab = await openPage(t, `/?disc=${disc}`, { [disc]: { draft, winning } }, { before: tapeScript })
  await tab.evaluate("tape.settle()")
  return tab
}

export async function finish(tab) {
  // A sound's sine waves are started together, from its own pitch upward.
  const waves = await tab.evaluate("tape.finish()")
  const struck = waves.filter((wave, i) => wave.time !== waves[i - 1]?.time || wave.hertz <= waves[i - 1].hertz)
  return {
    struck,
    peak: (...times) => tab.evaluate(`tape.peak(${times})`),
    level: (...args) => tab.evaluate(`tape.level(${args})`),
  }
}

export async function assertHeard(recording, expected) {
  for (const { time, hertz } of expected) {
    const level = await recording.level(hertz, time, time + 0.2)
    assert.ok(level > 0.03, `${hertz} Hz has a level of only ${level} at ${time} s`)
  }
}

export async function assertQuiet(recording, limit, ...times) {
  const peak = await recording.peak(...times)
  assert.ok(peak < limit, `the sound reaches ${peak} from ${times.join(" s to ")} s`)
}

// Winds the tape on, and gives the label or the text of all that a selector matches.
export async function shownAt(tab, seconds, selector) {
  await tab.evaluate(`tape.windTo(${seconds})`)
  return tab.evaluate(`[...document.querySelectorAll("${selector}")].map(it => it.ariaLabel ?? it.textContent)`)
}
