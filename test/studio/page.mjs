// Opens the built page with a save, and reads back what it shows and saves.
import assert from "node:assert/strict"
import { after } from "node:test"
import { startBrowser, until } from "./chromium.mjs"
import { lullabyAnswer } from "./discs.mjs"

const browser = await startBrowser(process.env.SITE)
after(browser.stop)

export const saveText = records => JSON.stringify({ records })

// Opens an address for the test `t`, and waits until the disc is drawn. `records` are saved first,
// unless there's a save already. The script `before` runs ahead of the page's own, and a window
// that's opened `beside` another shares its storage.
export async function openPage(t, address, records, { before = "", beside } = {}) {
  const store = `localStorage["spiral-groove"] ??= ${JSON.stringify(saveText(records))}`
  const tab = await browser.openTab(address, `${store}; ${before}`, beside)
  if (!beside) t.after(tab.close)
  await until(tab, `document.querySelector(".stud")`)
  return tab
}

// These are expressions to evaluate in a tab.
export const advice = `document.querySelector(".advice").textContent`
export const savedRecords = `JSON.parse(localStorage["spiral-groove"]).records`
const savedWin = `${savedRecords}["lullaby-1"].winning`
export const twoFrames = "new Promise(requestAnimationFrame).then(() => new Promise(requestAnimationFrame))"
const playButtons = `[...document.querySelectorAll(".transport button")].slice(0, 2).map(it => it.textContent)`

export const ringsTrue = "It rings true! Every note is on its beat."

// The first lullaby's finished groove has had no verdict, and nothing is playing.
export async function assertUnspun(tab) {
  const unspun = "The groove has reached the hub. Spin the disc to hear it."
  assert.deepEqual(await tab.evaluate(`[${advice}, ${savedWin}, ${playButtons}]`), [unspun, [], ["Listen", "Spin"]])
}

export async function assertWon(tab) {
  assert.deepEqual(await tab.evaluate(`[${advice}, ${savedWin}]`), [ringsTrue, lullabyAnswer])
}
