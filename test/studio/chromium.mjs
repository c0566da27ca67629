// Serves the built site on the loopback address, and drives a headless Chromium over a pipe.
import { spawn } from "node:child_process"
import { once } from "node:events"
import { mkdtemp, readFile, rm } from "node:fs/promises"
import { createServer } from "node:http"
import { tmpdir } from "node:os"
import { extname, join } from "node:path"
import { setTimeout as sleep } from "node:timers/promises"

const contentTypes = { ".html": "text/html", ".js": "text/javascript", ".svg": "image/svg+xml" }

async function serve(folder) {
  const server = createServer(async (request, response) => {
    const path = new URL(request.url, "http://site").pathname.replace(/\/$/, "/index.html")
    const body = await readFile(join(folder, path)).catch(() => null)
    response.writeHead(body ? 200 : 404, { "content-type": contentTypes[extname(path)] ?? "text/plain" })
    response.end(body)
  })
  await once(server.listen(0, "127.0.0.1"), "listening")
  return server
}

// Gives a function that sends a command of the DevTools protocol, and waits for its result.
function connect(chromium) {
  const waiting = new Map()
  let lastId = 0
  let unread = ""
  chromium.stdio[4].setEncoding("utf8").on("data", text => {
    const messages = (unread + text).split("\0")
    unread = messages.pop()
    for (const message of messages.map(json => JSON.parse(json))) waiting.get(message.id)?.(message)
  })

  return async (method, params = {}, sessionId) => {
    const id = ++lastId
    chromium.stdio[3].write(JSON.stringify({ id, method, params, sessionId }) + "\0")
    const { result, error } = await new Promise(resolve => waiting.set(id, resolve))
    if (error) throw new Error(`${method}: ${error.message}`)
    return result
  }
}

export async function startBrowser(siteFolder) {
  const server = await serve(siteFolder)
  const profile = await mkdtemp(join(tmpdir(), "spiral-groove-"))
  const flags = ["--headless", "--remote-debugging-pipe", "--disable-background-networking"]

  // This is the setting that `stet test` goes by, for machines where Chromium can't have a sandbox.
  if (process.env.STET_NO_BROWSER_SANDBOX === "1") flags.push("--no-sandbox")
  const chromium = spawn(
    process.env.CHROME_PATH ?? "chromium",
    [...flags, `--user-data-dir=${profile}`],
    { stdio: ["ignore", "ignore", "ignore", "pipe", "pipe"] },
  )
  const send = connect(chromium)
  const giveUp = () => {
    console.error("Chromium ended before the tests did.")
    process.exit(1)
  }
  chromium.on("exit", giveUp)

  // Opens the page with storage of its own, or else in a window `beside` another tab, whose storage
  // it shares. It runs the script `before` ahead of the page's.
  async function openTab(address, before, beside) {
    const { browserContextId } = beside ?? await send("Target.createBrowserContext")
    const { targetId } = await send("Target.createTarget", { url: "about:blank", browserContextId, newWindow: true })
    const { sessionId } = await send("Target.attachToTarget", { targetId, flatten: true })
    const command = (method, params) => send(method, params, sessionId)
    await command("Page.enable")
    await command("Page.addScriptToEvaluateOnNewDocument", { source: before })
    const visit = address => command("Page.navigate", { url: `http://127.0.0.1:${server.address().port}${address}` })
    await visit(address)
    return {
      browserContextId,
      visit,
      async back() {
        const { currentIndex, entries } = await command("Page.getNavigationHistory")
        await command("Page.navigateToHistoryEntry", { entryId: entries[currentIndex - 1].id })
      },
      async evaluate(expression) {
        const { result, exceptionDetails } =
          await command("Runtime.evaluate", { expression, awaitPromise: true, returnByValue: true })
        if (exceptionDetails) throw new Error(result.description)
        return result.value
      },
      async press(key) {
        for (const type of ["keyDown", "keyUp"]) await command("Input.dispatchKeyEvent", { type, key })
      },
      close: () => send("Target.disposeBrowserContext", { browserContextId }),
    }
  }

  async function stop() {
    chromium.off("exit", giveUp)
    send("Browser.close")
    await once(chromium, "exit")
    server.close()
    await rm(profile, { recursive: true, force: true, maxRetries: 10 })
  }

  return { openTab, stop }
}

// Waits until an expression is true in a tab, whose page may be replaced meanwhile.
export async function until(tab, expression) {
  const deadline = Date.now() + 60_000
  while (!await tab.evaluate(`Boolean(${expression})`).catch(() => false)) {
    if (Date.now() > deadline) throw new Error(`this never came true: ${expression}`)
    await sleep(20)
  }
}
