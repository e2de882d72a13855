// Opens the built site in Chromium, for what a page test can't do.
import assert from "node:assert/strict"
import { spawn } from "node:child_process"
import { once } from "node:events"
import { mkdtempSync, readFile, readFileSync, readdirSync } from "node:fs"
import { rm } from "node:fs/promises"
import { createServer } from "node:http"
import { tmpdir } from "node:os"
import { extname, join } from "node:path"
import { setTimeout as sleep } from "node:timers/promises"
import { isDeepStrictEqual } from "node:util"

const types = { ".html": "text/html", ".js": "text/javascript", ".css": "text/css" }

// The page's side of `tab.run` has these helpers.
const helpers = `
  var pause = (ms) => new Promise((resume) => setTimeout(resume, ms))
  var press = (name) => [...document.querySelectorAll("button, label")]
    .find((control) => (control.ariaLabel ?? control.textContent).trim().startsWith(name))
    .click()`

// Each kind of browser, with what's run in it before a page loads.
const browsers = {
  recent: "",
  older: `for (const name of Object.getOwnPropertyNames(window)) {
    if (/^navigat(ion|eEvent)/i.test(name)) delete window[name]
  }`,

  // Like an older one, but the API's name is still there.
  emptied: "window.navigation = undefined",
}

export async function withTab(steps, kind = "recent") {
  const server = createServer((request, reply) => {
    const path = request.url.split("?")[0].replace(/\/$/, "/index.html")
    readFile(join(process.env.SITE, path), (error, body) => {
      reply.writeHead(error ? 404 : 200, { "content-type": types[extname(path)] ?? "text/plain" })
      reply.end(body)
    })
  })

  await once(server.listen(0, "127.0.0.1"), "listening")
  const profile = mkdtempSync(join(tmpdir(), "studio-"))
  const browser = spawn(
    process.env.CHROME ?? process.env.CHROME_PATH ?? "chromium",
    ["--headless", "--no-sandbox", "--remote-debugging-pipe", `--user-data-dir=${profile}`],
    { stdio: ["ignore", "ignore", "ignore", "pipe", "pipe"] },
  )

  try {
    const tab = await openTab(browser, `http://127.0.0.1:${server.address().port}`, profile)
    await tab.send("Page.enable")
    await tab.send("Page.addScriptToEvaluateOnNewDocument", { source: browsers[kind] })
    await steps(tab)
  } finally {
    browser.kill()
    await once(browser, "close")
    server.close()

    // Unlike rmSync, this looks again for files that Chromium's helpers wrote as they ended.
    await rm(profile, { recursive: true, maxRetries: 10 })
  }
}

async function openTab(browser, origin, folder) {
  const waiting = new Map()
  let unread = "", sessionId
  browser.stdio[4].setEncoding("utf8").on("data", (text) => {
    const messages = (unread + text).split("\0")
    unread = messages.pop()
    for (const message of messages) {
      const answer = JSON.parse(message)
      waiting.get(answer.id)?.(answer)
    }
  })

  async function send(method, params) {
    const id = waiting.size + 1
    browser.stdio[3].write(`${JSON.stringify({ id, method, params, sessionId })}\0`)
    const { result, error } = await new Promise((resolve) => {
      waiting.set(id, resolve)
      setTimeout(resolve, 60_000, { error: `no answer to ${method} ${JSON.stringify(params)}` }).unref()
    })

    if (error || result.exceptionDetails) throw new Error(JSON.stringify(error ?? result))
    return result
  }

  // Runs a function in the page, and gives its result.
  async function run(code, ...args) {
    const expression = `${helpers}; (${code})(...${JSON.stringify(args)})`
    const options = { expression, awaitPromise: true, returnByValue: true, userGesture: true }
    return (await send("Runtime.evaluate", options)).result.value
  }

  async function until(condition) {
    for (let tries = 0; tries < 600; tries++) {
      if (await run(condition).catch(() => false)) return
      await sleep(50)
    }

    throw new Error(`This never became true: ${condition}`)
  }

  // Waits for `read`, which runs in the page, to give these fields.
  async function expect(read, expected, message) {
    let seen
    for (let tries = 0; tries < 400; tries++) {
      const all = await run(read).catch(() => ({}))
      seen = Object.fromEntries(Object.keys(expected).map((field) => [field, all[field]]))
      if (isDeepStrictEqual(seen, expected)) return
      await sleep(50)
    }

    assert.deepEqual(seen, expected, message)
  }

  const opened = () => until(() => !window.isGone && document.querySelector("#portrait") !== null)

  async function visit(address) {
    await send("Page.navigate", { url: origin + address })
    await opened()
  }

  async function reload() {
    await run(() => (window.isGone = true))
    await send("Page.reload")
    await opened()
  }

  // Presses Back for -1, and Forward for 1.
  async function go(by) {
    const { currentIndex, entries } = await send("Page.getNavigationHistory")
    await send("Page.navigateToHistoryEntry", { entryId: entries[currentIndex + by].id })
    await until(`() => location.href === ${JSON.stringify(entries[currentIndex + by].url)}`)
  }

  // Waits for a PNG to be downloaded, and gives its bytes.
  async function download() {
    for (let tries = 0; tries < 600; tries++) {
      const name = readdirSync(folder).find((name) => name.endsWith(".png"))
      if (name) return readFileSync(join(folder, name))
      await sleep(50)
    }

    throw new Error("Nothing was downloaded.")
  }

  await send("Browser.setDownloadBehavior", { behavior: "allow", downloadPath: folder })
  const { targetId } = await send("Target.createTarget", { url: "about:blank" })
  sessionId = (await send("Target.attachToTarget", { targetId, flatten: true })).sessionId
  return { origin, send, run, until, expect, visit, reload, go, download }
}
