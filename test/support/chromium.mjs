// Opens the built site in Chromium, for what a page test can't do.
import { spawn } from "node:child_process"
import { once } from "node:events"
import { mkdtempSync, readFile, rmSync } from "node:fs"
import { createServer } from "node:http"
import { tmpdir } from "node:os"
import { extname, join } from "node:path"
import { setTimeout as sleep } from "node:timers/promises"

const types = { ".html": "text/html", ".js": "text/javascript", ".css": "text/css" }

// The page's side of `tab.run` has these helpers.
const helpers = `
  var pause = (ms) => new Promise((resume) => setTimeout(resume, ms))
  var press = (name) => [...document.querySelectorAll("button, label")]
    .find((control) => (control.ariaLabel ?? control.textContent).trim().startsWith(name))
    .click()`

export async function withTab(steps) {
  const server = createServer((request, reply) => {
    const path = request.url.split("?")[0].replace(/\/$/, "/index.html")
    readFile(join(process.env.SITE, path), (error, body) => {
      reply.writeHead(error ? 404 : 200, { "content-type": types[extname(path)] ?? "text/plain" })
      reply.end(body)
    })
  })

  await once(server.listen(0, "127.0.0.1"), "listening")
  const profile = mkdtempSync(join(tmpdir(), "studio-"))
  const browser = spawn(
    process.env.CHROME ?? process.env.CHROME_PATH ?? "chromium",
    ["--headless", "--no-sandbox", "--remote-debugging-pipe", `--user-data-dir=${profile}`],
    { stdio: ["ignore", "ignore", "ignore", "pipe", "pipe"] },
  )

  try {
    await steps(await openTab(browser, `http://127.0.0.1:${server.address().port}`))
  } finally {
    browser.kill()
    await once(browser, "close")
    server.close()
    rmSync(profile, { recursive: true, maxRetries: 10 })
  }
}

async function openTab(browser, origin) {
  const waiting = new Map()
  let unread = "", sessionId
  browser.stdio[4].setEncoding("utf8").on("data", (text) => {
    const messages = (unread + text).split("\0")
    unread = messages.pop()
    for (const message of messages) {
      const answer = JSON.parse(message)
      waiting.get(answer.id)?.(answer)
    }
  })

  async function send(method, params) {
    const id = waiting.size + 1
    browser.stdio[3].write(`${JSON.stringify({ id, method, params, sessionId })}\0`)
    const { result, error } = await new Promise((resolve) => waiting.set(id, resolve))
    if (error || result.exceptionDetails) throw new Error(JSON.stringify(error ?? result))
    return result
  }

  // Runs a function in the page, and gives its result.
  async function run(code, ...args) {
    const expression = `${helpers}; (${code})(...${JSON.stringify(args)})`
    const options = { expression, awaitPromise: true, returnByValue: true, userGesture: true }
    return (await send("Runtime.evaluate", options)).result.value
  }

  async function until(condition) {
    for (let tries = 0; tries < 600; tries++) {
      if (await run(condition).catch(() => false)) return
      await sleep(50)
    }

    throw new Error(`This never became true: ${condition}`)
  }

  async function visit(address) {
    await send("Page.navigate", { url: origin + address })
    await until(() => document.querySelector("#portrait") !== null)
  }

  const { targetId } = await send("Target.createTarget", { url: "about:blank" })
  sessionId = (await send("Target.attachToTarget", { targetId, flatten: true })).sessionId
  return { send, run, until, visit }
}
