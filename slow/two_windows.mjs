#!/usr/bin/env node
// Tears a morning out in one real Chromium window just as another reaches 8:00, which the page
// tests can only imitate. It takes a few minutes. From the project's top:
//
//     stet build && slow/two_windows.mjs
import assert from "node:assert/strict"
import { spawn } from "node:child_process"
import { once } from "node:events"
import { mkdtempSync, readFileSync, rmSync } from "node:fs"
import { readFile } from "node:fs/promises"
import { createServer } from "node:http"
import { tmpdir } from "node:os"
import { extname, join } from "node:path"
import { setTimeout as sleep } from "node:timers/promises"

const site = process.env.SITE ?? "site/tmp/site"
const types = { ".html": "text/html", ".js": "text/javascript", ".css": "text/css" }
const server = createServer(async (request, response) => {
  const file = join(site, request.url === "/" ? "index.html" : request.url)
  response.setHeader("content-type", types[extname(file)] ?? "text/plain")
  response.end(await readFile(file).catch(() => ""))
}).listen(0, "127.0.0.1")
await once(server, "listening")
const address = `http://127.0.0.1:${server.address().port}/`

const profile = mkdtempSync(join(tmpdir(), "two-windows-"))
const chromium = spawn(
  process.env.CHROME_PATH ?? "chromium",
  ["--headless", "--no-sandbox", "--remote-debugging-pipe", `--user-data-dir=${profile}`],
  { stdio: ["ignore", "ignore", "ignore", "pipe", "pipe"], timeout: 900_000 },
)

const waiting = new Map()
let lastId = 0, unread = ""
chromium.stdio[4].setEncoding("utf8").on("data", text => {
  const messages = (unread + text).split("\0")
  unread = messages.pop()
  for (const message of messages.map(it => JSON.parse(it))) waiting.get(message.id)?.(message)
})

async function send(method, params = {}, sessionId) {
  const id = ++lastId
  chromium.stdio[3].write(JSON.stringify({ id, method, params, sessionId }) + "\0")
  const reply = await new Promise(resolve => waiting.set(id, resolve))
  assert.ifError(reply.error)
  return reply.result
}

async function openWindow(browserContextId) {
  const target = { url: "about:blank", newWindow: true, browserContextId }
  const { targetId } = await send("Target.createTarget", target)
  const { sessionId } = await send("Target.attachToTarget", { targetId, flatten: true })

  async function run(expression) {
    const options = { expression, awaitPromise: true, returnByValue: true }
    const { result, exceptionDetails } = await send("Runtime.evaluate", options, sessionId)
    assert.ifError(exceptionDetails?.exception.description)
    return result.value
  }

  const texts = selector =>
    run(`[...document.querySelectorAll("${selector}")].map(it => it.textContent.trim())`)

  async function load() {
    await send("Page.navigate", { url: address }, sessionId)
    do await sleep(300); while ((await texts(".start")).length === 0)
  }

  const click = (label, at = Date.now() + 600) => run(`
    new Promise(resolve => setTimeout(resolve, ${at} - Date.now())).then(() =>
      [...document.querySelectorAll("button")]
        .find(it => (it.ariaLabel ?? it.textContent.trim()) === "${label}").click())`)

  await load()
  return { run, texts, load, click }
}

// `lead` is how many milliseconds before 8:00 Tear it out is pressed.
async function race(mornings, torn, lead) {
  const { browserContextId } = await send("Target.createBrowserContext")
  const [entry] = JSON.parse(readFileSync("site/src/rules/old_book.json", "utf8")).entries
  const book = JSON.stringify({ entries: Array(mornings).fill(entry) })
  const tearer = await openWindow(browserContextId)
  await tearer.run(`localStorage.setItem("journal", ${JSON.stringify(book)})`)
  await tearer.load()
  const watcher = await openWindow(browserContextId)
  const inBoth = step => Promise.all([tearer, watcher].map(step))

  await inBoth(window => window.click("Mornings"))
  await Promise.all([tearer.click(`Tear out morning ${torn}`), watcher.click("Watch the morning")])
  const eight = Date.now() + 1000
  await Promise.all([tearer.click("Tear it out", eight - lead), watcher.click("Skip to 8:00", eight)])
  await sleep(eight + 2000 - Date.now())

  const days = Array.from({ length: mornings + 1 }, (_, i) => mornings + 1 - i).filter(it => it !== torn)
  const expectBook = async window => {
    assert.deepEqual(await window.texts(".toast"), [])
    assert.deepEqual((await window.texts(".book tbody td:first-child")).map(Number), days.slice(0, 25))
    const saved = `JSON.parse(localStorage.journal).entries.flatMap((it, i) => it ? [i + 1] : [])`
    assert.deepEqual(await window.run(saved), days.toReversed())
  }

  await inBoth(expectBook)
  await inBoth(async window => {
    await window.load()
    await window.click("Mornings")
    await expectBook(window)
    assert.deepEqual(await window.texts(".forecast b"), [`Morning ${mornings + 2}.`])
  })

  await send("Target.disposeBrowserContext", { browserContextId })
}

try {
  for (const [mornings, torn] of [[8, 6], [365, 363]]) {
    for (const lead of [300, 100, 50, 20, 5, 0, -5, -20, -50, -100, -300]) {
      console.log(`${mornings} mornings, ${lead} ms before 8:00`)
      await race(mornings, torn, lead)
    }
  }

  console.log("Both changes stood every time.")
} finally {
  await Promise.all([once(chromium, "exit"), send("Browser.close")])
  server.close()
  rmSync(profile, { recursive: true, maxRetries: 5 })
}
