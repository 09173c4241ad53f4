#!/usr/bin/env node
// Tries the built page on Chromium's own storage, since a page test's tabs never act at the same
// moment, and its full storage refuses even a write that needs no room. SITE is the built site's
// folder, and an argument sets the number of tries at opening links together.
import assert from "node:assert/strict"
import { spawn } from "node:child_process"
import { once } from "node:events"
import { existsSync, mkdtempSync, readFileSync, rmSync } from "node:fs"
import { createServer } from "node:http"
import { tmpdir } from "node:os"
import { extname, join } from "node:path"
import { setTimeout as sleep } from "node:timers/promises"

const tries = Number(process.argv[2] ?? 2)
const profile = mkdtempSync(join(tmpdir(), "real-storage-"))

const types = { ".html": "text/html", ".js": "text/javascript", ".svg": "image/svg+xml" }
let scriptDelay = 0
const server = createServer(async (request, response) => {
  const { pathname } = new URL(request.url, "http://localhost")
  const file = join(process.env.SITE, pathname === "/" ? "index.html" : pathname)
  if (!existsSync(file)) return response.writeHead(404).end()
  const isScript = extname(file) === ".js"
  if (isScript) await sleep(scriptDelay)

  // The second tab then waits for the first one's copy of the script, and they start together.
  const caching = isScript ? "max-age=3600" : "no-cache"
  response.writeHead(200, { "content-type": types[extname(file)], "cache-control": caching })
  response.end(readFileSync(file))
})
await once(server.listen(0, "127.0.0.1"), "listening")

const flags = ["--headless", "--remote-debugging-pipe", `--user-data-dir=${profile}`]
if (process.env.STET_NO_BROWSER_SANDBOX) flags.push("--no-sandbox")
const chromium = spawn(process.env.CHROME_PATH ?? "chromium", flags, {
  stdio: ["ignore", "ignore", "ignore", "pipe", "pipe"],
})

// The DevTools protocol ends each message with a zero byte.
const awaited = []
let received = ""
chromium.stdio[4].setEncoding("utf8").on("data", chunk => {
  const messages = (received + chunk).split("\0")
  received = messages.pop()
  for (const message of messages.map(text => JSON.parse(text))) awaited[message.id]?.(message)
})

function send(method, params = {}, sessionId) {
  return new Promise((resolve, reject) => {
    const id = awaited.push(({ error, result }) => (error ? reject(error) : resolve(result))) - 1
    chromium.stdio[3].write(JSON.stringify({ id, method, params, sessionId }) + "\0")
    setTimeout(reject, 60_000, new Error(`${method} got no answer`)).unref()
  })
}

async function until(what, isTrue) {
  const deadline = Date.now() + 60_000
  while (!(await isTrue())) {
    assert(Date.now() < deadline, `a minute passed before ${what}`)
    await sleep(100)
  }
}

// This runs in the page, and leaves room for just so many characters.
function fillStorage(room) {
  const grow = (key, size) => {
    try {
      localStorage.setItem(key, (localStorage.getItem(key) ?? "") + "x".repeat(size))
    } catch {}
  }

  // Only a small filler is written more than once, since large writes are slow.
  grow("filler", 2000)
  for (let size = 2 ** 22; size >= 1; size /= 2) grow(size > 1024 ? `bulk-${size}` : "filler", size)
  localStorage.setItem("filler", localStorage.getItem("filler").slice(room))
}

async function openBlankTab(browserContextId) {
  const { targetId } = await send("Target.createTarget", { url: "about:blank", browserContextId })
  const { sessionId } = await send("Target.attachToTarget", { targetId, flatten: true })
  const run = async expression =>
    (await send("Runtime.evaluate", { expression, returnByValue: true }, sessionId)).result.value
  const texts = selector => run(`[...document.querySelectorAll("${selector}")].map(e => e.textContent)`)
  return {
    run,
    moves: () => texts(".move:not(.early)"),
    warnings: async () => (await texts(".toast, .unsaved")).join(" "),
    holds: text => run(`Object.values(localStorage).includes(${JSON.stringify(text)})`),
    store: (key, text) => run(`localStorage.setItem("${key}", ${JSON.stringify(text)})`),
    fill: room => run(`(${fillStorage})(${room})`),
    makeRoom: () => run(`localStorage.removeItem("filler")`),
    async hold() {
      const count = (await this.moves()).length
      await send("Input.dispatchKeyEvent", { type: "keyDown", key: "h", code: "KeyH" }, sessionId)
      await until("the hold was taken", async () => (await this.moves()).length > count)
    },
    async visit(query) {
      const url = `http://127.0.0.1:${server.address().port}/?${query}`
      await send("Page.navigate", { url }, sessionId)
      await until("the page opened", async () => (await texts(".dial"))?.length)
    },
  }
}

// Each browser starts with empty storage and an empty cache.
async function inNewBrowser(steps) {
  const { browserContextId } = await send("Target.createBrowserContext")
  await steps(() => openBlankTab(browserContextId))
  await send("Target.disposeBrowserContext", { browserContextId })
}

async function openLinksTogether(weathers, delay, apart) {
  await inNewBrowser(async openTab => {
    const tabs = await Promise.all(weathers.map(openTab))
    scriptDelay = delay
    await Promise.all(tabs.map(async (tab, place) => {
      await sleep(place * apart)
      await tab.visit(`weather=${weathers[place]}&roof=1&turns=180,180,90`)
    }))
    scriptDelay = 0

    // This is long enough for each tab to hear of the others' saves.
    await sleep(500)
    const later = await openTab()
    for (const [place, weather] of weathers.entries()) {
      await later.visit(`weather=${weather}&roof=1`)
      for (const tab of [tabs[place], later]) {
        assert.deepEqual(await tab.moves(), ["1 180°", "2 hold", "3 90°"], `${weather} lost its turns`)
        assert.equal(await tab.warnings(), "")
      }
    }
  })
}

const breezyOne = "weather=breezy&roof=1"
const damagedGame = `{"turns":[1,2,24],"is_bolted":false,"notes":{"gran":{},"dad":{},"pip":{}},"hints":[]}`

async function holdBesideDamagedOldDiaryWithNoRoom() {
  await inNewBrowser(async openTab => {
    const [tab, damaged] = [await openTab(), `{"roofs":{"calm-3":${damagedGame}}}`]
    await tab.visit(breezyOne)
    await tab.store("diary", damaged)
    await tab.fill(0)
    await tab.visit(breezyOne)
    await tab.hold()
    assert(await tab.holds(damaged), "the damaged text was erased")
    assert.match(await tab.warnings(), /A saved game couldn't be read/)
    assert.match(await tab.warnings(), /Not saved/)

    await tab.makeRoom()
    await until("it was saved", async () => !(await tab.warnings()).includes("Not saved"))
    await tab.visit(breezyOne)
    assert.deepEqual(await tab.moves(), ["1 hold"])
    assert(await tab.holds(damaged), "the damaged text was erased once there was room")
  })
}

// This damages whichever key holds a roof's game, and then holds on breezy roof 1.
async function holdAfterDamage(damagedRoof, damage, room) {
  await inNewBrowser(async openTab => {
    const tab = await openTab()
    await tab.visit(`${damagedRoof}&turns=180,180,90`)
    await until("the link was saved", () => tab.run("localStorage.length"))
    const [[key, sound]] = await tab.run("Object.entries(localStorage)")
    const damaged = damage(sound)
    await tab.store(key, damaged)
    await tab.fill(room)
    await tab.visit(breezyOne)
    await tab.hold()
    assert(await tab.holds(damaged), `${damaged} was erased, with room for ${room} characters`)

    const isWarned = (await tab.warnings()).includes("Not saved")
    await tab.visit(breezyOne)
    assert.deepEqual(await tab.moves(), isWarned ? [] : ["1 hold"])
    assert(!isWarned || room < 1000, "there was room for both")
  })
}

try {
  await holdBesideDamagedOldDiaryWithNoRoom()
  for (const roof of [breezyOne, "weather=calm&roof=3"]) {
    for (const damage of [text => text.replace("12,6", "12,24"), text => text.slice(0, 30)]) {
      for (const room of [0, 100, 1000]) await holdAfterDamage(roof, damage, room)
    }
  }

  for (let done = 0; done < tries; done++) {
    await openLinksTogether(["calm", "breezy"], 1500, 700)
    await openLinksTogether(["calm", "breezy"], 0, 0)
    await openLinksTogether(["calm", "breezy", "gale"], 1500, 700)
  }
} finally {
  server.close()
  await Promise.all([send("Browser.close"), once(chromium, "close")])
  rmSync(profile, { recursive: true, maxRetries: 5 })
}
