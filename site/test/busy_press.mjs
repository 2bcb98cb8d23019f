#!/usr/bin/env node
// While a slow edit is worked out, the page still shows the old jobs, and a press waits its turn.
// A page test finishes each step before the next, so this drives Chromium itself. It dates the press
// to before the edit was drawn, and so doesn't depend on how slow the machine is.
import assert from "node:assert/strict"
import { spawn } from "node:child_process"
import { once } from "node:events"
import fs from "node:fs"
import http from "node:http"
import os from "node:os"
import path from "node:path"
import { setTimeout as sleep } from "node:timers/promises"

const types = { ".html": "text/html", ".js": "text/javascript", ".css": "text/css" }
const server = http.createServer((request, response) => {
  const file = path.join(process.env.SITE, request.url === "/" ? "index.html" : request.url)
  if (!fs.existsSync(file)) return response.writeHead(404).end()
  response.writeHead(200, { "content-type": types[path.extname(file)] ?? "text/plain" })
  response.end(fs.readFileSync(file))
})
await once(server.listen(0, "127.0.0.1"), "listening")

// Chromium won't start as root with its sandbox on. It ends by itself if this script does.
const profile = fs.mkdtempSync(path.join(os.tmpdir(), "busy-press-"))
const flags = ["--headless", "--remote-debugging-pipe", "--window-size=1280,1600"]
if (process.getuid?.() === 0) flags.push("--no-sandbox")
const chromium = spawn(process.env.CHROME_PATH ?? "chromium", [...flags, `--user-data-dir=${profile}`], {
  stdio: ["ignore", "ignore", "ignore", "pipe", "pipe"],
})

const waiting = []
let received = "", sessionId
chromium.stdio[4].setEncoding("utf8").on("data", text => {
  const messages = (received + text).split("\0")
  received = messages.pop()
  for (const { id, result } of messages.map(it => JSON.parse(it))) waiting[id - 1]?.(result)
})

const send = (method, params) => new Promise(resolve => {
  chromium.stdio[3].write(JSON.stringify({ id: waiting.push(resolve), method, params, sessionId }) + "\0")
})

const evaluate = async expression =>
  (await send("Runtime.evaluate", { expression, returnByValue: true }))?.result.value
const textOf = selector => evaluate(`document.querySelector("${selector}")?.textContent`)
const jobCount = async () => Number(await textOf("[role=tab] .count"))

async function click(selector, timestamp) {
  const box = await evaluate(`document.querySelector("${selector}").getBoundingClientRect().toJSON()`)
  const at = { x: box.x + box.width / 2, y: box.y + box.height / 2, button: "left", clickCount: 1 }
  for (const type of ["mousePressed", "mouseReleased"]) {
    await send("Input.dispatchMouseEvent", { type, timestamp, ...at })
  }
}

try {
  const { targetId } = await send("Target.createTarget", { url: "about:blank" })
  sessionId = (await send("Target.attachToTarget", { targetId, flatten: true })).sessionId
  await send("Page.navigate", { url: `http://127.0.0.1:${server.address().port}/` })
  for (let tries = 0; tries < 600 && !(await jobCount()); tries++) await sleep(100)
  assert.equal(await jobCount(), 10)

  // Each of these clicks puts another job's button in its own place.
  for (const [label, change] of [["Add proposal 1", 1], ["Delete job 3", -1]]) {
    const button = `[aria-label='${label}']`, before = await jobCount()
    await sleep(1000)
    const beforeTheEdit = Date.now() / 1000
    await sleep(200)
    await click(button)
    await sleep(1000)
    assert.equal(await jobCount(), before + change)

    await click(button, beforeTheEdit)
    assert.equal(await jobCount(), before + change)
    assert.match(await textOf(".toast[data-kind=warning]"), /Look again/)

    // A press that comes after that has been drawn works.
    await sleep(1000)
    await click(button)
    assert.equal(await jobCount(), before + 2 * change)
  }
} finally {
  sessionId = undefined
  send("Browser.close")
  await once(chromium, "exit")
  server.close()
  fs.rmSync(profile, { recursive: true, force: true, maxRetries: 10 })
}
