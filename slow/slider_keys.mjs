#!/usr/bin/env node
// Times the slider's keys in Chromium, since a page test's clock stands still while the page works.
// After the last press, the page has a second plus the time of two drags to show what a drag does.
//
//     stet build && SITE=site/tmp/site slow/slider_keys.mjs
import { spawn } from "node:child_process"
import { once } from "node:events"
import { mkdtemp, readFile, rm } from "node:fs/promises"
import { createServer } from "node:http"
import { tmpdir } from "node:os"
import { extname, join } from "node:path"
import { setTimeout as sleep } from "node:timers/promises"

const keyCodes = { PageDown: 34, Home: 36, ArrowLeft: 37, ArrowDown: 40 }
const oneCar = ["Lobby keypads", ..."BCDEF".split("").map(letter => `Car ${letter}: Off`)]

// Each starts at 18:00, and has the keys, the milliseconds between them, and where they lead.
const cases = [
  [Array(30).fill("ArrowLeft"), 33, "17:30"],
  [Array(15).fill("ArrowLeft"), 200, "17:45"],
  [Array(5).fill("ArrowDown"), 1000, "17:55"],
  [Array(8).fill("PageDown"), 33, "8:24"],
  [["PageDown", "Home"], 700, "7:00"],
  [["ArrowLeft"], 0, "17:59"],
]

const types = { ".html": "text/html", ".js": "text/javascript", ".css": "text/css" }
const server = createServer(async (request, response) => {
  const path = request.url === "/" ? "/index.html" : request.url
  const body = await readFile(join(process.env.SITE, path)).catch(() => null)
  response.writeHead(body ? 200 : 404, { "content-type": types[extname(path)] ?? "" }).end(body)
}).listen(0, "127.0.0.1")

const profile = await mkdtemp(join(tmpdir(), "slider-keys-"))
const browser = spawn(
  process.env.CHROME_PATH ?? "chromium",
  ["--headless", "--no-sandbox", "--remote-debugging-pipe", `--user-data-dir=${profile}`],
  { stdio: ["ignore", "ignore", "ignore", "pipe", "pipe"], timeout: 30 * 60_000 },
)

// Chromium's messages are JSON, each ended by a zero byte.
const waiting = new Map()
let unread = "", lastId = 0, sessionId
browser.stdio[4].setEncoding("utf8").on("data", text => {
  const messages = (unread + text).split("\0")
  unread = messages.pop()
  for (const message of messages.map(it => JSON.parse(it))) waiting.get(message.id)?.(message)
})

async function send(method, params = {}) {
  browser.stdio[3].write(JSON.stringify({ id: ++lastId, method, params, sessionId }) + "\0")
  const { result, error } = await new Promise(resolve => waiting.set(lastId, resolve))
  if (error || result.exceptionDetails) throw Error(JSON.stringify(error ?? result))
  return result
}

const run = async expression => (await send("Runtime.evaluate", { expression })).result.value
const element = selector => `document.querySelector('${selector}')`
const textOf = selector => run(`${element(selector)}?.innerText`)
const slider = element("[type=range]")

async function waitForClock(time) {
  while (!(await textOf(".clock"))?.startsWith(`${time}:`)) await sleep(10)
}

// These two return how many seconds the page took, after she let go.
async function drag(time) {
  const [hours, minutes] = time.split(":").map(Number), start = performance.now()
  await run(`${slider}.value = ${hours * 60 + minutes}
    for (const name of ["input", "change"]) ${slider}.dispatchEvent(new Event(name, { bubbles: true }))`)
  await waitForClock(time)
  return (performance.now() - start) / 1000
}

async function press(keys, gap, time) {
  await run(`${slider}.focus()`)
  const sent = []
  for (const key of keys) {
    if (sent.length > 0) await sleep(gap)
    for (const type of ["rawKeyDown", "keyUp"]) {
      sent.push(send("Input.dispatchKeyEvent", { type, key, windowsVirtualKeyCode: keyCodes[key] }))
    }
  }

  const start = performance.now()
  await Promise.all(sent)
  await waitForClock(time)
  return (performance.now() - start) / 1000
}

try {
  const { targetId } = await send("Target.createTarget", { url: "about:blank" })
  sessionId = (await send("Target.attachToTarget", { targetId, flatten: true })).sessionId
  await send("Page.navigate", { url: `http://127.0.0.1:${server.address().port}/` })
  await waitForClock("8:35")
  await run(`${element(".play")}.click()`)
  for (const buttons of [[], oneCar]) {
    await drag("7:00")
    for (const label of buttons) await run(`${element(`[aria-label="${label}"]`)}.click()`)
    for (const [keys, gap, time] of cases) {
      await drag("18:00")
      const dragged = await drag(time), expected = await textOf(".scene")
      await drag("18:00")
      const pressed = await press(keys, gap, time)
      const isRight = pressed <= 1 + 2 * dragged && (await textOf(".scene")) === expected
      if (!isRight) process.exitCode = 1
      console.log(
        `${isRight ? "ok" : "FAILED"}: with ${buttons.length} changes, ${keys.length} × ${keys[0]}`,
        `reached ${time} in ${pressed.toFixed(1)} s, and a drag in ${dragged.toFixed(1)} s`,
      )
    }
  }
} finally {
  browser.kill()
  await once(browser, "close")
  server.close()
  await rm(profile, { recursive: true, maxRetries: 5 })
}
