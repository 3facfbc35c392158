// Serves the site in SITE on the loopback address, and drives a headless Chromium at it.
import assert from "node:assert/strict"
import { spawn } from "node:child_process"
import { once } from "node:events"
import fs from "node:fs"
import http from "node:http"
import os from "node:os"
import path from "node:path"
import { setTimeout as pause } from "node:timers/promises"

const types = { ".html": "text/html", ".js": "text/javascript", ".css": "text/css" }

// Every browser that `steps` starts has the same profile, and none outlives it.
export async function withBrowser(steps) {
  const server = http.createServer(sendFile).listen(0, "127.0.0.1")
  await once(server, "listening")
  const profile = fs.mkdtempSync(path.join(os.tmpdir(), "carousel-"))
  let child = null

  async function start() {
    child = launch(profile)
    return openTab(connect(child), `http://127.0.0.1:${server.address().port}/`)
  }

  // This ends all of the browser's processes at once, as a phone that's short of memory does.
  async function kill() {
    if (!child) return
    const closed = once(child, "close")
    process.kill(-child.pid, "SIGKILL")
    child = null
    await closed
  }

  const tooLong = pause(120_000, null, { ref: false }).then(() => assert.fail("it took too long"))
  try {
    await Promise.race([steps({ start, kill, pause }), tooLong])
  } finally {
    server.close()
    await kill()
    fs.rmSync(profile, { recursive: true, maxRetries: 5 })
  }
}

function sendFile(request, response) {
  const file = path.join(process.env.SITE, request.url === "/" ? "index.html" : request.url)
  fs.readFile(file, (error, bytes) => {
    response.writeHead(error ? 404 : 200, { "content-type": types[path.extname(file)] ?? "" })
    response.end(bytes)
  })
}

function launch(profile) {
  const program = process.env.CHROME_PATH ?? process.env.CHROME ?? "chromium"
  const flags = ["--headless", "--remote-debugging-pipe", "--window-size=1280,950"]

  // Chromium won't start its sandbox as root.
  if (process.getuid() === 0) flags.push("--no-sandbox")
  return spawn(program, [...flags, `--user-data-dir=${profile}`], {
    detached: true,
    stdio: ["ignore", "ignore", "ignore", "pipe", "pipe"],
  })
}

// Gives a function that sends one command of the DevTools protocol, and waits for its answer.
function connect(child) {
  const waiting = []
  let unread = ""
  for (const pipe of child.stdio.slice(3)) pipe.on("error", () => {}) // A kill resets them.
  child.stdio[4].setEncoding("utf8").on("data", (text) => {
    const messages = (unread + text).split("\0")
    unread = messages.pop()
    for (const message of messages.map((it) => JSON.parse(it))) waiting[message.id]?.(message)
  })

  return (method, params, sessionId) =>
    new Promise((resolve, reject) => {
      const id = waiting.push((it) => (it.error ? reject(it.error) : resolve(it.result))) - 1
      child.stdio[3].write(JSON.stringify({ id, method, params, sessionId }) + "\0")
    })
}

async function openTab(send, url) {
  const { targetId } = await send("Target.createTarget", { url: "about:blank" })
  const { sessionId } = await send("Target.attachToTarget", { targetId, flatten: true })

  async function run(expression) {
    const request = { expression, returnByValue: true, awaitPromise: true }
    const answer = await send("Runtime.evaluate", request, sessionId)
    assert.equal(answer.exceptionDetails?.exception.description, undefined)
    return answer.result.value
  }

  // Gives the page ten seconds to come to this value.
  async function expect(expression, wanted) {
    for (let i = 0; i < 100 && (await run(expression)) !== wanted; i++) await pause(100)
    assert.equal(await run(expression), wanted)
  }

  const command = (method, params) => send(method, params, sessionId)
  const box = (selector) =>
    run(`document.querySelector("${selector}").getBoundingClientRect().toJSON()`)

  // The place is in the window's pixels. This is answered once the page has taken the event.
  const mouseAt = (type, at, button = "left") =>
    command("Input.dispatchMouseEvent", { type, ...at, button, clickCount: 1 })

  // A "touchEnd" lifts the fingers that it lists, or all of them if it lists none.
  const touch = (type, touchPoints) => command("Input.dispatchTouchEvent", { type, touchPoints })

  // The place is given as shares of the element's width and height.
  async function mouse(type, selector, across, down) {
    const { x, y, width, height } = await box(selector)
    await mouseAt(type, { x: x + across * width, y: y + down * height })
  }

  async function click(selector, across = 0.5, down = 0.5) {
    for (const type of ["mousePressed", "mouseReleased"]) await mouse(type, selector, across, down)
  }

  // The milliseconds that the page's thread has worked. Waiting on a busy machine doesn't count.
  async function workTime() {
    const { metrics } = await send("Performance.getMetrics", {}, sessionId)
    return 1000 * metrics.find((it) => it.name === "TaskDuration").value
  }

  // Prints as the browser's own command does, on paper of this many millimeters, and gives the PDF.
  async function print(width, height) {
    const paper = { paperWidth: width / 25.4, paperHeight: height / 25.4 }
    return Buffer.from((await send("Page.printToPDF", paper, sessionId)).data, "base64")
  }

  await send("Performance.enable", { timeDomain: "threadTicks" }, sessionId)
  await send("Page.navigate", { url }, sessionId)
  await expect("document.querySelector('.lane') !== null", true)
  return { command, run, expect, box, mouseAt, touch, mouse, click, workTime, print }
}
