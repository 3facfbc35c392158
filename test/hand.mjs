#!/usr/bin/env node
// Moves the pointer as a hand does, which doesn't wait for the page. A page test's moves do wait.
import assert from "node:assert/strict"
import { test } from "node:test"
import { setTimeout as pause } from "node:timers/promises"
import { withBrowser } from "./support/chromium.mjs"
import { drawn, open, savedDisc, stopSpinning } from "./support/workshop.mjs"

const tools = ["Pen", "Shape", "Paint", "Erase"]
const choose = (tab, tool) => tab.click(`.tool:nth-child(${tools.indexOf(tool) + 1})`)
const strokes = (disc) => disc.rings[0].animal.drawing

const line = (ink, width, points) => ({ ink, width, is_filled: false, points })

function shading(points) {
  const place = (j, i) => ({
    x: -150 + ((7 * j) % 200) + 4 * i,
    y: -50 + 3 * (j % 5) + 4 * i + (i % 2),
  })

  const row = (_, j) => line("chestnut", 6, Array.from({ length: 25 }, (_, i) => place(j, i)))
  return Array.from({ length: points / 25 }, row)
}

// Gives the Horse more strokes and a border, and returns the drawing that it then has.
async function addToHorse(tab, more) {
  const disc = await savedDisc(tab)
  strokes(disc).push(...more)
  disc.rings[0].has_border = true
  disc.rings[0].animal.name = "Shaded"
  await open(tab, disc)
  await tab.run(drawn)
  return strokes(disc)
}

// Gives a function from the pad's places to the window's.
async function padToWindow(tab) {
  const box = await tab.box(".pad canvas")
  return ({ x, y }) => ({
    x: box.x + (x / 600 + 0.5) * box.width,
    y: box.y + (y / 400 + 0.5) * box.height,
  })
}

// Gives a function from an angle round the outer ring, in radians, to its place in the window.
async function ringToWindow(tab) {
  const box = await tab.box(".glass")
  return (angle) => ({
    x: box.x + box.width * (0.5 + 0.37 * Math.sin(angle)),
    y: box.y + box.height * (0.5 - 0.37 * Math.cos(angle)),
  })
}

// Draws circles of radius 55 at y = -120, with 10 ms between moves and 250 ms between circles.
async function drawCircles(tab, centers) {
  const [toWindow, sent] = [await padToWindow(tab), []]
  for (const center of centers) {
    const path = Array.from({ length: 61 }, (_, i) => (i * Math.PI) / 30)
      .map((turn) => toWindow({ x: center + 55 * Math.cos(turn), y: -120 + 55 * Math.sin(turn) }))

    for (const [i, at] of path.entries()) {
      sent.push(tab.mouseAt(i === 0 ? "mousePressed" : "mouseMoved", at))
      await pause(10)
    }

    sent.push(tab.mouseAt("mouseReleased", path.at(-1)))
    await pause(250)
  }

  await Promise.all(sent)
}

for (const [tool, points] of [["Pen", 0], ["Pen", 5000], ["Pen", 20000], ["Shape", 5000]]) {
  test(`${tool} keeps every move of four quick circles, with ${points} points of shading`, () =>
    withBrowser(async (browser) => {
      const [tab, centers] = [await browser.start(), [-190, -65, 65, 190]]
      if (points > 0) await addToHorse(tab, shading(points))
      await choose(tab, tool)
      await drawCircles(tab, centers)
      const circles = strokes(await savedDisc(tab)).slice(20 + points / 25)
      assert.deepEqual(circles.map((it) => it.points.length), [61, 61, 61, 61])
      for (const [n, circle] of circles.entries()) {
        assert.equal(circle.is_filled, tool === "Shape")
        for (const [i, { x, y }] of circle.points.entries()) {
          const last = circle.points[Math.max(i - 1, 0)]
          assert.ok(Math.abs(Math.hypot(x - centers[n], y + 120) - 55) <= 1)
          assert.ok(Math.hypot(x - last.x, y - last.y) <= 7)
        }
      }
    }))
}

test("Erase takes the Horse's tail, and not a dot that it only went round", () =>
  withBrowser(async (browser) => {
    const tab = await browser.start()
    const dot = line("leaf", 32, [{ x: -190, y: -120 }])
    const before = await addToHorse(tab, [...shading(20000), dot])
    await choose(tab, "Erase")
    await drawCircles(tab, [-190])
    const after = strokes(await savedDisc(tab))
    assert.deepEqual(after.at(-1), dot)
    assert.deepEqual(after, before.slice(1))
  }))

test("a line ends where it's let go, even in a browser that doesn't list the moves it merged", () =>
  withBrowser(async (browser) => {
    const tab = await browser.start()
    await tab.run("delete PointerEvent.prototype.getCoalescedEvents")
    const [toWindow, path] = [await padToWindow(tab), [0, 50, 100].map((x) => ({ x, y: 100 }))]
    for (const [i, type] of ["mousePressed", "mouseMoved", "mouseReleased"].entries()) {
      await tab.mouseAt(type, toWindow(path[i]))
    }

    assert.deepEqual(strokes(await savedDisc(tab)).at(-1).points, path)
  }))

test("a drag in the mirror ends at its last move, wherever it's let go", () =>
  withBrowser(async (browser) => {
    const tab = await browser.start()
    const toWindow = await ringToWindow(tab)
    const path = [0, 22, 44].map((degrees) => toWindow((degrees * Math.PI) / 180))
    for (const [i, type] of ["mousePressed", "mouseMoved", "mouseReleased"].entries()) {
      await tab.mouseAt(type, path[i])
    }

    assert.equal((await savedDisc(tab)).rings[0].drift, 28 + 22)
  }))

test("only the main button and the first finger make a gesture", () =>
  withBrowser(async (browser) => {
    const tab = await browser.start()
    const [before, toWindow] = [strokes(await savedDisc(tab)), await padToWindow(tab)]
    const onPad = [0, 60, 120].map((y) => toWindow({ x: 220, y }))
    const roundRing = [0, 0.4, 0.8].map(await ringToWindow(tab))
    for (const button of ["middle", "right"]) {
      for (const path of [onPad, roundRing]) {
        await tab.mouseAt("mousePressed", path[0], button)
        for (const at of path.slice(1)) await tab.mouseAt("mouseMoved", at, button)
        await tab.mouseAt("mouseReleased", path.at(-1), button)
      }
    }

    await tab.run(drawn)
    assert.ok(await tab.run("document.querySelector('[aria-label=Undo]').disabled"))

    const finger = (id, x, y) => ({ id, ...toWindow({ x, y }) })
    await tab.touch("touchStart", [finger(1, 220, 0)])
    await tab.touch("touchStart", [finger(1, 220, 0), finger(2, -220, -150)])
    await tab.touch("touchMove", [finger(1, 220, 0), finger(2, -100, -150)])
    await tab.touch("touchEnd", [finger(2, -100, -150)])
    await tab.touch("touchMove", [finger(1, 220, 120)])
    await tab.touch("touchEnd", [])
    await tab.run(drawn)
    const added = line("scarlet", 14, [{ x: 220, y: 0 }, { x: 220, y: 120 }])
    assert.deepEqual(strokes(await savedDisc(tab)), [...before, added])
  }))

// The same numbers from 0 to 1 on every run.
function dice(seed) {
  return () => (seed = (seed * 48271 + 11) % 2147483647) / 2147483647
}

// Presses at the path's first place and lets go at its last. If the page is stalled, it only hears
// of all that afterward.
async function trace(tab, pointer, path, isStalled) {
  const [press, move, release] = {
    mouse: ["mousePressed", "mouseMoved", "mouseReleased"].map((it) => (at) => tab.mouseAt(it, at)),
    finger: [
      (at) => tab.touch("touchStart", [at]),
      (at) => tab.touch("touchMove", [at]),
      () => tab.touch("touchEnd", []),
    ],
  }[pointer]

  const sent = []
  if (isStalled) {
    sent.push(tab.run("for (const end = Date.now() + 500; Date.now() < end; );"))
    await pause(100)
  }

  for (const [i, at] of path.entries()) {
    sent.push(i === 0 ? press(at) : move(at))
    await (isStalled ? pause(5) : sent.at(-1))
  }

  // A finger that's lifted on the move would fling the page.
  await pause(150)
  await Promise.all([...sent, release(path.at(-1))])
  await tab.run(drawn)
}

// It starts on the Horse's saddle, and may leave the pad.
async function scribble(tab, roll) {
  const others = Array.from({ length: 8 }, () => ({ x: 660 * roll() - 330, y: 460 * roll() - 230 }))
  return [{ x: -20, y: -35 }, ...others].map(await padToWindow(tab))
}

// It goes more than halfway round the outer ring, in either direction.
async function roundTheMirror(tab, roll) {
  const way = roll() < 0.5 ? -1 : 1
  let turn = 7 * roll()
  const angles = Array.from({ length: 16 }, () => (turn += way * (0.3 + 0.1 * roll())))
  return angles.map(await ringToWindow(tab))
}

for (const [seed, pointer] of ["mouse", "finger"].entries()) {
  test(`any path of a ${pointer} makes the same change, however late the page hears of it`, (t) =>
    withBrowser(async (browser) => {
      const [tab, roll] = [await browser.start(), dice(20270108 + seed)]
      await stopSpinning(tab)
      const first = await savedDisc(tab)
      for (const tool of [...tools, "the mirror"]) {
        await t.test(tool, async () => {
          if (tools.includes(tool)) await choose(tab, tool)
          const path = await (tools.includes(tool) ? scribble : roundTheMirror)(tab, roll)
          const discs = []
          for (const isStalled of [false, true]) {
            await trace(tab, pointer, path, isStalled)
            discs.push(await savedDisc(tab))
            await tab.click("[aria-label=Undo]")
          }

          assert.notDeepEqual(discs[0], first)
          assert.deepEqual(discs[1], discs[0])
        })
      }
    }))
}

// The browser scrolls by itself then, and never tells the page that it took the finger.
test("a swipe from any slider only scrolls, even while the page is stalled", () =>
  withBrowser(async (browser) => {
    const [tab, roll] = [await browser.start(), dice(5)]
    await stopSpinning(tab)
    const phone = { width: 390, height: 700, deviceScaleFactor: 1, mobile: true }
    await tab.command("Emulation.setDeviceMetricsOverride", phone)
    const sliders = "[...document.querySelectorAll('[type=range]')]"
    const knobs = `${sliders}.map((it) => it.value)`
    const before = await tab.run(knobs)
    await tab.run(`addEventListener("pointerdown", (event) => (window.touched = event.target))`)
    for (const i of before.keys()) {
      await tab.run(`${sliders}[${i}].scrollIntoView({ block: "center" }); ${drawn}`)
      const box = await tab.run(`${sliders}[${i}].getBoundingClientRect().toJSON()`)
      const [x, y] = [box.x + roll() * box.width, box.y + box.height / 2]
      const [slant, top] = [roll() - 0.5, await tab.run("scrollY")]
      const path = [0, 20, 40, 60].map((down) => ({ x: x + slant * down, y: y + down }))
      await trace(tab, "finger", path, true)
      await tab.expect(`scrollY < ${top}`, true)
      assert.equal(await tab.run(`${sliders}.indexOf(touched)`), i)
      assert.deepEqual(await tab.run(knobs), before)
    }

    assert.ok(await tab.run("document.querySelector('[aria-label=Undo]').disabled"))
  }))
