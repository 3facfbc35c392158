#!/usr/bin/env node
// Times the moves that change no count of copies, on a plain disc and on detailed ones, and
// counts the work of a flash.
import assert from "node:assert/strict"
import { test } from "node:test"
import { withBrowser } from "./support/chromium.mjs"
import { drawn, open, stopSpinning } from "./support/workshop.mjs"

const lane = "document.querySelector('.track input')"
const count = "document.querySelector('.notches .chosen').textContent"

// Each ring has 13 copies of this many points, in lines of 50.
function shadedDisc(sizes) {
  const line = (_, row) => ({
    ink: "soot",
    width: 6,
    is_filled: false,
    points: Array.from({ length: 50 }, (_, i) => ({ x: 8 * i - 200, y: 3 * row - 150 + (i % 2) })),
  })

  const rings = sizes.map((points, index) => ({
    tint: ["sky", "cream", "rose", "mint"][index],
    drift: 28,
    animal: {
      name: "Shaded",
      drawing: Array.from({ length: points / 50 }, line),
      motion: { bob: 30, lean: 30, stretch: 20, stride: 80 },
    },
  }))

  return { slots: 12, rings }
}

const slide = (tab, drift) =>
  tab.run(`${lane}.value = ${drift}; ${lane}.dispatchEvent(new Event("input", { bubbles: true }))`)

// Points at the outer ring, this many degrees from the top.
function pointInMirror(tab, type, degrees) {
  const angle = (degrees * Math.PI) / 180
  return tab.mouse(type, ".glass", 0.5 + 0.37 * Math.sin(angle), 0.5 - 0.37 * Math.cos(angle))
}

// Moves the outer ring a degree at a time from 28 to 39, and gives the median time of a move.
async function timeMoves(tab, moveTo) {
  await tab.run(drawn)
  await tab.run("paintings = 0")
  const times = []
  for (let drift = 29; drift <= 39; drift++) {
    const start = await tab.workTime()
    await moveTo(drift)
    await tab.run(drawn)
    times.push((await tab.workTime()) - start)
    assert.equal(await tab.run(count), "13")
  }

  assert.equal(await tab.run(`${lane}.value`), "39")
  assert.equal(await tab.run("paintings"), 0)

  // The next degree does change the count, and has to be painted.
  await moveTo(40)
  await tab.expect(`${count} === "14" && paintings > 0`, true)
  return times.sort((a, b) => a - b)[5]
}

async function measure(sizes, isBlurred) {
  const times = {}
  await withBrowser(async (browser) => {
    const tab = await browser.start()
    await stopSpinning(tab)
    if (isBlurred) await tab.click(".controls [role=switch]")
    await open(tab, shadedDisc(sizes))

    // Every painting of a canvas begins by wiping it.
    await tab.run(`{
      const pens = CanvasRenderingContext2D.prototype, wipe = pens.clearRect
      window.paintings = 0
      pens.clearRect = function (...box) { paintings++; wipe.apply(this, box) }
    }`)

    times.lane = await timeMoves(tab, (drift) => slide(tab, drift))
    await slide(tab, 28)
    await pointInMirror(tab, "mousePressed", 0)
    times.mirror = await timeMoves(tab, (drift) => pointInMirror(tab, "mouseMoved", drift - 28))
  })

  return times
}

test("a move that changes no count is about as quick on a detailed disc", async (t) => {
  const plain = await measure([150, 150, 150, 150])
  const [spread, lumped] = [[1250, 1250, 1250, 1250], [5000, 150, 150, 150]]
  for (const [sizes, isBlurred] of [[spread, false], [lumped, false], [spread, true]]) {
    const detailed = await measure(sizes, isBlurred)
    const name = isBlurred ? `${sizes} with blur` : sizes
    for (const place of ["lane", "mirror"]) {
      const [took, usual] = [detailed[place], plain[place]]
      const report = `${name} in the ${place}: ${took.toFixed(1)} ms against ${usual.toFixed(1)}`
      t.diagnostic(report)
      assert.ok(took < 2 * usual, report)
    }
  }
})

test("a flash is one copy of a finished picture, with Real blur or without", () =>
  withBrowser(async (browser) => {
    const tab = await browser.start()
    await tab.run(`{
      const pens = CanvasRenderingContext2D.prototype
      for (const name of ["clearRect", "drawImage", "fill", "fillRect", "stroke"]) {
        const real = pens[name]
        pens[name] = function (...given) { window.calls?.push(name); real.apply(this, given) }
      }
    }`)

    for (const isBlurred of [true, false]) {
      await tab.click(".controls [role=switch]")
      await tab.expect("document.querySelector('.controls [role=switch]').checked", isBlurred)
      await tab.run(drawn)
      await tab.run("calls = []")
      await tab.expect("calls.length >= 24", true)
      assert.match(await tab.run("calls.join(' ') + ' '"), /^(clearRect drawImage )+$/)
    }
  }))
