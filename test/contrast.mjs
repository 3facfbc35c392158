#!/usr/bin/env node
// Looks at the page with the browser's forced colors on, in a light scheme and in a dark one.
import assert from "node:assert/strict"
import { test } from "node:test"
import { withBrowser } from "./support/chromium.mjs"
import { readPng } from "./support/png.mjs"
import { drawn, stopSpinning } from "./support/workshop.mjs"

// The screen has this many dots across each of the page's pixels.
const sharpness = 2

function inEachScheme(name, check) {
  for (const scheme of ["light", "dark"]) {
    test(`${name}, in the ${scheme} scheme`, () =>
      withBrowser(async (browser) => {
        const tab = await browser.start()
        await stopSpinning(tab)
        await tab.mouseAt("mouseMoved", { x: 1, y: 1 })
        const features = [
          { name: "forced-colors", value: "active" },
          { name: "prefers-color-scheme", value: scheme },
          { name: "prefers-reduced-motion", value: "reduce" },
        ]

        await tab.command("Emulation.setEmulatedMedia", { features })
        const screen = { width: 1280, height: 900, deviceScaleFactor: sharpness, mobile: false }
        await tab.command("Emulation.setDeviceMetricsOverride", screen)
        await check(tab)
      }))
  }
}

// Takes a picture of the window, and gives a function for the red, green and blue at a place in it.
async function look(tab) {
  await tab.run(`${drawn}.then(() => document.getAnimations().forEach((it) => it.finish()))`)
  const { data } = await tab.command("Page.captureScreenshot")
  return readPng(Buffer.from(data, "base64"), sharpness)
}

const boxes = (tab, selector) =>
  tab.run(`[...document.querySelectorAll("${selector}")].map((it) => ({
    ...it.getBoundingClientRect().toJSON(),
    name: it.ariaLabel ?? it.textContent,
  }))`)

const middle = (box) => [box.x + box.width / 2, box.y + box.height / 2]
const steps = (from, to) =>
  Array.from({ length: Math.floor((to - from) * sharpness) }, (_, i) => from + i / sharpness)

function brightness(color) {
  const [r, g, b] = color.map((it) => ((it / 255 + 0.055) / 1.055) ** 2.4)
  return 0.2126 * r + 0.7152 * g + 0.0722 * b + 0.05
}

// Whether two colors have the contrast of 3 to 1 that WCAG asks of a control.
const standsOut = (a, b) =>
  Math.max(brightness(a), brightness(b)) >= 3 * Math.min(brightness(a), brightness(b))

const inks = "2b1d1a fffaf0 a8622f c9302c f0a196 eab238 4f8f4c 1f7391".split(" ")

inEachScheme("each ink shows its color, each nib its dot, and each lane its knob", async (tab) => {
  const at = await look(tab)
  const [page, wells] = [at(2, 2), await boxes(tab, ".ink")]
  assert.deepEqual(wells.map((box) => Buffer.from(at(...middle(box))).toString("hex")), inks)

  // The chosen ink and nib have a ring round them.
  const isRinged = (box) =>
    steps(box.y - 4, box.y - 1).some((y) => standsOut(at(middle(box)[0], y), page))

  const nibs = await boxes(tab, ".nib")
  const ringed = [...wells, ...nibs].filter(isRinged)
  assert.deepEqual(ringed.map((it) => it.name), ["Scarlet", "Medium nib"])
  for (const [i, box] of nibs.entries()) {
    const [x, y] = middle(box)
    const dot = steps(x - 10, x + 10).filter((across) => standsOut(at(across, y), at(x - 10.5, y)))
    assert.ok(Math.abs(dot.length / sharpness - [4, 8, 17][i]) <= 1, box.name)
  }

  const notches = await boxes(tab, ".notches .chosen")
  assert.deepEqual(notches.map((it) => it.name), ["13", "11", "12"])
  for (const [i, lane] of (await boxes(tab, ".track input")).entries()) {
    const shown = (y) => steps(lane.x + 1, lane.right - 1).filter((x) => standsOut(at(x, y), page))
    const [track, knob] = [0, 5].map((up) => shown(middle(lane)[1] - up))
    assert.ok(track.length / sharpness > lane.width - 4, `${lane.name} has a track`)
    assert.ok(knob.length / sharpness > 8, `${lane.name} has a knob`)
    assert.ok(knob.every((x) => Math.abs(x - middle(notches[i])[0]) < 9), lane.name)
  }
})

// Each place in a box, or in the box that's this many pixels further in.
const inside = (box, margin) =>
  steps(box.y + margin, box.bottom - margin)
    .flatMap((y) => steps(box.x + margin, box.right - margin).map((x) => [x, y]))

// An ink only has its color to show, and a switch that's off is rightly empty.
const controls = ":is(button, input, select, small):not(:disabled, .ink, [role=switch], .pad *)"

inEachScheme("every control shows, and changes when it's chosen or slid", async (tab) => {
  const [at, unseen] = [await look(tab), []]
  for (const box of await boxes(tab, `main ${controls}`)) {
    // This leaves out a button's border, even a round one's.
    const colors = inside(box, Math.min(6, box.height / 5))
      .map((place) => at(...place))
      .sort((a, b) => brightness(a) - brightness(b))

    if (!standsOut(colors[0], colors.at(-1))) unseen.push(box.name)
  }

  // Every other one is changed at a time, so that a neighbor's ring isn't taken for its own.
  const choices = "main :is([aria-pressed], [type=range], [role=switch]):not(.pad *)"
  const all = await boxes(tab, choices)
  for (const parity of [0, 1]) {
    const pictures = []
    for (const isOn of [true, false]) {
      await tab.run(`document.querySelectorAll("${choices}").forEach((it, i) => {
        const isOn = ${isOn} && i % 2 === ${parity}
        if (it.type === "range") it.value = isOn ? it.max : it.min
        else if (it.type === "checkbox") it.checked = isOn
        else it.ariaPressed = isOn
      })`)

      pictures.push(await look(tab))
    }

    for (const box of all.filter((_, i) => i % 2 === parity)) {
      const changed = inside(box, -4)
        .filter((place) => standsOut(pictures[0](...place), pictures[1](...place)))

      if (changed.length < 80 * sharpness ** 2) unseen.push(`a change of ${box.name}`)
    }
  }

  assert.deepEqual(unseen, [])
})
