#!/usr/bin/env node
// Does to the built page what a page test can't, in a Chromium of its own.
import { test } from "node:test"
import { withBrowser } from "./support/chromium.mjs"
import { stopSpinning } from "./support/workshop.mjs"

test("strokes outlast a browser that's killed", () =>
  withBrowser(async (browser) => {
    let tab = await browser.start()
    const strokes = "document.querySelectorAll('.lane.selected .portrait path').length"
    const before = await tab.run(strokes)
    for (let dot = 1; dot <= 3; dot++) {
      await tab.click(".pad canvas", dot / 10, 0.1)
      await tab.expect(strokes, before + dot)
    }

    await browser.pause(2000)
    await browser.kill()
    tab = await browser.start()
    await tab.expect(strokes, before + 3)
  }))

// A browser whose graphics are reset gives each canvas back blank, with this event.
const wipe = (canvas) =>
  `${canvas}.getContext("2d").reset(); ${canvas}.dispatchEvent(new Event("contextrestored"))`

test("the drawing is still on the pad after the graphics are reset", () =>
  withBrowser(async (browser) => {
    const tab = await browser.start()
    const pad = "document.querySelector('.pad canvas')"
    const opacity = `${pad}.getContext("2d").getImageData(50, 50, 1, 1).data[3]`
    await tab.expect(opacity, 255)
    await tab.run(wipe(pad))
    await tab.expect(opacity, 255)
  }))

test("every canvas gets its picture back, whichever one is wiped", () =>
  withBrowser(async (browser) => {
    const tab = await browser.start()
    const canvases = "[...document.querySelectorAll('canvas')]"

    // Each has ink in its middle.
    const inked = `${canvases}.filter((it) =>
      it.getContext("2d").getImageData(it.width / 2, it.height / 2, 1, 1).data[3] === 255).length`

    await stopSpinning(tab)
    await tab.click(".toolbar .primary")
    await tab.expect("document.querySelector('dialog canvas') !== null", true)
    const count = await tab.run(`${canvases}.length`)
    for (let i = 0; i < count; i++) {
      await tab.expect(inked, count)
      await tab.run(wipe(`${canvases}[${i}]`))
    }

    await tab.expect(inked, count)
  }))
