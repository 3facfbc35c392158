#!/usr/bin/env node
// Does to the built page what a page test can't, in a Chromium of its own.
import { test } from "node:test"
import { withBrowser } from "./support/chromium.mjs"

test("strokes outlast a browser that's killed", () =>
  withBrowser(async (browser) => {
    let tab = await browser.start()
    const pieces = "document.querySelectorAll('.lane.selected .portrait path').length"
    const before = await tab.run(pieces)
    for (let dot = 1; dot <= 3; dot++) {
      await tab.click(".pad canvas", dot / 10, 0.1)
      await tab.expect(pieces, before + dot)
    }

    await browser.pause(2000)
    await browser.kill()
    tab = await browser.start()
    await tab.expect(pieces, before + 3)
  }))
