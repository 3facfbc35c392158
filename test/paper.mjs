#!/usr/bin/env node
// Prints the page to PDF on A4 and on Letter, and measures the sheets.
import assert from "node:assert/strict"
import { test } from "node:test"
import { withBrowser } from "./support/chromium.mjs"
import { readPages } from "./support/pdf.mjs"
import { stopSpinning } from "./support/workshop.mjs"

const papers = { A4: [210, 297], Letter: [215.9, 279.4] }

// Each has a size, the number of pieces and of sheets, and a piece's width and height.
const cases = [
  [120, 1, 1, 120, 120],
  [180, 1, 1, 180, 180],
  [190, 2, 3, 100, 190],
  [240, 2, 3, 125, 240],
  [250, 4, 5, 130, 130],
  [350, 4, 5, 180, 180],
]

function checkSheets(pages, [paperWidth, paperHeight], [, pieces, sheets, width, height]) {
  assert.equal(pages.length, sheets)
  assert.ok(pages.every((page) => page.hasWords))
  if (sheets > pieces) assert.deepEqual(pages.at(-1).pictures, [])

  // A piece has 4 mm all round it for its crosses.
  const wanted = [width, height].map((length) => length + (pieces > 1 ? 8 : 0))
  for (const { pictures, bars } of pages.slice(0, pieces)) {
    assert.equal(pictures.length, 1)
    const [picture] = pictures
    for (const [i, length] of [picture.width, picture.height].entries()) {
      assert.ok(Math.abs(length - wanted[i]) < 0.01, `${length} mm should be ${wanted[i]}`)
      assert.equal(picture.dots[i], Math.ceil((wanted[i] * 300) / 25.4))
    }

    assert.deepEqual(bars.map((bar) => bar.width.toFixed(1)), ["50.0"])
    assert.ok(bars[0].y > picture.y + picture.height, "the bar is on the picture")
    for (const box of [picture, bars[0]]) {
      assert.ok(box.x >= 10 && box.x + box.width <= paperWidth - 10, "it's in a side margin")
      assert.ok(box.y >= 10 && box.y + box.height <= paperHeight - 10, "it's in an end margin")
    }
  }
}

async function choose(tab, size) {
  await tab.run(`{
    const field = document.querySelector(".choices select")
    field.value = ${size}
    field.dispatchEvent(new Event("change", { bubbles: true }))
  }`)

  await tab.expect(`document.querySelector(".measures").textContent.includes("${size} mm")`, true)
}

for (const hasDialog of [false, true]) {
  test(`every size is true on paper, ${hasDialog ? "with" : "without"} the dialog`, (t) =>
    withBrowser(async (browser) => {
      const tab = await browser.start()
      await stopSpinning(tab)
      if (hasDialog) await tab.click(".toolbar .primary")
      await tab.expect("document.querySelector('.print-dialog') !== null", hasDialog)
      for (const expected of cases) {
        await choose(tab, expected[0])
        for (const [name, paper] of Object.entries(papers)) {
          await t.test(`${expected[0]} mm on ${name}`, async () =>
            checkSheets(readPages(await tab.print(...paper)), paper, expected))
        }
      }
    }))
}
