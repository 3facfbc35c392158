// Measures what's on each page of a PDF from Chromium. It only knows what such a file uses.
import { inflateSync } from "node:zlib"

// Gives each page's pictures, its black bars and whether it has any words. Lengths are in
// millimeters, from the bottom left corner of the paper.
export function readPages(bytes) {
  const objects = readObjects(bytes)
  return [...objects.values()]
    .filter(({ head }) => /\/Type \/Page\b/.test(head))
    .map(({ head }) => readPage(objects, head))
}

function readObjects(bytes) {
  const text = bytes.toString("latin1")
  const start = /(\d+) 0 obj\n(.*?)( stream\n|\nendobj)/gs
  const objects = new Map()
  for (let found; (found = start.exec(text)); ) {
    const [, id, head, ending] = found
    const length = ending === "\nendobj" ? 0 : Number(head.match(/\/Length (\d+)/)[1])
    objects.set(id, { head, stream: bytes.subarray(start.lastIndex, start.lastIndex + length) })
    start.lastIndex += length
  }

  return objects
}

function readPage(objects, head) {
  const { stream } = objects.get(head.match(/\/Contents (\d+)/)[1])
  const page = { pictures: [], bars: [], hasWords: false }

  // Nothing here is turned, so a scale and a shift will do for each axis.
  let state = { x: 0, y: 0, across: 25.4 / 72, up: 25.4 / 72, isBlack: true }
  const saved = []
  const box = (x, y, width, height) => ({
    x: state.x + Math.min(x * state.across, (x + width) * state.across),
    y: state.y + Math.min(y * state.up, (y + height) * state.up),
    width: Math.abs(width * state.across),
    height: Math.abs(height * state.up),
  })

  const lines = inflateSync(stream).toString("latin1").split("\n")
  for (const [i, line] of lines.entries()) {
    const words = line.split(" ")
    const [a, b, c, d, e, f] = words.map(Number)
    const command = words.at(-1)
    if (command === "q") saved.push({ ...state })
    if (command === "Q") state = saved.pop()
    if (command === "BT") page.hasWords = true
    if (command === "rg") state.isBlack = line.endsWith("0 0 0 rg")
    if (command === "re" && lines[i + 1] === "f" && state.isBlack) page.bars.push(box(a, b, c, d))
    if (command === "cm") {
      const { x, y, across, up } = state
      state = { ...state, x: x + e * across, y: y + f * up, across: a * across, up: d * up }
    }

    if (command === "Do") {
      const drawn = objects.get(words[0].slice(2)).head
      const dots = ["Width", "Height"].map((side) => Number(drawn.match(`/${side} (\\d+)`)?.[1]))
      page.pictures.push({ ...box(0, 0, 1, 1), dots })
    }
  }

  return page
}
