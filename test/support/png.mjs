// Reads one of Chromium's screenshots.
import assert from "node:assert/strict"
import { inflateSync } from "node:zlib"

// Gives a function for the red, green and blue at a place, in units of `scale` dots.
export function readPng(file, scale) {
  const [width, height, size] = [file.readUInt32BE(16), file.readUInt32BE(20), 3]
  assert.deepEqual([...file.subarray(24, 29)], [8, 2, 0, 0, 0], "it's plain RGB")
  const packed = []
  for (let at = 8; at < file.length; at += 12 + file.readUInt32BE(at)) {
    if (file.toString("latin1", at + 4, at + 8) !== "IDAT") continue
    packed.push(file.subarray(at + 8, at + 8 + file.readUInt32BE(at)))
  }

  // Each row begins with the way in which its bytes were guessed from their neighbors.
  const [bytes, stride] = [inflateSync(Buffer.concat(packed)), 1 + width * size]
  for (let row = 0; row < height; row++) {
    for (let i = 1, at = row * stride + 1; i < stride; i++, at++) {
      const left = i > size ? bytes[at - size] : 0
      const up = row > 0 ? bytes[at - stride] : 0
      const corner = i > size && row > 0 ? bytes[at - stride - size] : 0
      bytes[at] += guess(bytes[row * stride], left, up, corner)
    }
  }

  return (x, y) => {
    const at = Math.floor(y * scale) * stride + 1 + Math.floor(x * scale) * size
    return [...bytes.subarray(at, at + size)]
  }
}

function guess(way, left, up, corner) {
  if (way < 3) return way === 0 ? 0 : way === 1 ? left : up
  if (way === 3) return (left + up) >> 1
  const miss = (it) => Math.abs(left + up - corner - it)
  if (miss(left) <= Math.min(miss(up), miss(corner))) return left
  return miss(up) <= miss(corner) ? up : corner
}
