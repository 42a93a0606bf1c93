// A screenshot, as the luminance of each pixel, from 0 for black to 1 for white.
import { inflateSync } from "node:zlib"

const linear = Array.from({ length: 256 }, (_, i) => i <= 10 ? i / 255 / 12.92 : ((i / 255 + 0.055) / 1.055) ** 2.4)

// WCAG's ratio, which should be 4.5 for words and 3 for anything else that has to be seen.
export function contrast(one, other) {
  return (Math.max(one, other) + 0.05) / (Math.min(one, other) + 0.05)
}

export class Picture {
  // This reads just the PNGs that Chromium writes in a hurry, whose every row is relative to the one above.
  constructor(png) {
    const chunks = []
    for (let at = 8; at < png.length; at += png.readUInt32BE(at) + 12) {
      if (png.toString("latin1", at + 4, at + 8) === "IDAT") chunks.push(png.subarray(at + 8, at + 8 + png.readUInt32BE(at)))
    }

    this.bytes = inflateSync(Buffer.concat(chunks))
    this.channels = png[25] === 6 ? 4 : 3
    this.stride = 1 + png.readUInt32BE(16) * this.channels
    for (let row = this.stride; row < this.bytes.length; row += this.stride) {
      if (this.bytes[row] !== 2) throw Error(`can't read PNG filter ${this.bytes[row]}`)
      for (let at = row + 1; at < row + this.stride; at++) this.bytes[at] += this.bytes[at - this.stride]
    }
  }

  at(x, y) {
    const at = Math.floor(y) * this.stride + 1 + Math.floor(x) * this.channels
    return 0.2126 * linear[this.bytes[at]] + 0.7152 * linear[this.bytes[at + 1]] + 0.0722 * linear[this.bytes[at + 2]]
  }

  within({ x, y, width, height }) {
    const pixels = []
    for (let down = 0.5; down < height; down++) {
      for (let across = 0.5; across < width; across++) pixels.push(this.at(x + across, y + down))
    }
    return pixels
  }

  // How far the darkest and the lightest pixels in a box stand apart.
  contrastIn(box) {
    const pixels = this.within(box)
    return contrast(pixels.reduce((a, b) => Math.min(a, b)), pixels.reduce((a, b) => Math.max(a, b)))
  }

  // Whether a pixel stands out from the page's margin.
  isInked(x, y) { return contrast(this.at(x, y), this.at(0, 0)) >= 3 }

  // A box as it's seen at a glance: how much of each of nine cells is inked.
  glance({ x, y, width, height }) {
    return Array.from({ length: 9 }, (_, i) => {
      const cell = { x: x + i % 3 * width / 3, y: y + Math.floor(i / 3) * height / 3, width: width / 3, height: height / 3 }
      const pixels = this.within(cell)
      return pixels.filter(pixel => contrast(pixel, this.at(0, 0)) >= 3).length / pixels.length
    })
  }
}

export function lookAlike(glance, other) { return glance.every((ink, i) => Math.abs(ink - other[i]) < 0.3) }
