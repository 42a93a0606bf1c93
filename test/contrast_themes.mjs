#!/usr/bin/env node
// Plays betrothal 7 in a dark and a light contrast theme, and reads the screens back from their pixels.
// To run it alone: stet build --dev && SITE=site/tmp/site test/contrast_themes.mjs
import { deepEqual, ok } from "node:assert/strict"
import { test } from "node:test"
import { withTab } from "./chromium.mjs"
import { lookAlike } from "./picture.mjs"

const themes = ["dark", "light"]
const topics = ["altitude", "rain", "inheritance", "shadow", "moorings", "helm"]
const terms = ["larkmoor", "even", "brume", "vague", "missing"]
const bargain = ["larkmoor", "brume", "brume", "larkmoor", "larkmoor", "brume"]

const choose = draft => draft.map((term, i) => `.topic-${topics[i]} .term-${term} input`)
const propose = draft => [...choose(draft), "Propose these terms"]

async function play(tab, presses) {
  for (const target of presses) await tab.press(target)
}

async function typeNumber(tab) {
  await tab.run(() => document.querySelector("input").select())
  await tab.send("Input.insertText", { text: "7" })
}

// How many diamonds are filled in each row.
async function diamonds(tab, picture) {
  const filled = (await tab.boxes(".pips i")).map(box => picture.isInked(box.x + box.width / 2, box.y + box.height / 2))
  return Array.from({ length: filled.length / 6 }, (_, row) => filled.slice(row * 6, row * 6 + 6).filter(Boolean).length)
}

for (const theme of themes) {
  test(`the bargain can be played in a ${theme} contrast theme`, t => withTab(async tab => {
    await tab.setTheme(theme)
    await typeNumber(tab)
    await play(tab, ["Receive the envoy", "Propose these terms", ...propose(bargain)])
    await tab.showAll()
    let picture = await tab.picture()

    await t.test("the parchment shows the Queen's priorities", async () => {
      deepEqual(await diamonds(tab, picture), [4, 5, 2, 6, 3, 1])
    })

    await t.test("just the bargain's terms look chosen", async () => {
      const filled = (await tab.boxes(".choice")).map(box => picture.isInked(box.x + 5, box.y + box.height / 2))
      deepEqual(filled, bargain.flatMap(chosen => terms.map(term => term === chosen)))
    })

    // Favor 52 is 61% of the most that she could have, and she is content at 44, which is 52%.
    await t.test("the favor bar is filled to 52, and has its two thresholds", async () => {
      const [bar] = await tab.boxes(".track")
      const inkedAt = y => Array.from({ length: 98 }, (_, i) => i + 1).filter(percent =>
        [0, 1].some(right => picture.isInked(bar.x + bar.width * percent / 100 + right, y)))
      deepEqual(inkedAt(bar.y + bar.height / 2), Array.from({ length: 61 }, (_, i) => i + 1))
      deepEqual(inkedAt(bar.y - 2), [52, 61])
    })

    await t.test("the three packages in the minutes look different", async () => {
      const icons = (await tab.boxes(".package > span")).map(box => picture.glance(box))
      const [a, b, c] = [0, 6, 12].map(first => icons.slice(first, first + 6).flat())
      deepEqual([icons.length, lookAlike(a, b), lookAlike(a, c), lookAlike(b, c)], [18, false, false, false])
    })

    await play(tab, ["Sign her offer", "Sign and seal", "Skip to the album", "Let them stand", "Her secrets"])
    await tab.showAll()
    picture = await tab.picture()

    await t.test("the chart's labels can be read", async () => {
      const labels = await tab.boxes(".chart text")
      ok(labels.length === 9 && labels.every(box => picture.contrastIn(box) >= 4.5))
    })

    await t.test("her secrets show what each realm cared about", async () => {
      const rows = await diamonds(tab, picture)
      deepEqual([0, 1].map(realm => rows.filter((_, i) => i % 2 === realm)), [[4, 5, 2, 6, 3, 1], [1, 6, 3, 4, 2, 5]])
    })
  }))
}
