#!/usr/bin/env node
// Plays betrothal 7 in a dark and a light contrast theme, and reads the screens back from their pixels.
// To run it alone: stet build --dev && SITE=site/tmp/site test/contrast_themes.mjs
import { deepEqual, ok } from "node:assert/strict"
import { test } from "node:test"
import { withTab } from "./chromium.mjs"
import { contrast, lookAlike } from "./picture.mjs"

const themes = ["dark", "light"]
const topics = ["altitude", "rain", "inheritance", "shadow", "moorings", "helm"]
const terms = ["larkmoor", "even", "brume", "vague", "missing"]
const bargain = ["larkmoor", "brume", "brume", "larkmoor", "larkmoor", "brume"]

const choose = draft => draft.map((term, i) => `.topic-${topics[i]} .term-${term} input`)
const propose = draft => [...choose(draft), "Propose these terms"]

async function play(tab, presses) {
  for (const target of presses) await tab.press(target)
}

async function typeNumber(tab) {
  await tab.run(() => document.querySelector("input").select())
  await tab.send("Input.insertText", { text: "7" })
}

// How many diamonds are filled in each row.
async function diamonds(tab, picture) {
  const filled = (await tab.boxes(".pips i")).map(box => picture.isInked(box.x + box.width / 2, box.y + box.height / 2))
  return Array.from({ length: filled.length / 6 }, (_, row) => filled.slice(row * 6, row * 6 + 6).filter(Boolean).length)
}

for (const theme of themes) {
  test(`the bargain can be played in a ${theme} contrast theme`, t => withTab(async tab => {
    await tab.setTheme(theme)
    await typeNumber(tab)
    await play(tab, ["Receive the envoy", "Propose these terms", ...propose(bargain)])
    await tab.showAll()
    let picture = await tab.picture()

    await t.test("the parchment shows the Queen's priorities", async () => {
      deepEqual(await diamonds(tab, picture), [4, 5, 2, 6, 3, 1])
    })

    await t.test("just the bargain's terms look chosen", async () => {
      const filled = (await tab.boxes(".choice")).map(box => picture.isInked(box.x + 5, box.y + box.height / 2))
      deepEqual(filled, bargain.flatMap(chosen => terms.map(term => term === chosen)))
    })

    // Favor 52 is 61% of the most that she could have, and she is content at 44, which is 52%.
    await t.test("the favor bar is filled to 52, and has its two thresholds", async () => {
      const [bar] = await tab.boxes(".track")
      const inkedAt = y => Array.from({ length: 98 }, (_, i) => i + 1).filter(percent =>
        [0, 1].some(right => picture.isInked(bar.x + bar.width * percent / 100 + right, y)))
      deepEqual(inkedAt(bar.y + bar.height / 2), Array.from({ length: 61 }, (_, i) => i + 1))
      deepEqual(inkedAt(bar.y - 2), [52, 61])
    })

    await t.test("the three packages in the minutes look different", async () => {
      const icons = (await tab.boxes(".package > span")).map(box => picture.glance(box))
      const [a, b, c] = [0, 6, 12].map(first => icons.slice(first, first + 6).flat())
      deepEqual([icons.length, lookAlike(a, b), lookAlike(a, c), lookAlike(b, c)], [18, false, false, false])
    })

    await play(tab, ["Sign her offer", "Sign and seal", "Skip to the album", "Let them stand", "Her secrets"])
    await tab.showAll()
    picture = await tab.picture()

    await t.test("the chart's labels can be read", async () => {
      const labels = await tab.boxes(".chart text")
      ok(labels.length === 9 && labels.every(box => picture.contrastIn(box) >= 4.5))
    })

    await t.test("her secrets show what each realm cared about", async () => {
      const rows = await diamonds(tab, picture)
      deepEqual([0, 1].map(realm => rows.filter((_, i) => i % 2 === realm)), [[4, 5, 2, 6, 3, 1], [1, 6, 3, 4, 2, 5]])
    })
  }))
}

// These visit every screen, and put each of the five terms in the minutes under one article.
const tour = {
  title: [],
  talks: ["Receive the envoy", ".topic-rain .mark input", ".topic-shadow .mark input"],
  minutes: terms.flatMap(term => propose([term, "larkmoor", "even", "even", "even", "even"])),
  agreed: propose(["vague", "vague", "even", "vague", "missing", "vague"]),
  reading: ["Read: Your proposal 6"],
  signing: ["Close", "Sign her offer"],
  wedding: ["Sign and seal"],
  playing: ["Turn the page", "Play"],
  anniversary: Array(6).fill("Turn the page"),
  resumed: ["Send for the envoy", ...propose(bargain)],
  question: ["Sign her offer", "Sign and seal", "Skip to the album"],
  album: ["Let them stand"],
  contract: ["The contract"],
  secrets: ["Her secrets", "Exchange"],
  // This changes the draft behind the dialog, as another tab would.
  notice: ["Negotiate again", "Turn back", "Sign her offer", ...choose(["vague"]), "Sign and seal"],
}

// Lists what's on the screen, but for the pictures, which keep their own colors. It runs in the page.
function survey() {
  const root = document.querySelector("dialog[open], .toasts:has(.toast)") ?? document.body
  window.shown = [...root.querySelectorAll(":not(.sky, .sky *, .portrait, .portrait *, svg:not(.chart) *)")]
    .filter(element => element.checkVisibility({ opacityProperty: true }) && element.getBoundingClientRect().width > 1)

  return shown.map(element => {
    const style = getComputedStyle(element), words = element.textContent.trim()
    const box = element.getBoundingClientRect().toJSON()
    const isIcon = element.matches("svg:not(.chart)")
    const isDimmed = element.closest(":disabled, label:has(:disabled)")
    const lines = [...element.childNodes].filter(node => node instanceof Text && node.data.trim()).flatMap(node => {
      const range = new Range()
      range.selectNode(node)
      return [...range.getClientRects()].filter(line => line.width > 8).map(line => line.toJSON())
    })

    return {
      name: `${element.parentElement.classList[0] ?? ""} > ${element.localName}.${[...element.classList].join(".")}`,
      words,
      box,
      legible: isDimmed ? [] : isIcon ? [box] : lines,
      isShape: !words && !isIcon && !isDimmed,
      isControl: element.matches("button, label") && !isDimmed,
      // What it is and says. Two things that share this can differ only in how they're painted.
      sense: [element.localName, words, element.ariaLabel, element.querySelector("svg")?.innerHTML,
        element.matches(".pips i") ? element.parentElement.ariaLabel.split(" ")[0] : element.parentElement.classList[0]].join(),
      paint: element.matches(".fill") ? "" // The words above the favor bar give the mood that its color does.
        : [style.backgroundColor, style.borderWidth !== "0px" && style.borderColor, style.fill, style.stroke].join(),
    }
  })
}

// The most that any pixel changes when the survey's element at `index` is hidden.
async function standsOutBy(tab, picture, index, { x, y, width, height }) {
  const setHidden = is => tab.run((index, is) => {
    shown[index].style.visibility = is ? "hidden" : ""
    for (const child of shown[index].children) child.style.visibility = is ? "visible" : ""
  }, index, is)

  const around = { x, y: y - 1, width, height: height + 2 }
  await setHidden(true)
  const without = (await tab.picture()).within(around)
  await setHidden(false)
  return picture.within(around).reduce((most, pixel, i) => Math.max(most, contrast(pixel, without[i])), 1)
}

// It knows nothing of what any screen should show, so it also covers whatever is added to them.
test("every screen tells as much in a contrast theme as in the usual colors", () => withTab(async tab => {
  const faults = new Set(), shapesTried = new Set(), looks = new Map()
  await typeNumber(tab)
  for (const [screen, presses] of Object.entries(tour)) {
    await tab.setTheme("usual")
    await play(tab, presses)
    await tab.showAll()
    const usual = await tab.run(survey), usualPicture = await tab.picture()
    for (const { name, words, legible } of usual) {
      if (words && legible.some(box => usualPicture.contrastIn(box) < 3)) faults.add(`usual: can't read ${name}`)
    }

    const shapes = []
    for (const [i, { isShape, name, box }] of usual.entries()) {
      if (!isShape || shapesTried.has(name)) continue
      shapesTried.add(name)
      if (await standsOutBy(tab, usualPicture, i, box) > 1.1) shapes.push(i)
    }

    for (const theme of themes) {
      await tab.setTheme(theme)
      await tab.showAll()
      const forced = await tab.run(survey), picture = await tab.picture(`${screen}-${theme}`)
      deepEqual(forced.map(it => it.name), usual.map(it => it.name))

      // All words and icons can be read.
      for (const { name, legible } of forced) {
        if (legible.some(box => picture.contrastIn(box) < 4.5)) faults.add(`${theme}: can't read ${name}`)
      }

      // Each kind of shape that shows in the usual colors still shows.
      for (const i of shapes) {
        if (await standsOutBy(tab, picture, i, forced[i].box) < 3) faults.add(`${theme}: can't see ${forced[i].name}`)
      }

      // Shapes and controls that differ only by color are told apart by more than hue.
      for (const [i, { isShape, isControl, sense, paint, name }] of usual.entries()) {
        if (!isShape && !isControl) continue
        const paints = looks.get(theme + sense) ?? new Map()
        if (paints.has(paint)) continue
        const glance = picture.glance(forced[i].box)
        for (const other of paints.values()) {
          if (lookAlike(glance, other.glance)) faults.add(`${theme}: can't tell ${name} from ${other.name} ${forced[i].words}`)
        }
        looks.set(theme + sense, paints.set(paint, { name, glance }))
      }
    }
  }

  deepEqual([...faults], [])
}))
