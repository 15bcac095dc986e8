#!/usr/bin/env node
// With forced colors, as in a high-contrast theme, the charts still show. Page tests can't turn
// those on, so this drives Chromium itself, and looks at the pixels.
import { withPage } from "./support/chromium.mjs"

// How much the first `selector` stands out, as the greatest contrast between a pixel with it and
// the same pixel without it. It's 1 for something that can't be seen.
async function visibilityOf(page, selector) {
  const shown = await page.pixelsOf(selector)
  const rules = `${selector} { visibility: hidden !important } ${selector} > * { visibility: visible }`
  const hidden = await page.withStyle(rules, () => page.pixelsOf(selector))
  return shown.reduce((most, color, at) => Math.max(most, contrast(color, hidden[at])), 1)
}

// As WCAG has it.
function contrast(one, other) {
  const [dark, light] = [one, other].map(luminance).sort((a, b) => a - b)
  return (light + 0.05) / (dark + 0.05)
}

function luminance(color) {
  const [red, green, blue] = color.map(level =>
    level <= 10 ? level / 3294 : ((level / 255 + 0.055) / 1.055) ** 2.4
  )
  return 0.2126 * red + 0.7152 * green + 0.0722 * blue
}

function expect(isTrue, what) {
  if (isTrue) return
  console.error(`failed: ${what}`)
  process.exitCode = 1
}

// Returns a selector for one of each kind of thing that has no words of its own, and is drawn with
// a background or as a shape on the timeline. The tables are Stet's own.
function findMarks() {
  const kinds = new Map()
  for (const element of document.querySelectorAll("main :not(table *)")) {
    const hasWords = [...element.childNodes].some(node => node.nodeType === Node.TEXT_NODE && node.data)
    for (const part of hasWords ? ["::before"] : ["", "::before"]) {
      const style = getComputedStyle(element, part)
      const isDrawn = style.backgroundColor !== "rgba(0, 0, 0, 0)" || element.matches(".track svg > *")
      const exists = element.checkVisibility() && (part === "" || style.content !== "none")
      const kind = [element.parentNode.parentNode, element.parentNode, element]
        .map(it => [it.localName, ...it.classList].join("."))
        .join(" > ")
      if (!isDrawn || !exists || kinds.has(kind + part)) continue
      element.dataset.mark ??= kinds.size
      kinds.set(kind + part, `[data-mark="${element.dataset.mark}"]${part}`)
    }
  }

  return [...kinds]
}

// The color that most of a block on the timeline has, which its entry in the key should have too.
async function mainColorOf(page, selector) {
  const pixels = await page.pixelsOf(selector, 0)
  return [...Map.groupBy(pixels, String).values()].sort((a, b) => b.length - a.length)[0][0]
}

const themes = ["light", "dark"]

await withPage(async page => {
  // At 04:30, these and the key have a contrast of 3, which is what WCAG asks of a chart.
  await page.open("busy-45", 390)
  const named = [".wait", ".wait.late", ".trial", ".trial.best", ".goal", ".gauge div", ".over .gauge div"]
  const key = Array.from({ length: 13 }, (_, index) => `.legend li:nth-child(${index + 1})::before`)
  for (const theme of themes) {
    await page.forceColors(theme)
    for (const selector of [...named, ...key]) {
      expect(await visibilityOf(page, selector) >= 3, `${selector} shows in a ${theme} theme`)
    }
  }

  // Whatever shows in the page's own colors shows about as well in forced ones, or else reaches 3.
  // This night has every kind of block.
  await page.forceColors(null)
  await page.open("busy-45-0s25-60w4-400h4", 470)
  const marks = await page.run(findMarks)
  expect(marks.length >= 30, `there are marks to look at, but only ${marks.length} were found`)
  for (const [kind, selector] of marks) {
    await page.forceColors(null)
    const usual = await visibilityOf(page, selector)
    if (usual < 1.5) continue
    for (const theme of themes) {
      await page.forceColors(theme)
      const forced = await visibilityOf(page, selector)
      expect(forced >= Math.min(0.9 * usual, 3), `${kind} fades in a ${theme} theme, to ${forced.toFixed(1)}`)
    }
  }

  for (const theme of themes) {
    await page.forceColors(theme)
    for (const tone of ["gentle", "heavy", "hard", "severe", "urgent", "resting", "owed", "talk"]) {
      const color = await mainColorOf(page, `.strip .${tone}`)
      const entry = await page.pixelsOf(`.legend .${tone}`)
      expect(entry.some(it => `${it}` === `${color}`), `the key matches ${tone} in a ${theme} theme`)
    }
  }
})
