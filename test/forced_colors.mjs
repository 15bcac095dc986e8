#!/usr/bin/env node
// With forced colors, as in a high-contrast theme, the charts still show. Page tests can't turn
// those on, so this drives Chromium itself, and looks at the pixels.
import { withPage } from "./support/chromium.mjs"

// How much the first `selector` stands out, as the greatest contrast between a pixel with it and
// the same pixel without it. It's 1 for something that can't be seen.
async function visibilityOf(page, selector) {
  const shown = await page.pixelsOf(selector)
  const rules = `${selector} { visibility: hidden !important } ${selector} > * { visibility: visible }`
  const hidden = await page.withStyle(rules, () => page.pixelsOf(selector))
  return shown.reduce((most, color, at) => Math.max(most, contrast(color, hidden[at])), 1)
}

// As WCAG has it.
function contrast(one, other) {
  const [dark, light] = [one, other].map(luminance).sort((a, b) => a - b)
  return (light + 0.05) / (dark + 0.05)
}

function luminance(color) {
  const [red, green, blue] = color.map(level =>
    level <= 10 ? level / 3294 : ((level / 255 + 0.055) / 1.055) ** 2.4
  )
  return 0.2126 * red + 0.7152 * green + 0.0722 * blue
}

function expect(isTrue, what) {
  if (isTrue) return
  console.error(`failed: ${what}`)
  process.exitCode = 1
}

await withPage(async page => {
  await page.open("busy-45", 390)
  const named = [".wait.late", ".trial.best", ".goal", ".gauge div", ".legend .hard::before"]
  for (const theme of ["light", "dark"]) {
    await page.forceColors(theme)
    for (const selector of named) {
      expect(await visibilityOf(page, selector) >= 3, `${selector} shows in a ${theme} theme`)
    }
  }
})
