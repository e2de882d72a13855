#!/usr/bin/env node
// Looks at the page in high contrast, which a page test can't turn on.
import assert from "node:assert/strict"
import { withTab } from "./support/chromium.mjs"

// Runs in the page, on a picture of it. An option stands out if a good part of it has the color of
// the chosen pose.
async function readOptions(png) {
  const bytes = Uint8Array.from(atob(png), (char) => char.charCodeAt(0))
  const picture = await createImageBitmap(new Blob([bytes]))
  const pen = new OffscreenCanvas(picture.width, picture.height).getContext("2d")
  pen.drawImage(picture, 0, 0)

  const colorIn = (element, across) => {
    const { x, y, width, height } = element.getBoundingClientRect()
    return [...pen.getImageData(x + across * width, y + height / 2, 1, 1).data.slice(0, 3)]
  }

  const highlight = colorIn(document.querySelector("[aria-label=Pose] [aria-pressed=true]"), 0.07)
  return [...document.querySelectorAll("label:has([type=radio])")].map((label) => {
    const { x, y, width, height } = label.getBoundingClientRect()
    const { data } = pen.getImageData(x, y, width, height)
    let lit = 0
    for (let i = 0; i < data.length; i += 4) {
      if (highlight.every((level, channel) => Math.abs(data[i + channel] - level) < 16)) lit++
    }

    const swatch = label.querySelector(".swatch")
    return {
      name: label.textContent,
      isChosen: label.control.checked,
      standsOut: lit > 0.05 * width * height,
      swatch: swatch && [colorIn(swatch, 0.3), colorIn(swatch, 0.7)],
    }
  })
}

async function optionsSeen(tab, scheme, forcedColors) {
  await tab.send("Emulation.setEmulatedMedia", {
    features: [
      { name: "prefers-color-scheme", value: scheme },
      { name: "forced-colors", value: forcedColors },
    ],
  })

  await tab.run(async () => {
    document.activeElement.blur()
    await new Promise(requestAnimationFrame)
    await Promise.allSettled(document.getAnimations().map((animation) => animation.finished))
  })

  return tab.run(readOptions, (await tab.send("Page.captureScreenshot")).data)
}

async function pressEach(tab, names) {
  for (const name of names) await tab.run((control) => press(control), name)
}

// Every option has to be in the picture.
async function enlarge(tab) {
  const size = { width: 1280, height: 1000, deviceScaleFactor: 1, mobile: false }
  await tab.send("Emulation.setDeviceMetricsOverride", size)
}

await withTab(async (tab) => {
  await enlarge(tab)
  await tab.visit("/")

  const unsure = "Not sure"
  for (const scheme of ["light", "dark"]) {
    for (const [presses, expected] of [
      [["Describe a cat", "Cream", "Long"], ["Cream", unsure, unsure, unsure, "Long", unsure]],
      [["Markings"], ["White", "Large"]],
      [["Frame it"], ["Green", "Teal", "Gilt"]],
    ]) {
      await pressEach(tab, presses)
      const options = await optionsSeen(tab, scheme, "active")
      assert.deepEqual(options.filter((it) => it.standsOut).map((it) => it.name), expected)
      const cream = options.find((option) => option.name === "Cream")
      if (cream) assert.deepEqual(cream.swatch[0], [0xed, 0xc6, 0x98])
    }
  }
})

// On every tab, an option stands out just when it's chosen, and a swatch has its usual colors.
await withTab(async (tab) => {
  await enlarge(tab)
  await tab.visit("/?genes=oo-dd-Ss-Aa")
  const tools = await tab.run(() => {
    return [...document.querySelectorAll("[role=tab]")].map((tool) => tool.textContent)
  })

  for (const tool of tools) {
    await pressEach(tab, [tool])
    for (const scheme of ["light", "dark"]) {
      const usual = await optionsSeen(tab, scheme, "none")
      for (const [i, option] of (await optionsSeen(tab, scheme, "active")).entries()) {
        const where = `${option.name} in ${tool}, ${scheme}`
        assert.equal(option.standsOut, option.isChosen, `${where}: whether it stands out`)
        assert.deepEqual(option.swatch, usual[i].swatch, `${where}: its swatch`)
      }
    }
  }
})
