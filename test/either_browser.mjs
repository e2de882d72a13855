#!/usr/bin/env node
// Works every tab at random, in a recent browser and an older one at once. They have to show the
// same, and to open the same cat from a link, whole or cut short.
import assert from "node:assert/strict"
import { withTab } from "./support/chromium.mjs"
import { arrive, pressEach, seeded, shows } from "./support/studio.mjs"

const below = seeded(1)

// Presses the control that `draw` picks, of those in a part of the page. Shuffle is left out, since
// each browser would pick its own seed.
async function pressDrawn(part, draw) {
  const controls = [...document.querySelectorAll(`${part} :is(button, [type=radio]):enabled`)]
    .filter((control) => control.textContent !== "Shuffle")
  controls[draw % controls.length].click()
  await pause(0)
}

async function paintSpot(tab) {
  await tab.run(() => document.querySelector("#portrait").focus())
  for (const key of ["ArrowDown", "Enter"]) {
    await tab.send("Input.dispatchKeyEvent", { type: "keyDown", key })
  }
}

function readPage() {
  return {
    address: location.search,
    words: document.querySelector("main").innerText,
    states: [...document.querySelectorAll("button, input")].map((control) => {
      return [control.disabled, control.checked, control.ariaPressed, control.value].join()
    }),
  }
}

// A page that has just opened paints its portrait once, in one go.
async function pictureIn(tab) {
  await tab.until(() => {
    return document.querySelector("#portrait").getContext("2d").getImageData(0, 0, 1, 1).data[3] > 0
  })

  return tab.run(() => document.querySelector("#portrait").toDataURL())
}

async function compare(recent, older) {
  const inBoth = (steps) => Promise.all([recent, older].map(steps))
  async function expectSame(where) {
    await shows(recent, {}, where)
    await older.expect(readPage, await recent.run(readPage), where)
  }

  const features = [{ name: "prefers-reduced-motion", value: "reduce" }]
  await inBoth((tab) => tab.send("Emulation.setEmulatedMedia", { features }))
  await inBoth((tab) => arrive(tab, "/?name=Zo%C3%AB's%20%26%20Co"))
  for (const tool of ["Markings", "Genes", "Siblings", "Frame it", "Describe a cat"]) {
    await inBoth((tab) => pressEach(tab, tool))
    if (tool === "Markings") await inBoth(paintSpot)
    for (let presses = 0; presses < 6; presses++) {
      const [part, draw] = [presses % 2 === 0 ? "[role=tabpanel]" : ".tools", below(1000)]
      await inBoth((tab) => tab.run(pressDrawn, part, draw))

      // A visitor isn't in the address until she's kept.
      await inBoth((tab) => tab.run(async () => {
        if (document.querySelector(".placard small")) press("Keep this one")
        await pause(0)
      }))

      await expectSame(`press ${presses + 1} in ${tool}`)
    }

    const { address } = await recent.run(readPage)
    for (const link of [address.slice(0, below(address.length)), address]) {
      await inBoth((tab) => arrive(tab, `/${link}`))
      await expectSame(link)
      const pictures = await inBoth(pictureIn)
      assert.ok(pictures[0] === pictures[1], `${link}: the pictures differ`)
    }
  }
}

await withTab((recent) => withTab((older) => compare(recent, older), "older"))
