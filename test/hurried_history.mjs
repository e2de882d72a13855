#!/usr/bin/env node
// Presses Undo and Redo while the browser's history is still changing. A page test can't, since
// each of its steps waits for the last. However the race goes, the studio has to stay open, with
// each cat in her own place.
import assert from "node:assert/strict"
import { setTimeout as sleep } from "node:timers/promises"
import { withTab } from "./support/chromium.mjs"

// Each race says how many relatives are kept before it, and what's pressed.
const races = {
  "Back and Undo at once": [1, ["keep", "Back", "Undo"]],
  "Undo and Back at once": [2, ["keep", "keep", "Undo", "tick", "Back"]],
  "Undo twice and Redo": [2, ["keep", "keep", "Undo", "tick", "Undo", "tick", "Redo"]],

  // The address can only change so often, and each key changes it.
  "a keep that's late": [1, ["type", "keep", "Undo", "tick", "Redo"]],
  "two keeps that are late": [2, ["type", "keep", "keep"]],
}

async function play(moves) {
  for (const move of moves) {
    if (move === "keep") {
      for (const name of ["Siblings", "father", "Keep this one"]) {
        press(name)
        await pause(0)
      }
    } else if (move === "type") {
      press("Frame it")
      await pause(0)
      const field = document.querySelector("#name")
      for (let i = 0; i <= 150; i++) {
        field.value = i % 2 === 0 ? "Miso" : "Mis"
        field.dispatchEvent(new InputEvent("input", { bubbles: true }))
        await pause(0)
      }
    } else if (move === "tick") {
      await pause(0)
    } else if (move === "Back") {
      history.back()
    } else {
      press(move)
    }
  }
}

async function check(race, keeps, moves, kind) {
  await withTab(async (tab) => {
    await tab.visit("/?name=Elsewhere")
    await tab.visit("/?genes=WW&name=Miso")
    await tab.run(play, moves)
    await sleep(4000)
    await tab.until(() => {
      const name = new URLSearchParams(location.search).get("name")
      return name === document.querySelector(".nameplate").textContent
    })

    // The first entry is the blank page that the tab began with.
    const { entries, currentIndex } = await tab.send("Page.getNavigationHistory")
    const names = entries.slice(1).map((entry) => new URL(entry.url).searchParams.get("name"))
    const places = ["Elsewhere", "Miso", "Miso's father", "Miso's father's father"].slice(0, keeps + 2)
    const where = `${race}, in the ${kind} browser`
    assert.ok(currentIndex > 1, `${where}: it left the studio`)
    if (kind === "recent") {
      assert.deepEqual(names, places.slice(0, names.length), where)
    } else {
      // Undo and Redo add their places after the keeps' own.
      assert.deepEqual(names.slice(0, places.length), places, where)
    }
  }, kind)
}

for (const [race, [keeps, moves]] of Object.entries(races)) {
  await Promise.all(["recent", "older"].map((kind) => check(race, keeps, moves, kind)))
}
