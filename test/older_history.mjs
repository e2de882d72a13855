#!/usr/bin/env node
// Checks the whole history of a browser that has no Navigation API, after each of many presses.
// studio.tests does the like for a browser that has it.
import assert from "node:assert/strict"
import { withTab } from "./support/chromium.mjs"
import { arrive, keep, pressEach, seeded, shows } from "./support/studio.mjs"

// A plain model of README.md's rules. It tells cats apart by number, and never by their looks.
class Trail {
  steps = [{ cat: 0, hair: "Ll" }]
  at = 0
  places = [...this.steps]
  here = 0

  get step() { return this.steps[this.at] }

  allows(press) {
    return {
      Undo: this.at > 0,
      Redo: this.at < this.steps.length - 1,
      Back: this.here > 0,
      Forward: this.here < this.places.length - 1,
    }[press] ?? true
  }

  // `number` is one that no cat has yet.
  follow(press, number) {
    if (press === "keep" || press === "switch") {
      const step = { cat: press === "keep" ? number : this.step.cat, hair: other(this.step.hair) }
      this.steps.splice(++this.at, Infinity, step)
    } else if (press === "Undo" || press === "Redo") {
      this.at += press === "Undo" ? -1 : 1
    } else {
      this.here += { Back: -1, Forward: 1, reload: 0 }[press]
      this.steps = [this.places[this.here]]
      this.at = 0
    }

    if (this.step.cat !== this.places[this.here].cat) this.places.length = ++this.here
    this.places[this.here] = this.step
  }
}

const other = (hair) => (hair === "Ll" ? "ll" : "Ll")

function addressOf({ hair }) {
  return `/?genes=oo-BB-DD-aa-McMc-spsp-ss-WW-${hair}&seed=7&pose=sitting&eyes=green&backdrop=teal`
    + "&frame=gilt&name="
}

// The browser's own list, from the page before the studio on.
async function historyOf(tab) {
  const { entries, currentIndex } = await tab.send("Page.getNavigationHistory")
  const places = entries.slice(1).map(({ id, url }) => ({ id, address: url.slice(tab.origin.length) }))
  return { places, here: currentIndex - 1 }
}

// There are only two looks here, so most cats and steps have a double.
for (const seed of [1, 2]) {
  await withTab(async (tab) => {
    const below = seeded(seed), trail = new Trail(), done = []
    await arrive(tab, addressOf(trail.step))
    for (let number = 1; number <= 60; number++) {
      const presses = ["keep", "switch", "Undo", "Undo", "Redo", "Redo", "Back", "Forward", "reload"]
        .filter((press) => trail.allows(press) && (press !== "reload" || number > 45))
      const press = presses[below(presses.length)], hair = other(trail.step.hair)
      const [before, left] = [await historyOf(tab), trail.step]
      if (press === "keep") await keep(tab, `twin with ${hair}`)
      else if (press === "switch") await pressEach(tab, "Genes", hair)
      else if (press === "Undo" || press === "Redo") await pressEach(tab, press)
      else if (press === "reload") await tab.reload()
      else await tab.go(press === "Back" ? -1 : 1)

      done.push(press)
      trail.follow(press, number)
      const where = done.join(" ")
      const [canUndo, canRedo] = [trail.allows("Undo"), trail.allows("Redo")]
      await shows(tab, { address: addressOf(trail.step), canUndo, canRedo }, where)
      const { places, here } = await historyOf(tab)
      const expected = ["/icon.svg", ...trail.places.map(addressOf)]
      assert.deepEqual(places.map((place) => place.address), expected, where)
      assert.equal(here, trail.here + 1, where)

      // Whatever the rules are, Undo and Redo take no place away, and change none but that of the
      // cat that they leave on show.
      if (press === "Undo" || press === "Redo") {
        for (const [i, place] of before.places.entries()) {
          if (i !== before.here || trail.step.cat !== left.cat) assert.deepEqual(places[i], place, where)
        }
      }
    }
  }, "older")
}

// Coming Back from another page ends Undo too, or it would take the place of a cat who's ahead.
await withTab(async (tab) => {
  await arrive(tab, "/?genes=WW&name=Miso")
  await keep(tab, "father")
  await shows(tab, { name: "Miso's father", canUndo: true })
  await tab.run(() => (window.isKept = true))
  await tab.visit("/?name=Tofu")
  await shows(tab, { name: "Tofu" })
  await tab.go(-1)
  await shows(tab, { name: "Miso's father", canUndo: false })
  assert.ok(await tab.run(() => window.isKept), "the browser loaded the studio again")
}, "older")
