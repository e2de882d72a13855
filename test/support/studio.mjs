// Works the studio in a tab, and reads it back.
import { hash } from "node:crypto"

// Comes to the studio from another page.
export async function arrive(tab, address) {
  await tab.send("Page.navigate", { url: `${tab.origin}/icon.svg` })
  await tab.until(() => location.pathname === "/icon.svg" && document.readyState === "complete")
  await tab.visit(address)
}

export async function pressEach(tab, ...names) {
  for (const name of names) await tab.run(async (name) => (press(name), await pause(0)), name)
}

export const keep = (tab, relation) => pressEach(tab, "Siblings", relation, "Keep this one")

export async function rename(tab, name) {
  await pressEach(tab, "Frame it")
  await tab.run(() => document.querySelector("#name").select())
  await tab.send("Input.insertText", { text: name })
}

// Runs in the page.
export function readStudio() {
  const text = (selector) => document.querySelector(selector)?.textContent ?? ""
  const query = new URLSearchParams(location.search)
  const [genes, name] = [text(".placard code"), text(".nameplate")]
  return {
    title: text(".placard h2"),
    genes,
    name,
    notice: text(".notice p"),
    pressed: [...document.querySelectorAll(".posing [aria-pressed=true]")].map((it) => it.innerText),
    canUndo: !document.querySelector("[aria-label=Undo]").disabled,
    canRedo: !document.querySelector("[aria-label=Redo]").disabled,
    address: location.pathname + location.search,
    isAddressed: query.get("genes") === genes.replaceAll(" ", "-") && query.get("name") === name,
  }
}

// Waits for the studio to show this, with its own address.
export function shows(tab, expected, message) {
  return tab.expect(readStudio, { ...expected, isAddressed: true }, message)
}

// Gives a function that draws a number below its limit, and draws the same ones on every run.
export function seeded(seed) {
  let draws = 0
  return (limit) => hash("sha256", `${seed} ${draws++}`, "buffer").readUInt32BE() % limit
}
