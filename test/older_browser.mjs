#!/usr/bin/env node
// Uses the studio in a browser that has no Navigation API, which a page test can't take away.
import assert from "node:assert/strict"
import { withTab } from "./support/chromium.mjs"
import { arrive, keep, pressEach, readStudio, rename, shows } from "./support/studio.mjs"

const calico = { title: "Calico shorthair", genes: "Oo Bb Dd aa Mcmc spsp Ss ww Ll" }
const dilute = { title: "Dilute calico shorthair", genes: "Oo Bb dd aa Mcmc spsp Ss ww Ll" }

function inStudio(address, steps, kind = "older") {
  return withTab(async (tab) => {
    await arrive(tab, address)
    assert.equal(await tab.run(() => window.navigation !== undefined), kind === "recent")
    await steps(tab)
  }, kind)
}

// Gives what the studio shows, apart from its Undo steps.
async function catIn(tab, expected) {
  await shows(tab, expected)
  const { title, genes, name, address } = await tab.run(readStudio)
  return { title, genes, name, address }
}

// The cat is painted, outlasts a reload, and can be linked to and saved.
await inStudio("/", async (tab) => {
  await shows(tab, calico)
  await tab.until(() => {
    const canvas = document.querySelector("#portrait")
    return canvas.getContext("2d").getImageData(0, 0, 1, 1).data[3] === 255
  })

  await pressEach(tab, "dd", "Sleeping", "Turn around")
  const address = "/?direction=right&genes=Oo-Bb-dd-aa-Mcmc-spsp-Ss-ww-Ll&seed=7&pose=sleeping"
    + "&eyes=green&backdrop=teal&frame=gilt&name="
  await shows(tab, { address })
  await tab.reload()
  await shows(tab, { ...dilute, pressed: ["Sleeping", "Turn around"], address })

  await tab.run(() => (navigator.clipboard.writeText = async (text) => (window.copied = text)))
  await pressEach(tab, "Copy link", "Save portrait")
  await tab.expect(() => ({ copied }), { copied: tab.origin + address })
  assert.equal((await tab.download()).toString("latin1", 1, 4), "PNG")
})

await inStudio("/", (tab) => shows(tab, calico), "emptied")

// A marked cat's link opens with all her markings.
await inStudio(
  "/?marked=yes&genes=oo-BB-DD-aa-McMc-spsp-SS-ww-LL&seed=7&pose=sitting&eyes=green&backdrop=teal"
    + "&frame=gilt&name=Miso&markings=7220680740680740-6220610560610560-7010680740680740"
    + "-6010610560610560-7010700680700680-7010720790720790-7010640800640800_8dc8e22c",
  async (tab) => {
    await shows(tab, { title: "White and black shorthair", name: "Miso", notice: "" })
    await pressEach(tab, "Markings")
    await tab.expect(() => ({
      rows: document.querySelectorAll(".markings li").length,
      reasons: document.querySelectorAll(".markings .hider").length,
    }), { rows: 7, reasons: 0 })
  },
)

// Undo, Redo, Back and Forward each give the right cat, with its own address.
await inStudio("/", async (tab) => {
  await rename(tab, "Miso")
  const miso = await catIn(tab, { ...calico, name: "Miso" })
  await keep(tab, "father")
  const father = await catIn(tab, { title: "Orange mackerel tabby shorthair", name: "Miso's father" })
  await pressEach(tab, "Undo")
  await shows(tab, miso)
  await pressEach(tab, "Redo")
  await shows(tab, father)
  await tab.reload()
  await tab.go(-1)
  await shows(tab, miso)
  await tab.go(1)
  await shows(tab, father)
})

// Back tells the first cat from a twin who's been made the same.
await inStudio("/", async (tab) => {
  await keep(tab, "twin with dd")
  await pressEach(tab, "Genes", "Dd")
  await shows(tab, { ...calico, canUndo: true })
  await tab.go(-1)
  await shows(tab, { ...calico, canUndo: false })
  await tab.go(1)
  await shows(tab, calico)
})

// No cat is written over by her double. With the Navigation API, Undo and Redo go on working too.
for (const kind of ["older", "recent"]) {
  await inStudio("/", async (tab) => {
    for (const relation of ["twin with dd", "twin with Dd", "mother"]) await keep(tab, relation)
    const mother = await catIn(tab, {})
    assert.notEqual(mother.genes, calico.genes)
    for (const by of [-1, -1, 1]) await tab.go(by)
    await shows(tab, { ...calico, canUndo: kind === "recent", canRedo: kind === "recent" })
    await (kind === "recent" ? pressEach(tab, "Redo") : tab.go(1))
    await shows(tab, mother)
    await tab.reload()
    await shows(tab, mother)
    for (const cat of [calico, dilute, calico]) {
      await tab.go(-1)
      await shows(tab, cat)
    }
  }, kind)
}
