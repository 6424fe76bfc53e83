#!/usr/bin/env node
// Loads damaged saves that all but fill the 5 MB that a browser allows.
import { test } from "node:test"
import { openFirstCake, pours, shortGame, shows } from "./lib/chromium.mjs"

const cake = (number, words, best) => JSON.stringify({ order: { tin: "classic", number }, words, best })
const cakes = length => Array.from({ length }, (_, i) => cake(i + 2, shortGame, shortGame)).join()
const others = cakes(34_000)

const damages = {
  "one cake is damaged": others.replace('"stem"', "7"),
  "two cakes have one number": others.replace('"number":8}', '"number":2}'),
  "every cake is there twice": [cakes(17_000), cakes(17_000)].join(),
  "every closing brace is lost": others.replaceAll("}", ""),
  "every cake has lost a quote": others.replaceAll('"best"', '"best'),
}

for (const [name, damaged] of Object.entries(damages)) {
  test(`the last cake can still be played when ${name}`, { timeout: 60_000 }, async context => {
    const tab = await openFirstCake(context)
    const saved = `{"attempts":[${damaged},${cake(1, ["stem"], [])}]}`
    await tab.run(`void (localStorage.glaze = ${JSON.stringify(saved)})`)
    await tab.load()
    await tab.expect(shows("Some saved cakes couldn't be read."), true)
    await tab.pour("dahlia")
    await tab.expect(pours, "stem +7, dahlia +7")
  })
}

for (const [name, text] of [["whole", others], ["damaged", damages["one cake is damaged"]]]) {
  test(`a cake can be removed from a full save that's ${name}`, { timeout: 60_000 }, async context => {
    const tab = await openFirstCake(context)
    const saved = `{"attempts":[${text},${cake(1, ["stem"], [])}]}`
    await tab.run(`void (localStorage.glaze = ${JSON.stringify(saved)})`)
    await tab.load()
    await tab.click("No. 1")
    await tab.click("My cakes")
    const newest = "document.querySelector('.shelf b')?.textContent"
    await tab.expect(newest, "Classic No. 1")
    await tab.click("Remove")
    const start = Date.now()
    await tab.click("Remove it")
    await tab.expect(newest, "Classic No. 34001")
    context.diagnostic(`ms: ${Date.now() - start}`)
    await tab.expect(pours, "")
  })
}
