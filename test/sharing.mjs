#!/usr/bin/env node
// Shares a finished cake in browsers that refuse to.
import { test } from "node:test"
import { openFirstCake, shortGame, shows } from "./lib/chromium.mjs"

async function finishFirstCake(context) {
  const tab = await openFirstCake(context)
  for (const word of shortGame) await tab.pour(word)
  return tab
}

test("the page says that a result is copied only once it is", async context => {
  const copied = shows("Your result is copied")
  const tab = await finishFirstCake(context)
  await tab.run(`
    document.execCommand = () => false
    navigator.clipboard.writeText = async () => { throw new DOMException("", "NotAllowedError") }`)
  await tab.click("Share")
  await tab.expect(shows("This browser wouldn't copy your result."), true)
  await tab.expect(copied, false)
  await tab.run("navigator.clipboard.writeText = async text => { window.clip = text }")
  await tab.click("Share")
  await tab.expect(copied, true)
  await tab.expect("clip.split('\\n')[1]", "★★★🥇 5 pours, par 5")
})

for (const refusal of ["getContext = () => null", "toBlob = give => give(null)"]) {
  test(`the page says that it couldn't make the picture, after ${refusal}`, async context => {
    const tab = await finishFirstCake(context)
    await tab.run(`HTMLCanvasElement.prototype.${refusal}`)
    await tab.click("Picture")
    await tab.expect(shows("This browser couldn't make the picture."), true)
  })
}
