#!/usr/bin/env node
// Times hints and verdicts in the built site, on the slowest glazes that a scan of Grands found.
import assert from "node:assert/strict"
import { test } from "node:test"
import { openFirstCake } from "./lib/chromium.mjs"

const slowest = [[330315, "each"], [9811, "digests"], [435589, "cede"], [1001, "eve"]]

const find = selector => `document.querySelector("${selector}")`
const button = label =>
  `[...document.querySelectorAll("button")].find(it => it.textContent.trim() === "${label}")`

// The milliseconds from a click until the page shows something that matches.
const timed = (control, selector) => `(async () => {
  const start = performance.now()
  void ${control}.click()
  while (!${find(selector)}) await new Promise(resolve => setTimeout(resolve))
  return Math.round(performance.now() - start)
})()`

for (const [number, first] of slowest) {
  test(`each hint and the verdict come within a second on Grand ${number}`, async context => {
    const tab = await openFirstCake(context)
    await tab.load("grand", number)
    await tab.pour(first)

    const times = []
    let promised
    while (!await tab.run(`!!${find(".verdict")}`)) {
      times.push(await tab.run(timed(button("Hint"), ".hint b")))
      promised ??= await tab.run(`${find(".hint")}.textContent.match(/in (\\d+) pours in all/)[1]`)
      while (!await tab.run(`${button("Hint")}.disabled`)) await tab.click("Hint")
      await tab.type(await tab.run(`${find(".hint b")}.textContent`))
      times.push(await tab.run(timed(button("Pour"), ".verdict, .erase:disabled")))
    }

    context.diagnostic(`ms: ${times.join(" ")}`)
    assert(Math.max(...times) < 1000)
    await tab.expect(`${find(".summary")}.textContent.split(" ")[2]`, promised)
  })
}
