#!/usr/bin/env node
// Restarts Chromium's graphics process, which wipes every canvas that it draws on the GPU.
import { test } from "node:test"

process.env.GLAZE_CHROMIUM_FLAGS = "--enable-gpu --use-angle=swiftshader --enable-unsafe-swiftshader"
  + " --ignore-gpu-blocklist --enable-gpu-rasterization --disable-gpu-process-crash-limit"
const { openFirstCake, send } = await import("./lib/chromium.mjs")

// Reading a canvas's own pixels can move it off the GPU, so this reads a small copy of each.
const pictures = `[...document.querySelectorAll("canvas")].map(canvas => {
  const pen = new OffscreenCanvas(32, 32).getContext("2d", { willReadFrequently: true })
  pen.drawImage(canvas, 0, 0, 32, 32)
  return [...pen.getImageData(0, 0, 32, 32).data]
})`

const allPainted = count =>
  `${pictures}.filter(picture => picture.some(value => value > 0)).length === ${count}`

// Expects this many canvases, each of which is lost, and then comes back as it was.
async function expectRecovery(tab, count) {
  await tab.expect(allPainted(count), true)
  await tab.run(`{
    window.before = ${pictures}
    window.lost = new Set()
    addEventListener("contextlost", event => lost.add(event.target), true)
  }`)

  await send("Browser.crashGpuProcess")
  await tab.expect("lost.size", count)
  await tab.expect(`JSON.stringify(${pictures}) === JSON.stringify(before)`, true)
}

test("the cake comes back with its glaze", async context => {
  const tab = await openFirstCake(context)
  await tab.pour("stem")
  await expectRecovery(tab, 1)
})

test("every canvas comes back each time, whatever is on show", async context => {
  const tab = await openFirstCake(context)
  const attempts = Array.from({ length: 12 }, (_, i) =>
    ({ order: { tin: "classic", number: 12 - i }, words: ["stem", "pier"] }))
  await tab.run(`void (localStorage.glaze = ${JSON.stringify(JSON.stringify({ attempts }))})`)
  await tab.load()
  await tab.click("Hint")
  await tab.type("dahl")
  await tab.click("No. 1")
  await tab.click("My cakes")
  await expectRecovery(tab, 13)
  await tab.click("Close")
  await tab.run(`document.querySelector("[aria-label='How to play']").click()`)
  await tab.expect(`!!document.querySelector(".help canvas")`, true)
  await expectRecovery(tab, 2)
})
