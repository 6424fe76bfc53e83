#!/usr/bin/env node
// Counts the notes that the page starts, in browsers whose audio works and doesn't.
import { test } from "node:test"
import { openFirstCake, pours, shortGame, shows } from "./lib/chromium.mjs"

const listen = `
  window.notes = 0
  const start = OscillatorNode.prototype.start
  OscillatorNode.prototype.start = function (when) {
    start.call(this, when)
    window.audio = this.context
    window.notes += 1
  }
  window.refuse = function () { throw new DOMException("Refused", "NotAllowedError") }`

test("a pour counts and is saved in a browser that refuses to start audio", async context => {
  const tab = await openFirstCake(context, listen, "window.AudioContext = refuse")
  await tab.pour("stem")
  await tab.load()
  await tab.expect(pours, "stem +7")
})

test("the next pour wakes audio that the browser has suspended", async context => {
  const tab = await openFirstCake(context, listen)
  await tab.pour("stem")
  await tab.expect("window.audio?.state", "running")
  await tab.run("notes = 0; audio.suspend()")
  await tab.pour("dahlia")
  await tab.expect("audio.state", "running")

  // There's one for each letter, and two for the I, which is in two rows.
  await tab.expect("notes", 7)
})

const startSuspended = `Object.defineProperty(AudioContext.prototype, "state", { value: "suspended" })`

const refusals = [
  "delete window.AudioContext",
  "window.AudioContext = refuse",
  "window.OscillatorNode = refuse",
  "window.GainNode = refuse",
  "AudioParam.prototype.setValueAtTime = refuse",
  "AudioNode.prototype.connect = refuse",
  "OscillatorNode.prototype.start = refuse",
  `${startSuspended}; AudioContext.prototype.resume = async () => refuse()`,
  `${startSuspended}; AudioContext.prototype.resume = () => new Promise(() => {})`,
]

for (const refusal of refusals) {
  test(`a whole game is played and saved in silence, after ${refusal}`, async context => {
    const tab = await openFirstCake(context, listen, refusal)
    for (const word of shortGame) await tab.pour(word)
    await tab.expect(shows("It took 5 pours."), true)
    await tab.expect(shows("Something went wrong"), false)
    await tab.expect("notes", 0)
    await tab.expect("JSON.parse(localStorage.glaze).attempts[0].best.join()", shortGame.join())
  })
}

test("audio that's slow to wake plays only the newest pour", async context => {
  const tab = await openFirstCake(context, listen)
  await tab.pour("stem")
  await tab.expect("window.audio?.state", "running")
  await tab.run(`
    const allowed = new Promise(resolve => { window.allow = resolve })
    audio.resume = () => allowed.then(() => AudioContext.prototype.resume.call(audio))
    notes = 0
    audio.suspend()`)
  await tab.pour("plant")
  await tab.pour("border")
  await tab.run("allow()")
  await tab.expect("audio.state", "running")
  await tab.expect("notes", 6)
})

async function toggleSound(tab) {
  await tab.run("document.querySelector('#cakes[aria-expanded=false]')?.click()")
  await tab.click("Sound")
}

test("with Sound off, a pour makes no sound, and doesn't start the audio", async context => {
  const countStarts = `
    window.starts = 0
    window.AudioContext = class extends AudioContext { constructor() { super(); starts += 1 } }`
  const tab = await openFirstCake(context, listen, countStarts)
  await toggleSound(tab)
  await tab.pour("stem")
  await tab.expect("`${starts} ${notes}`", "0 0")
  await toggleSound(tab)
  await tab.pour("dahlia")
  await tab.expect("`${starts} ${notes}`", "1 7")
  await toggleSound(tab)
  for (const word of shortGame.slice(2)) await tab.pour(word)
  await tab.expect(shows("It took 5 pours."), true)
  await tab.expect("`${starts} ${notes}`", "1 7")
})
