#!/usr/bin/env node
// Counts the notes that the page starts, in browsers whose audio works and doesn't.
import { test } from "node:test"
import { openFirstCake, pours, shows } from "./lib/chromium.mjs"

const listen = `
  window.notes = 0
  const start = OscillatorNode.prototype.start
  OscillatorNode.prototype.start = function (when) {
    start.call(this, when)
    window.audio = this.context
    window.notes += 1
  }
  window.refuse = function () { throw new DOMException("Refused", "NotAllowedError") }`

test("a pour counts and is saved in a browser that refuses to start audio", async context => {
  const tab = await openFirstCake(context, listen, "window.AudioContext = refuse")
  await tab.pour("stem")
  await tab.load()
  await tab.expect(pours, "stem +7")
})

test("the next pour wakes audio that the browser has suspended", async context => {
  const tab = await openFirstCake(context, listen)
  await tab.pour("stem")
  await tab.expect("window.audio?.state", "running")
  await tab.run("notes = 0; audio.suspend()")
  await tab.pour("dahlia")
  await tab.expect("audio.state", "running")
  await tab.expect("notes", 6)
})
