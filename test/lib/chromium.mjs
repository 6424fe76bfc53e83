// Opens the built site in Chromium. A page test can't make the browser refuse anything, or hear it.
import assert from "node:assert/strict"
import { spawn } from "node:child_process"
import { once } from "node:events"
import { existsSync, mkdtempSync, readFileSync, rmSync } from "node:fs"
import { createServer } from "node:http"
import { tmpdir } from "node:os"
import { delimiter, extname, join } from "node:path"
import { after } from "node:test"
import { setTimeout as sleep } from "node:timers/promises"

const types = { ".html": "text/html", ".js": "text/javascript", ".css": "text/css" }

const server = createServer((request, response) => {
  const path = new URL(request.url, "http://site").pathname
  const file = join(process.env.SITE, path === "/" ? "index.html" : path)
  if (!existsSync(file)) return response.writeHead(404).end()
  response.writeHead(200, { "content-type": types[extname(file)] ?? "" }).end(readFileSync(file))
})
await once(server.listen(0, "127.0.0.1"), "listening")
const site = `http://127.0.0.1:${server.address().port}/`

const program = process.env.CHROME ?? process.env.CHROME_PATH
  ?? ["chromium", "chromium-browser", "google-chrome", "chrome-headless-shell"]
    .flatMap(name => process.env.PATH.split(delimiter).map(folder => join(folder, name)))
    .find(existsSync)
assert(program, "Chromium isn't on PATH, so set CHROME_PATH")

// It has its sandbox wherever Stet's own tests give it one.
const profile = mkdtempSync(join(tmpdir(), "glaze-"))
const flags = ["--headless", "--mute-audio", "--remote-debugging-pipe", `--user-data-dir=${profile}`]
flags.push(...process.env.GLAZE_CHROMIUM_FLAGS?.split(" ") ?? [])
if (process.env.STET_NO_BROWSER_SANDBOX) flags.push("--no-sandbox")
const chromium = spawn(program, flags, { stdio: ["ignore", "ignore", "ignore", "pipe", "pipe"] })

after(async () => {
  send("Browser.close")
  await once(chromium, "close")
  server.close()
  rmSync(profile, { recursive: true, maxRetries: 10 })
})

// Each message of the DevTools protocol is JSON, and ends with a zero byte.
const waiting = []
let unread = ""
chromium.stdio[4].setEncoding("utf8").on("data", text => {
  const messages = (unread + text).split("\0")
  unread = messages.pop()
  for (const message of messages.map(it => JSON.parse(it))) waiting[message.id]?.(message)
})

export async function send(method, params = {}, sessionId) {
  const reply = await new Promise(resolve => {
    const id = waiting.push(resolve) - 1
    chromium.stdio[3].write(JSON.stringify({ id, method, params, sessionId }) + "\0")
  })
  assert.ifError(reply.error)
  return reply.result
}

// Opens Classic 1 with no saves. Each of `scripts` runs before the page does, at every load.
export async function openFirstCake(context, ...scripts) {
  const { browserContextId } = await send("Target.createBrowserContext")
  context.after(() => send("Target.disposeBrowserContext", { browserContextId }))
  const { targetId } = await send("Target.createTarget", { url: "about:blank", browserContextId })
  const { sessionId } = await send("Target.attachToTarget", { targetId, flatten: true })
  const call = (method, params) => send(method, params, sessionId)

  const tab = {
    // The page takes this for something that the player did.
    async run(expression) {
      const options = { expression, userGesture: true, awaitPromise: true, returnByValue: true }
      const { result, exceptionDetails } = await call("Runtime.evaluate", options)
      assert.ifError(exceptionDetails?.exception.description)
      return result.value
    },

    // Waits up to 20 seconds for the expression to have this value.
    async expect(expression, expected) {
      const deadline = Date.now() + 20_000
      while (await tab.run(expression) !== expected && Date.now() < deadline) await sleep(20)
      assert.equal(await tab.run(expression), expected, expression)
    },

    async load(tin = "classic", number = 1) {
      await tab.run("window.isOld = true")
      await call("Page.navigate", { url: `${site}?tin=${tin}&cake=${number}` })
      await tab.expect("!window.isOld && !!document.querySelector('#word')", true)
    },

    async click(label) {
      const control = `[...document.querySelectorAll("button, [role^=menuitem]")]
        .find(it => it.textContent.trim() === ${JSON.stringify(label)})`
      await tab.expect(`!!${control}`, true)
      await tab.run(`${control}.click()`)
    },

    async type(word) {
      await tab.run("document.querySelector('#word').focus()")
      await call("Input.insertText", { text: word })
    },

    async pour(word) {
      await tab.type(word)
      await tab.click("Pour")
      await tab.expect(`${pours}.includes("${word}")`, true)
    },
  }

  await call("Page.enable")
  const features = [{ name: "prefers-reduced-motion", value: "reduce" }]
  await call("Emulation.setEmulatedMedia", { features })
  for (const source of scripts) await call("Page.addScriptToEvaluateOnNewDocument", { source })
  await tab.load()
  return tab
}

export const shortGame = ["stem", "dahlia", "plant", "border", "lily"]

export const pours =
  "[...document.querySelectorAll('main > .pours li')].map(it => it.textContent).join(', ')"

export const shows = text => `document.body.innerText.includes(${JSON.stringify(text)})`
