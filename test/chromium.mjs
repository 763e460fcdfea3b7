// Drives the built site in a Chromium of its own, for what a page test can't do: kill the browser,
// slow it down, or say when a press was made.
import { spawn } from "node:child_process"
import { once } from "node:events"
import { mkdtempSync, readFileSync, rmSync } from "node:fs"
import { createServer } from "node:http"
import { tmpdir } from "node:os"
import { extname, join } from "node:path"
import { setTimeout as sleep } from "node:timers/promises"
import { isDeepStrictEqual } from "node:util"

const types = { ".html": "text/html", ".js": "text/javascript", ".css": "text/css", ".svg": "image/svg+xml" }
const server = createServer((request, response) => {
  const path = request.url === "/" ? "/index.html" : request.url
  try {
    const body = readFileSync(join(process.env.SITE, path))
    response.writeHead(200, { "content-type": types[extname(path)] ?? "text/plain" }).end(body)
  } catch {
    response.writeHead(404).end()
  }
})
await once(server.listen(0, "127.0.0.1").unref(), "listening")

const profiles = mkdtempSync(join(tmpdir(), "griddle-"))
const running = new Set()
process.on("exit", () => {
  for (const chromium of running) process.kill(-chromium.pid, "SIGKILL")
  rmSync(profiles, { recursive: true, force: true, maxRetries: 10 })
})
for (const signal of ["SIGINT", "SIGTERM"]) process.on(signal, () => process.exit(1))

// Starts a browser with one blank tab. The same `profile` gives the same browser again.
export async function launch(profile) {
  const chromium = spawn(
    process.env.CHROME_PATH ?? process.env.CHROME ?? "chromium",
    ["--headless", "--no-sandbox", "--remote-debugging-pipe", `--user-data-dir=${join(profiles, profile)}`],
    { detached: true, stdio: ["ignore", "ignore", "ignore", "pipe", "pipe"] },
  )
  running.add(chromium)

  const callers = []
  let unread = ""
  let sessionId
  chromium.stdio[4].setEncoding("utf8").on("data", (text) => {
    const messages = (unread + text).split("\0")
    unread = messages.pop()
    for (const message of messages.map((it) => JSON.parse(it))) callers[message.id]?.(message)
  })

  async function send(method, params = {}) {
    const reply = await new Promise((resolve) => {
      const id = callers.push(resolve) - 1
      chromium.stdio[3].write(JSON.stringify({ id, method, params, sessionId }) + "\0")
    })
    if (reply.error) throw new Error(`${method}: ${reply.error.message}`)
    return reply.result
  }

  const { targetId } = await send("Target.createTarget", { url: "about:blank" })
  sessionId = (await send("Target.attachToTarget", { targetId, flatten: true })).sessionId
  await send("Page.enable")

  const tab = {
    send,

    // Calls a function in the page.
    async run(action, ...values) {
      const expression = `(${action})(...${JSON.stringify(values)})`
      const reply = await send("Runtime.evaluate", { expression, awaitPromise: true, returnByValue: true })
      if (reply.exceptionDetails) throw new Error(reply.result.description)
      return reply.result.value
    },

    texts: (selector) =>
      tab.run((it) => [...document.querySelectorAll(it)].map((match) => match.textContent.trim()), selector),

    // Waits until the matches have just these texts.
    async expect(selector, wanted) {
      let seen
      for (const deadline = Date.now() + 30_000; Date.now() < deadline; await sleep(50)) {
        seen = await tab.texts(selector)
        if (isDeepStrictEqual(seen, wanted)) return
      }
      throw new Error(`${selector} is ${JSON.stringify(seen)}, and not ${JSON.stringify(wanted)}`)
    },

    async visit() {
      await send("Page.navigate", { url: `http://127.0.0.1:${server.address().port}/` })
      await tab.expect("h1", ["Skitter on the Griddle"])
    },

    resize: (width, height) =>
      send("Emulation.setDeviceMetricsOverride", { width, height, deviceScaleFactor: 1, mobile: false }),

    // Scrolls to the button that has this label, and gives its middle.
    find: (label) =>
      tab.run((it) => {
        const button = [...document.querySelectorAll("button")].find(
          (match) => (match.ariaLabel ?? match.textContent).trim().startsWith(it),
        )
        button.scrollIntoView({ block: "nearest" })
        const box = button.getBoundingClientRect()
        return { x: box.x + box.width / 2, y: box.y + box.height / 2 }
      }, label),

    // In these three, `at` may give an earlier time at which the player did it.
    async drag(from, to, at) {
      for (const [type, place] of [["mousePressed", from], ["mouseMoved", to], ["mouseReleased", to]]) {
        await send("Input.dispatchMouseEvent", { type, ...place, button: "left", clickCount: 1, timestamp: at && at / 1000 })
      }
    },

    async tap(place, at) {
      for (const [type, touchPoints] of [["touchStart", [place]], ["touchEnd", []]]) {
        await send("Input.dispatchTouchEvent", { type, touchPoints, timestamp: at && at / 1000 })
      }
    },

    async press(key, at) {
      const text = key === "Enter" ? "\r" : key
      const event = { key, windowsVirtualKeyCode: text.charCodeAt(0), timestamp: at && at / 1000 }
      await send("Input.dispatchKeyEvent", { type: "keyDown", text, ...event })
      await send("Input.dispatchKeyEvent", { type: "keyUp", ...event })
    },

    async click(label) {
      const place = await tab.find(label)
      await tab.drag(place, place)
    },

    async choose(dish) {
      await tab.click("Menu")
      await sleep(1500)
      await tab.click(dish)
      await tab.expect("h2", [dish])
    },

    lineUp: (...shot) =>
      tab.run((settings) => {
        for (const [index, dial] of document.querySelectorAll(".dial input").entries()) {
          dial.value = settings[index]
          dial.dispatchEvent(new Event("input", { bubbles: true }))
        }
      }, shot),

    async play(...shot) {
      await tab.lineUp(...shot)
      await tab.click("Flick")
      await tab.expect(".controls .primary", ["Flick"])
    },

    // These are Harvest Feast's A, B and C.
    async playThreeCups() {
      for (const shot of [[12, -18, 45], [24, -20, 80], [36, -16, 100]]) await tab.play(...shot)
      await tab.expectThreeCups()
    },

    async expectThreeCups() {
      await tab.expect(".ticket h2", ["Harvest Feast"])
      await tab.expect(".attempts li", [
        "1. Size 12 arrived in A as 6. Dough!",
        "2. Size 24 arrived in B as 13. Dough!",
        "3. Size 36 arrived in C as 21. Dough!",
      ])
      await tab.expect(".ranges span", ["D 51–55"])
    },

    // Kills all of the browser's processes at once, as a force quit does.
    async kill() {
      running.delete(chromium)
      process.kill(-chromium.pid, "SIGKILL")
      await once(chromium, "exit")
    },
  }

  await tab.resize(800, 600)
  return tab
}
