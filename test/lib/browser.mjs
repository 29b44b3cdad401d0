// Drives the built site in Chromium, for what a page test can't do: change the browser's font,
// restart its graphics, or stay when it asks.
import { spawn, spawnSync } from "node:child_process"
import { once } from "node:events"
import { mkdtempSync, readFileSync, rmSync } from "node:fs"
import { createServer } from "node:http"
import { tmpdir } from "node:os"
import { extname, join } from "node:path"
import { setTimeout as sleep } from "node:timers/promises"

const types = { ".html": "text/html", ".js": "text/javascript", ".css": "text/css", ".svg": "image/svg+xml" }

async function serve(site) {
  const server = createServer((request, response) => {
    const { pathname } = new URL(request.url, "http://site")
    const file = pathname === "/" ? "index.html" : pathname
    try {
      const body = readFileSync(join(site, file))
      response.writeHead(200, { "content-type": types[extname(file)] ?? "text/plain" }).end(body)
    } catch {
      response.writeHead(404).end()
    }
  })
  await once(server.listen(0, "127.0.0.1"), "listening")
  return server
}

function findChromium() {
  const names = [process.env.CHROME, process.env.CHROME_PATH, "chromium", "chromium-browser", "google-chrome"]
  const found = names.find(name => name && spawnSync(name, ["--version"]).status === 0)
  if (!found) throw new Error("Chromium isn't on PATH. Set CHROME_PATH.")
  return found
}

// Gives `steps` a tab that's open at the site, with nothing saved.
export async function withTab(flags, steps) {
  const server = await serve(process.env.SITE)
  const profile = mkdtempSync(join(tmpdir(), "crystal-cave-"))

  // Chromium can't start its sandbox as root.
  const asRoot = process.getuid() === 0 ? ["--no-sandbox"] : []
  const chromium = spawn(
    findChromium(),
    ["--headless", "--remote-debugging-pipe", `--user-data-dir=${profile}`, ...asRoot, ...flags, "about:blank"],
    { stdio: ["ignore", "ignore", "ignore", "pipe", "pipe"] },
  )
  const exited = once(chromium, "exit")
  const deadline = setTimeout(() => chromium.kill(), 300_000)
  const tab = new Tab(chromium)
  try {
    await tab.open(`http://127.0.0.1:${server.address().port}/`)
    await steps(tab)
    if (tab.errors.length > 0) throw new Error(`The page threw: ${tab.errors.join("\n")}`)
  } finally {
    await tab.tellBrowser("Browser.close").catch(() => {})
    await exited
    clearTimeout(deadline)
    server.close()
    rmSync(profile, { recursive: true, force: true, maxRetries: 5 })
  }
}

class Tab {
  errors = []
  // The kind of each question that the browser has asked. The answer is always to stay.
  questions = []
  #chromium
  #session
  #waiting = new Map()
  #lastId = 0

  constructor(chromium) {
    this.#chromium = chromium
    let unread = ""
    chromium.stdio[4].setEncoding("utf8").on("data", text => {
      const messages = (unread + text).split("\0")
      unread = messages.pop()
      for (const message of messages) this.#hear(JSON.parse(message))
    })
    chromium.on("exit", () => {
      for (const answer of this.#waiting.values()) answer({ error: { message: "Chromium has gone" } })
    })
  }

  #hear(message) {
    this.#waiting.get(message.id)?.(message)
    this.#waiting.delete(message.id)
    if (message.method === "Runtime.exceptionThrown") this.errors.push(JSON.stringify(message.params))
    if (message.method === "Page.javascriptDialogOpening") {
      this.questions.push(message.params.type)
      this.tell("Page.handleJavaScriptDialog", { accept: false })
    }
  }

  async tellBrowser(method, params = {}, sessionId = undefined) {
    const id = ++this.#lastId
    this.#chromium.stdio[3].write(JSON.stringify({ id, method, params, sessionId }) + "\0")
    const { result, error } = await new Promise(answer => this.#waiting.set(id, answer))
    if (error) throw new Error(`${method}: ${error.message}`)
    return result
  }

  tell(method, params) { return this.tellBrowser(method, params, this.#session) }

  async open(url) {
    const { targetId } = await this.tellBrowser("Target.createTarget", { url: "about:blank" })
    this.#session = (await this.tellBrowser("Target.attachToTarget", { targetId, flatten: true })).sessionId
    for (const domain of ["Page", "Runtime"]) await this.tell(`${domain}.enable`)

    // Nothing drifts or slides then, so a screen looks the same each time.
    await this.tell("Emulation.setEmulatedMedia", { features: [{ name: "prefers-reduced-motion", value: "reduce" }] })
    await this.resize(900, 650)
    await this.tell("Page.navigate", { url })
    await this.until("the page loads", () => this.run(() => !!document.querySelector("canvas")))
  }

  // Runs a function in the page, so it can only use its arguments.
  async run(inPage, ...values) {
    const expression = `(${inPage})(...${JSON.stringify(values)})`
    const { result, exceptionDetails } =
      await this.tell("Runtime.evaluate", { expression, returnByValue: true, awaitPromise: true, userGesture: true })
    if (exceptionDetails) throw new Error(exceptionDetails.exception.description)
    return result.value
  }

  async until(what, condition) {
    for (const end = Date.now() + 60_000; !(await condition()); await sleep(100)) {
      if (Date.now() > end) throw new Error(`It never happened that ${what}.`)
    }
  }

  resize(width, height) {
    return this.tell("Emulation.setDeviceMetricsOverride", { width, height, deviceScaleFactor: 1, mobile: false })
  }

  async click(label) {
    await this.until(`"${label}" can be clicked`, () => this.run(label => {
      const button = [...document.querySelectorAll("button:enabled, summary")]
        .findLast(it => (it.ariaLabel ?? it.textContent) === label)
      button?.click()
      return !!button
    }, label))
  }

  type(label, text) {
    return this.run((label, text) => {
      const input = [...document.querySelectorAll("input")]
        .find(it => (it.ariaLabel ?? it.labels[0].textContent) === label)
      input.value = text
      input.dispatchEvent(new Event("input", { bubbles: true }))
    }, label, text)
  }

  // Space skips the flight and the centuries.
  async shoot(angle, power) {
    await this.type("Angle", angle)
    await this.type("Power", power)
    await this.click("Flick")
    await this.run(() => document.querySelector("#stage").focus())
    for (const type of ["keyDown", "keyUp"]) await this.tell("Input.dispatchKeyEvent", { type, key: " ", code: "Space" })
  }

  texts(selector) {
    return this.run(selector => [...document.querySelectorAll(selector)].map(it => it.textContent), selector)
  }
}
