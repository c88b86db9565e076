// Serves the built site on the loopback address, and opens it in a headless Chromium.
import { spawn } from "node:child_process"
import { once } from "node:events"
import { mkdtemp, readFile, rm } from "node:fs/promises"
import { createServer } from "node:http"
import { tmpdir } from "node:os"
import { extname, join } from "node:path"
import { setTimeout as sleep } from "node:timers/promises"

const types = { ".html": "text/html", ".js": "text/javascript", ".css": "text/css" }

function serve(site) {
  return createServer(async (request, response) => {
    const path = request.url === "/" ? "/index.html" : new URL(request.url, "http://site").pathname
    const body = await readFile(join(site, path)).catch(() => null)
    response.writeHead(body ? 200 : 404, { "content-type": types[extname(path)] ?? "text/plain" })
    response.end(body)
  }).listen(0, "127.0.0.1")
}

// Returns a function that sends one command of the DevTools protocol, and waits for its answer.
function connect(browser) {
  const waiting = new Map()
  let count = 0, unread = ""
  browser.stdio[4].setEncoding("utf8").on("data", text => {
    const messages = (unread + text).split("\0")
    unread = messages.pop()
    for (const message of messages.map(it => JSON.parse(it))) waiting.get(message.id)?.(message)
  })

  return async (method, params = {}, sessionId) => {
    const id = ++count
    browser.stdio[3].write(JSON.stringify({ id, method, params, sessionId }) + "\0")
    const { result, error } = await new Promise(resolve => waiting.set(id, resolve))
    if (error) throw new Error(`${method}: ${error.message}`)
    return result
  }
}

class Tab {
  constructor(send, address) { Object.assign(this, { send, address }) }

  async run(expression) {
    const options = { expression, awaitPromise: true, returnByValue: true }
    const { result, exceptionDetails } = await this.send("Runtime.evaluate", options)
    if (exceptionDetails) throw new Error(`${expression}: ${result.description}`)
    return result.value
  }

  // Runs some code in the page, and waits until what it did has been drawn.
  async act(code) {
    await this.run(`${code}; new Promise(done =>
      requestAnimationFrame(() => requestAnimationFrame(done)))`)
  }

  async resize(width, height) {
    const screen = { width, height, deviceScaleFactor: 1, mobile: false }
    await this.send("Emulation.setDeviceMetricsOverride", screen)
  }

  async load() {
    await this.run("window.isOld = true")
    await this.send("Page.navigate", { url: this.address })
    const isReady = "!window.isOld && !!document.querySelector('.lists table')"
    while (!(await this.run(isReady).catch(() => false))) await sleep(50)
  }

  async open(plan) {
    await this.run(`localStorage.setItem("plan", ${JSON.stringify(JSON.stringify(plan))})`)
    await this.load()
  }

  async print() {
    const { data } = await this.send("Page.printToPDF", { generateTaggedPDF: true })
    return Buffer.from(data, "base64")
  }
}

export async function withTab(site, use) {
  const server = serve(site)
  await once(server, "listening")
  const profile = await mkdtemp(join(tmpdir(), "fence-"))
  const flags = ["--headless", "--remote-debugging-pipe", `--user-data-dir=${profile}`]
  if (process.env.STET_NO_BROWSER_SANDBOX === "1") flags.push("--no-sandbox")
  const program = process.env.CHROME ?? process.env.CHROME_PATH ?? "chromium"
  const browser = spawn(program, flags, { stdio: ["ignore", "ignore", "ignore", "pipe", "pipe"] })
  const send = connect(browser)

  // Chromium ends when its pipe closes, so this leaves nothing running.
  setTimeout(() => { throw new Error("Chromium took over five minutes") }, 300_000).unref()
  try {
    const { targetId } = await send("Target.createTarget", { url: "about:blank" })
    const { sessionId } = await send("Target.attachToTarget", { targetId, flatten: true })
    const address = `http://127.0.0.1:${server.address().port}/`
    const tab = new Tab((method, params) => send(method, params, sessionId), address)
    await tab.resize(1400, 900)
    await tab.load()
    await use(tab)
  } finally {
    send("Browser.close")
    await once(browser, "exit")
    server.close()
    await rm(profile, { recursive: true, force: true, maxRetries: 5 })
  }
}
