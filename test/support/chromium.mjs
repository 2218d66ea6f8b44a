// Opens the built site in Chromium, for scripts that need what a page test lacks, such as pixels.
import { spawn } from "node:child_process"
import { once } from "node:events"
import { mkdtemp, readFile, rm } from "node:fs/promises"
import { createServer } from "node:http"
import { tmpdir } from "node:os"
import { extname, join } from "node:path"

const types = { ".html": "text/html", ".js": "text/javascript", ".css": "text/css" }

async function serve(site) {
  const server = createServer(async (request, response) => {
    const { pathname } = new URL(request.url, "http://127.0.0.1")
    const file = join(site, pathname === "/" ? "index.html" : pathname)
    const body = await readFile(file).catch(() => null)
    response.writeHead(body ? 200 : 404, { "content-type": types[extname(file)] ?? "text/plain" })
    response.end(body)
  })

  await once(server.listen(0, "127.0.0.1"), "listening")
  return server
}

// Returns a function that makes a call of the DevTools protocol. Each message ends with a zero.
function connect(chromium) {
  const waiting = new Map()
  let unfinished = ""
  chromium.stdio[4].setEncoding("utf8").on("data", text => {
    const messages = (unfinished + text).split("\0")
    unfinished = messages.pop()
    for (const reply of messages.map(it => JSON.parse(it))) waiting.get(reply.id)?.(reply)
  })

  return async (method, params, sessionId) => {
    const id = waiting.size + 1
    chromium.stdio[3].write(JSON.stringify({ id, method, params, sessionId }) + "\0")
    const { result, error } = await new Promise(resolve => waiting.set(id, resolve))
    if (error) throw new Error(`${method}: ${error.message}`)
    return result
  }
}

// `use` gets a function that opens a blank tab. A tab has `visit`, which loads an address,
// `run`, which calls a function in the page, `screenshot`, which gives base64, and `send`, which
// makes any other call of the protocol.
export async function withBrowser(use) {
  const server = await serve(process.env.SITE)
  const profile = await mkdtemp(join(tmpdir(), "napkin-"))
  const flags = ["--headless", "--remote-debugging-pipe", `--user-data-dir=${profile}`]

  // Chromium won't start as root with its sandbox on.
  if (process.getuid?.() === 0) flags.push("--no-sandbox")
  const chromium = spawn(process.env.CHROME_PATH ?? "chromium", flags, {
    stdio: ["ignore", "ignore", "ignore", "pipe", "pipe"],
    timeout: 120_000,
  })

  const closed = once(chromium, "close")
  const call = connect(chromium)

  // Each has its own window, since a hidden tab draws no frames.
  async function openTab() {
    const { targetId } = await call("Target.createTarget", { url: "about:blank", newWindow: true })
    const { sessionId } = await call("Target.attachToTarget", { targetId, flatten: true })
    const send = (method, params = {}) => call(method, params, sessionId)
    const screen = { width: 1280, height: 800, deviceScaleFactor: 3, mobile: false }
    await send("Emulation.setDeviceMetricsOverride", screen)

    async function run(action, ...values) {
      const expression = `(${action})(...${JSON.stringify(values)})`
      const { result, exceptionDetails } =
        await send("Runtime.evaluate", { expression, awaitPromise: true, returnByValue: true })
      if (exceptionDetails) throw new Error(result.description)
      return result.value
    }

    // This waits for the page, since Chromium may never answer a visit that overtakes another.
    async function visit(address) {
      await send("Page.navigate", { url: new URL(address, `http://127.0.0.1:${server.address().port}`) })
      await run(async () => {
        while (document.readyState !== "complete") await new Promise(resolve => setTimeout(resolve, 10))
      })
    }

    return { visit, run, send, screenshot: async () => (await send("Page.captureScreenshot")).data }
  }

  try {
    await Promise.race([use(openTab), closed.then(() => Promise.reject(new Error("Chromium stopped")))])
  } finally {
    server.close()
    call("Browser.close")
    await closed
    await rm(profile, { recursive: true, force: true, maxRetries: 5 })
  }
}

export const withPage = (address, look) => withBrowser(async openTab => {
  const tab = await openTab()
  await tab.visit(address)
  await look(tab)
})
