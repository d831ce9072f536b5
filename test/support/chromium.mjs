// Opens the built site in Chromium, for what Stet's page tests can't set up or ask.
import { spawn } from "node:child_process"
import { once } from "node:events"
import { mkdtemp, readFile, rm } from "node:fs/promises"
import { createServer } from "node:http"
import { tmpdir } from "node:os"
import { extname, join } from "node:path"

const types = { ".html": "text/html", ".js": "text/javascript", ".css": "text/css" }

async function serve(request, response) {
  const { pathname } = new URL(request.url, "http://localhost")
  const file = join(process.env.SITE, pathname === "/" ? "index.html" : pathname)
  try {
    const body = await readFile(file)
    response.writeHead(200, { "content-type": types[extname(file)] ?? "text/plain" }).end(body)
  } catch {
    response.writeHead(404).end()
  }
}

// Returns a function that sends a DevTools command, and waits for its answer.
function connect(browser) {
  const waiting = new Map()
  let lastId = 0, unread = ""
  browser.stdio[4].setEncoding("utf8").on("data", text => {
    const messages = (unread + text).split("\0")
    unread = messages.pop()
    for (const message of messages.map(it => JSON.parse(it))) waiting.get(message.id)?.(message)
  })

  return async (method, params = {}, sessionId) => {
    const id = ++lastId
    browser.stdio[3].write(JSON.stringify({ id, method, params, sessionId }) + "\0")
    const { error, result } = await new Promise(resolve => waiting.set(id, resolve))
    if (error) throw new Error(`${method}: ${error.message}`)
    return result
  }
}

export async function withTab(use) {
  const server = createServer(serve).listen(0, "127.0.0.1")
  const profile = await mkdtemp(join(tmpdir(), "profile-"))
  const browser = spawn(
    process.env.CHROME_PATH ?? process.env.CHROME ?? "chromium",
    ["--headless", "--no-sandbox", "--remote-debugging-pipe", `--user-data-dir=${profile}`],
    { stdio: ["ignore", "ignore", "ignore", "pipe", "pipe"], timeout: 300_000 },
  )
  const exit = once(browser, "exit")
  const command = connect(browser)

  async function drive() {
    const { targetId } = await command("Target.createTarget", { url: "about:blank" })
    const { sessionId } = await command("Target.attachToTarget", { targetId, flatten: true })
    const send = (method, params) => command(method, params, sessionId)

    // Calls a function in the page.
    async function run(code, ...values) {
      const expression = `(${code})(...${JSON.stringify(values)})`
      const { result, exceptionDetails } =
        await send("Runtime.evaluate", { expression, awaitPromise: true, returnByValue: true })
      if (exceptionDetails) throw new Error(exceptionDetails.exception.description)
      return result.value
    }

    async function visit(trail) {
      await send("Page.navigate", { url: `http://127.0.0.1:${server.address().port}/?trail=${trail}` })
      await run(async () => {
        while (!document.querySelector("#current")) await new Promise(requestAnimationFrame)
      })
    }

    await use({ send, run, visit })
  }

  try {
    await Promise.race([drive(), exit.then(() => Promise.reject(new Error("Chromium stopped")))])
  } finally {
    command("Browser.close")
    await exit
    server.close()
    await rm(profile, { recursive: true, maxRetries: 5 })
  }
}
