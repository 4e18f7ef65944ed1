// Serves the built site, and opens it in Chromium.
import { spawn } from "node:child_process"
import { once } from "node:events"
import { mkdtempSync, readFileSync, existsSync, rmSync } from "node:fs"
import { createServer } from "node:http"
import { tmpdir } from "node:os"
import { extname, join } from "node:path"

const types = { ".html": "text/html", ".js": "text/javascript", ".css": "text/css" }

function serve(request, response) {
  const file = join(process.env.SITE, request.url === "/" ? "index.html" : request.url)
  if (!existsSync(file)) return response.writeHead(404).end()
  response.writeHead(200, { "content-type": types[extname(file)] ?? "text/plain" })
  response.end(readFileSync(file))
}

// Returns a function that sends a DevTools command, and waits for its result.
function connect(chromium) {
  const waiting = []
  let unread = ""
  chromium.stdio[4].setEncoding("utf8").on("data", text => {
    const messages = (unread + text).split("\0")
    unread = messages.pop()
    for (const message of messages.map(it => JSON.parse(it))) waiting[message.id]?.(message)
  })

  return (method, params, sessionId) => new Promise((resolve, reject) => {
    const id = waiting.push(it => it.error ? reject(Error(it.error.message)) : resolve(it.result)) - 1
    chromium.stdio[3].write(JSON.stringify({ id, method, params, sessionId }) + "\0")
  })
}

export async function withPage(test) {
  const server = createServer(serve).listen(0, "127.0.0.1")
  await once(server, "listening")
  const profile = mkdtempSync(join(tmpdir(), "chromium-"))
  const chromium = spawn(
    process.env.CHROME_PATH ?? process.env.CHROME ?? "chromium",
    ["--headless", "--no-sandbox", "--remote-debugging-pipe", `--user-data-dir=${profile}`],
    { stdio: ["ignore", "ignore", "ignore", "pipe", "pipe"], timeout: 300_000 },
  )

  const command = connect(chromium)
  try {
    const { targetId } = await command("Target.createTarget", { url: "about:blank" })
    const { sessionId } = await command("Target.attachToTarget", { targetId, flatten: true })
    const send = (method, params) => command(method, params, sessionId)

    // Calls a function inside the page.
    async function run(code, ...values) {
      const expression = `(${code})(...${JSON.stringify(values)})`
      const reply = await send("Runtime.evaluate", { expression, awaitPromise: true, returnByValue: true })
      if (reply.exceptionDetails) throw Error(reply.exceptionDetails.exception.description)
      return reply.result.value
    }

    async function waitFor(selector) {
      while (!await run(it => document.querySelector(it) !== null, selector)) {
        await new Promise(resolve => setTimeout(resolve, 20))
      }
    }

    async function visit() {
      await send("Page.navigate", { url: `http://127.0.0.1:${server.address().port}/` })
      await waitFor(".sheet")
    }

    await test({ send, run, waitFor, visit })
  } finally {
    command("Browser.close")
    await once(chromium, "exit")
    server.close()
    rmSync(profile, { recursive: true, force: true, maxRetries: 10 })
  }
}
