// Opens the built site in Chromium, to send it events that a page test can't.
import { spawn } from "node:child_process"
import { once } from "node:events"
import { mkdtemp, readFile, rm } from "node:fs/promises"
import { createServer } from "node:http"
import { tmpdir } from "node:os"
import { extname, join } from "node:path"

const { SITE, CHROME_PATH = "chromium" } = process.env
const types = { ".html": "text/html", ".js": "text/javascript", ".css": "text/css" }

async function serve(request, response) {
  const path = request.url === "/" ? "index.html" : new URL(request.url, "http://site").pathname
  const body = await readFile(join(SITE, path)).catch(() => null)
  response.writeHead(body ? 200 : 404, { "content-type": types[extname(path)] ?? "text/plain" })
  response.end(body)
}

// Gives a function that sends a DevTools command, and waits for its result.
function connect(browser) {
  const waiting = []
  let unread = ""
  browser.stdio[4].setEncoding("utf8").on("data", text => {
    const messages = (unread + text).split("\0")
    unread = messages.pop()
    for (const message of messages.map(JSON.parse)) waiting[message.id]?.(message)
  })

  return (method, params, sessionId) => new Promise((resolve, reject) => {
    const id = waiting.push(({ result, error }) => error ? reject(Error(error.message)) : resolve(result)) - 1
    browser.stdio[3].write(JSON.stringify({ id, method, params, sessionId }) + "\0")
  })
}

export async function withPage(steps) {
  const server = createServer(serve).listen(0, "127.0.0.1")
  await once(server, "listening")
  const profile = await mkdtemp(join(tmpdir(), "tape-"))
  const browser = spawn(
    CHROME_PATH,
    ["--headless", "--no-sandbox", "--remote-debugging-pipe", `--user-data-dir=${profile}`],
    { stdio: ["ignore", "ignore", "ignore", "pipe", "pipe"], timeout: 300_000 },
  )
  const [command, closed] = [connect(browser), once(browser, "close")]
  try {
    const { targetId } = await command("Target.createTarget", { url: "about:blank" })
    const { sessionId } = await command("Target.attachToTarget", { targetId, flatten: true })
    const send = (method, params) => command(method, params, sessionId)
    const run = async expression =>
      (await send("Runtime.evaluate", { expression, awaitPromise: true, returnByValue: true })).result.value
    const frames = async count => {
      for (let i = 0; i < count; i++) await run("new Promise(requestAnimationFrame)")
    }
    const figure = selector =>
      run(`Number(document.querySelector("${selector}")?.textContent.replace(/[^-0-9]/g, ""))`)

    await send("Page.navigate", { url: `http://127.0.0.1:${server.address().port}/` })
    while (await figure("#outside") !== 600) await frames(1)
    await steps({ send, run, frames, figure })
  } finally {
    command("Browser.close")
    await closed
    server.close()
    await rm(profile, { recursive: true, maxRetries: 5 })
  }
}
