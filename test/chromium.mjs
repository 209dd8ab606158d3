// Serves the built site from a subfolder on the loopback address, and runs functions in its page in
// Chromium.
import assert from "node:assert/strict"
import { spawn } from "node:child_process"
import { once } from "node:events"
import { mkdtemp, readFile, rm } from "node:fs/promises"
import { createServer } from "node:http"
import { tmpdir } from "node:os"
import { extname, join } from "node:path"

const types = { ".html": "text/html", ".js": "text/javascript", ".svg": "image/svg+xml" }

const folder = "/games/walk/"
const missing = new Set()

async function serve(request, response) {
  const path = new URL(request.url, "file:").pathname
  const file = join(process.env.SITE, path.slice(folder.length) || "index.html")
  const body = path.startsWith(folder) ? await readFile(file).catch(() => null) : null
  if (!body) missing.add(path)
  response.writeHead(body ? 200 : 404, { "content-type": types[extname(file)] ?? "text/plain" })
  response.end(body)
}

// Gives a function that makes one call of the DevTools protocol.
function connect(chromium) {
  const replies = []
  let unread = ""
  chromium.stdio[4].setEncoding("utf8").on("data", text => {
    const messages = text.split("\0")
    messages[0] = unread + messages[0]
    unread = messages.pop()
    for (const message of messages.map(it => JSON.parse(it))) replies[message.id]?.(message)
  })

  return (method, params, sessionId) => new Promise((resolve, reject) => {
    const id = replies.push(({ result, error }) => error ? reject(error) : resolve(result)) - 1
    chromium.stdio[3].write(JSON.stringify({ id, method, params, sessionId }) + "\0")
  })
}

// This runs first in each page, and leaves helpers there for the scripts' own functions.
function addHelpers() {
  // A script may stop the page's clock, so this keeps the real one.
  const realTimeout = setTimeout
  window.pause = ms => new Promise(resolve => realTimeout(resolve, ms))

  window.until = async find => {
    for (let tries = 0; tries < 2000; tries++) {
      if (find()) return find()
      await pause(5)
    }

    throw new Error(`${find} never held`)
  }

  window.untilDrawn = () => until(() => document.querySelector(".booth"))

  // Finds a control that can be pressed, by its label or by a selector that begins with # or [.
  window.control = name => /^[#[]/.test(name)
    ? document.querySelector(name)
    : [...document.querySelectorAll("button:enabled, label")]
      .find(it => (it.ariaLabel ?? it.textContent) === name)

  // Painting the watercolor is slow, and doesn't change the markup.
  window.skipPainting = () => {
    document.adoptedStyleSheets = [new CSSStyleSheet()]
    document.adoptedStyleSheets[0].replaceSync("html { display: none }")
  }
}

// `work` is given `inProfile(use)`, which makes a browser profile with nothing saved, and gives `use`
// a function that opens a blank tab in it. `prepare` runs in each page before the page's own script.
export async function withChromium(prepare, work) {
  const server = createServer(serve).listen(0, "127.0.0.1")
  await once(server, "listening")
  const profile = await mkdtemp(join(tmpdir(), "walk-away-"))
  const flags = ["--headless", "--remote-debugging-pipe", `--user-data-dir=${profile}`]

  // Chromium can't have its sandbox as root.
  if (process.getuid?.() === 0) flags.push("--no-sandbox")
  const stdio = ["ignore", "ignore", "ignore", "pipe", "pipe"]
  const chromium = spawn(process.env.CHROME_PATH ?? "chromium", flags, { stdio })
  const ended = once(chromium, "exit")
  const call = connect(chromium)
  const site = `http://127.0.0.1:${server.address().port}${folder}`

  async function openTab(context) {
    const target = await call("Target.createTarget", { url: "about:blank", ...context })
    const { sessionId } = await call("Target.attachToTarget", { ...target, flatten: true })
    const send = (method, params) => call(method, params, sessionId)
    await send("Page.enable")
    const source = `(${addHelpers})(); (${prepare})()`
    await send("Page.addScriptToEvaluateOnNewDocument", { source })
    return {
      send,
      visit: market => send("Page.navigate", { url: `${site}#${market}` }),
      close: () => call("Target.closeTarget", target),

      // Returns what `act` does in the page.
      async run(act, argument) {
        const { result, exceptionDetails } = await send("Runtime.evaluate", {
          expression: `(${act})(${JSON.stringify(argument)})`, awaitPromise: true, returnByValue: true,
        })

        if (exceptionDetails) throw new Error(result.description)
        return result.value
      },
    }
  }

  async function inProfile(use) {
    const context = await call("Target.createBrowserContext")
    const result = await use(() => openTab(context))
    await call("Target.disposeBrowserContext", context)
    return result
  }

  try {
    await Promise.race([work(inProfile), ended.then(() => { throw new Error("Chromium ended early") })])
    assert.deepEqual([...missing], [], "the page asked for files that aren't in its folder")
  } finally {
    chromium.kill()
    await ended
    server.close()
    await rm(profile, { recursive: true, force: true, maxRetries: 10 })
  }
}
