// Opens the built site in Chromium with a font size of its own, which a page test can't set.
import { spawn } from "node:child_process"
import { once } from "node:events"
import { mkdtempSync, readFileSync, rmSync } from "node:fs"
import { createServer } from "node:http"
import { tmpdir } from "node:os"
import { extname, join } from "node:path"

const types = { ".html": "text/html", ".js": "text/javascript", ".svg": "image/svg+xml" }

// A command takes a moment. Past this, the script fails and names it, instead of hanging silently.
const maxWaitMs = 120_000

async function serve(site) {
  const server = createServer((request, response) => {
    const path = new URL(request.url, "http://site").pathname.replace(/\/$/, "/index.html")
    try {
      const body = readFileSync(join(site, path))
      response.writeHead(200, { "content-type": types[extname(path)] ?? "text/plain" }).end(body)
    } catch {
      response.writeHead(404).end()
    }
  })

  await once(server.listen(0, "127.0.0.1"), "listening")
  return server
}

// Returns a function that sends a command of the DevTools protocol, and waits for its result.
function connect(chromium) {
  const waiting = new Map()
  let unread = "", lastId = 0
  chromium.stdio[4].setEncoding("utf8").on("data", text => {
    const messages = (unread + text).split("\0")
    unread = messages.pop()
    for (const reply of messages.map(it => JSON.parse(it))) waiting.get(reply.id)?.(reply)
  })

  return (method, params, sessionId) => new Promise((resolve, reject) => {
    const id = ++lastId
    const stalled = () => reject(Error(`Chromium never answered ${method} ${JSON.stringify(params)}`))
    setTimeout(stalled, maxWaitMs).unref()
    waiting.set(id, ({ error, result }) => error ? reject(Error(error.message)) : resolve(result))
    chromium.stdio[3].write(JSON.stringify({ id, method, params, sessionId }) + "\0")
  })
}

// Calls `steps` with a tab in a new browser, which has nothing saved.
export async function withTab({ fontSize, hasTouchScreen = false }, steps) {
  const server = await serve(process.env.SITE)
  const profile = mkdtempSync(join(tmpdir(), "pigs-day-"))
  const chromium = spawn(process.env.CHROME_PATH ?? "chromium", [
    "--headless",
    "--no-sandbox",
    "--remote-debugging-pipe",
    `--user-data-dir=${profile}`,
    `--blink-settings=defaultFontSize=${fontSize}`,
  ], { stdio: ["ignore", "ignore", "ignore", "pipe", "pipe"] })

  const exited = once(chromium, "exit")
  const sendTo = connect(chromium)
  try {
    const { targetId } = await sendTo("Target.createTarget", { url: "about:blank" })
    const { sessionId } = await sendTo("Target.attachToTarget", { targetId, flatten: true })
    const send = (method, params) => sendTo(method, params, sessionId)
    await send("Emulation.setTouchEmulationEnabled", { enabled: hasTouchScreen })
    await send("Emulation.setScrollbarsHidden", { hidden: hasTouchScreen })
    await send("Emulation.setEmulatedMedia", {
      features: [{ name: "prefers-reduced-motion", value: "reduce" }],
    })

    // Calls a function in the page, once that has been drawn.
    const run = async (code, ...values) => {
      const { result, exceptionDetails } = await send("Runtime.evaluate", {
        expression: `new Promise(requestAnimationFrame).then(() => (${code})(...${JSON.stringify(values)}))`,
        awaitPromise: true,
        returnByValue: true,
      })

      if (exceptionDetails) throw Error(exceptionDetails.exception.description)
      return result.value
    }

    await steps({
      run,
      resize: (width, height) =>
        send("Emulation.setDeviceMetricsOverride", { width, height, deviceScaleFactor: 1, mobile: false }),
      async visit(id, ready = ".board") {
        await send("Page.navigate", { url: `http://127.0.0.1:${server.address().port}/?case=${id}` })
        while (!await run(selector => document.querySelector(selector) !== null, ready));
      },
    })
  } finally {
    sendTo("Browser.close")
    await exited
    server.close()
    rmSync(profile, { recursive: true, force: true, maxRetries: 10 })
  }
}
