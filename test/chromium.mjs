// Opens the built site in Chromium. It's for contrast themes, which Stet's page tests can't turn on.
import { spawn } from "node:child_process"
import { once } from "node:events"
import { mkdirSync, mkdtempSync, readFileSync, rmSync, writeFileSync } from "node:fs"
import { createServer } from "node:http"
import { tmpdir } from "node:os"
import { join } from "node:path"
import { Picture } from "./picture.mjs"

// Calls `use` with a tab that shows the title screen, and closes everything afterward.
export async function withTab(use) {
  const server = createServer(serve).listen(0, "127.0.0.1")
  await once(server, "listening")
  const profile = mkdtempSync(join(tmpdir(), "islands-"))
  const flags = ["--headless", "--remote-debugging-pipe", "--hide-scrollbars", `--user-data-dir=${profile}`]
  if (process.env.STET_NO_BROWSER_SANDBOX) flags.push("--no-sandbox")
  const browser = spawn(process.env.CHROME_PATH || "chromium", flags, {
    stdio: ["ignore", "ignore", "ignore", "pipe", "pipe"],
  })
  const exited = once(browser, "exit")
  const send = connect(browser)
  try {
    const { targetId } = await send("Target.createTarget", { url: "about:blank" })
    const { sessionId } = await send("Target.attachToTarget", { targetId, flatten: true })
    const tab = new Tab((method, params) => send(method, params, sessionId))
    await tab.send("Page.enable")
    await tab.send("Page.addScriptToEvaluateOnNewDocument", { source: `(${dropLongTimers})()` })
    await tab.send("Page.navigate", { url: `http://127.0.0.1:${server.address().port}/` })
    await tab.run(async () => {
      while (!document.querySelector("main")) await new Promise(requestAnimationFrame)
    })
    await use(tab)
  } finally {
    send("Browser.close").catch(() => {})
    await exited
    server.close()
    rmSync(profile, { recursive: true, force: true, maxRetries: 5 })
  }
}

// So no toast fades and no page turns between two pictures, however slow the machine is.
function dropLongTimers() {
  const start = setTimeout
  window.setTimeout = (code, delay, ...args) => delay > 2000 ? 0 : start(code, delay, ...args)
}

function serve(request, response) {
  const file = request.url === "/" ? "index.html" : request.url
  try {
    const body = readFileSync(join(process.env.SITE, file))
    response.writeHead(200, { "content-type": file.endsWith(".js") ? "text/javascript" : "text/html" }).end(body)
  } catch {
    response.writeHead(404).end()
  }
}

// Speaks the DevTools protocol, whose messages are JSON and end with a zero byte.
function connect(browser) {
  const waiting = new Map()
  let lastId = 0, unread = ""
  browser.stdio[4].setEncoding("utf8").on("data", text => {
    const messages = (unread + text).split("\0")
    unread = messages.pop()
    for (const message of messages.map(JSON.parse)) waiting.get(message.id)?.(message)
  })
  return (method, params, sessionId) => new Promise((resolve, reject) => {
    waiting.set(++lastId, ({ result, error }) => error ? reject(Error(`${method}: ${error.message}`)) : resolve(result))
    browser.stdio[3].write(JSON.stringify({ id: lastId, method, params, sessionId }) + "\0")
  })
}

class Tab {
  constructor(send) { this.send = send }

  // Runs a function in the page, and then lets the page draw.
  async run(code, ...args) {
    const { result, exceptionDetails } = await this.send("Runtime.evaluate", {
      expression: `(async () => {
        const result = await (${code})(...${JSON.stringify(args)})
        for (const _ of [1, 2]) await new Promise(requestAnimationFrame)
        return result
      })()`,
      awaitPromise: true,
      returnByValue: true,
    })
    if (exceptionDetails) throw Error(exceptionDetails.exception.description)
    return result.value
  }

  // Presses the control that has this label, or that matches this selector.
  press(target) {
    return this.run(target => {
      const buttons = [...(document.querySelector("dialog[open]") ?? document).querySelectorAll("button")]
      const named = buttons.find(button => (button.ariaLabel ?? button.textContent) === target)
      ;(named ?? document.querySelector(target)).click()
    }, target)
  }

  resize(width, height) {
    return this.send("Emulation.setDeviceMetricsOverride", { width, height, deviceScaleFactor: 1, mobile: false })
  }

  // The theme is "usual", or else a "dark" or a "light" contrast theme.
  async setTheme(theme) {
    await this.send("Emulation.setEmulatedMedia", {
      features: [
        { name: "forced-colors", value: theme === "usual" ? "none" : "active" },
        { name: "prefers-color-scheme", value: theme === "dark" ? "dark" : "light" },
        { name: "prefers-reduced-motion", value: "reduce" },
      ],
    })
    await this.run(() => {})
  }

  // Where each match is, in pixels from the window's top left corner.
  boxes(selector) {
    return this.run(selector => [...document.querySelectorAll(selector)].map(it => it.getBoundingClientRect().toJSON()), selector)
  }

  // Makes the window tall enough for the whole page.
  async showAll(width = 1280) {
    await this.resize(width, 800)
    await this.resize(width, await this.run(() => document.documentElement.scrollHeight))
  }

  // A picture of the window. If it has a name, it's also saved in tmp/screenshots.
  async picture(name) {
    const { data } = await this.send("Page.captureScreenshot", { optimizeForSpeed: true })
    const png = Buffer.from(data, "base64")
    if (name) {
      mkdirSync("tmp/screenshots", { recursive: true })
      writeFileSync(`tmp/screenshots/${name}.png`, png)
    }
    return new Picture(png)
  }
}
