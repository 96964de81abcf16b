// Plays the built site in Chromium, for the scripts beside this file. They test what a page test
// can't bring about, such as a double tap.
import { spawn } from "node:child_process"
import { once } from "node:events"
import { mkdtemp, readFile, rm } from "node:fs/promises"
import { createServer } from "node:http"
import { tmpdir } from "node:os"
import { extname, join } from "node:path"
import { setTimeout as sleep } from "node:timers/promises"

const types = { ".html": "text/html", ".js": "text/javascript", ".svg": "image/svg+xml" }

async function serve(folder) {
  const server = createServer(async (request, response) => {
    const { pathname } = new URL(request.url, "http://127.0.0.1")
    const file = join(folder, pathname === "/" ? "index.html" : pathname)
    const body = await readFile(file).catch(() => null)
    response.writeHead(body ? 200 : 404, { "content-type": types[extname(file)] ?? "text/plain" })
    response.end(body)
  })
  await once(server.listen(0, "127.0.0.1"), "listening")
  return server
}

// Returns a function that sends a command of the DevTools protocol, and gives its answer.
function connect(browser) {
  const waiting = new Map()
  let lastId = 0, unread = ""
  browser.stdio[4].setEncoding("utf8").on("data", text => {
    const messages = (unread + text).split("\0")
    unread = messages.pop()
    for (const message of messages.map(JSON.parse)) waiting.get(message.id)?.(message)
  })
  return (method, params = {}, sessionId) => new Promise((resolve, reject) => {
    waiting.set(++lastId, ({ result, error }) =>
      error ? reject(new Error(`${method}: ${error.message}`)) : resolve(result))
    browser.stdio[3].write(JSON.stringify({ id: lastId, method, params, sessionId }) + "\0")
  })
}

// Calls `play` with a function that opens a tab, which has nothing saved.
export async function inChromium(flags, play) {
  const server = await serve(process.env.SITE)
  const profile = await mkdtemp(join(tmpdir(), "cheese-"))

  // Chromium has no sandbox for root. It's only shown this site.
  const sandbox = process.getuid() === 0 ? ["--no-sandbox"] : []
  const browser = spawn(
    process.env.CHROME_PATH ?? "chromium",
    ["--headless", "--remote-debugging-pipe", `--user-data-dir=${profile}`, ...sandbox, ...flags],
    { stdio: ["ignore", "ignore", "ignore", "pipe", "pipe"] },
  )
  const send = connect(browser)
  try {
    await play(window => openTab(send, `http://127.0.0.1:${server.address().port}/`, window), send)
  } finally {
    send("Browser.close")
    await once(browser, "exit")
    server.close()
    await rm(profile, { recursive: true, maxRetries: 5 })
  }
}

async function openTab(sendToBrowser, site, { width, height, isTouch = false }) {
  const { browserContextId } = await sendToBrowser("Target.createBrowserContext")
  const blank = { url: "about:blank", browserContextId }
  const { targetId } = await sendToBrowser("Target.createTarget", blank)
  const { sessionId } = await sendToBrowser("Target.attachToTarget", { targetId, flatten: true })
  const send = (method, params) => sendToBrowser(method, params, sessionId)
  const screen = { width, height, deviceScaleFactor: 1, mobile: isTouch }
  await send("Emulation.setDeviceMetricsOverride", screen)
  await send("Emulation.setTouchEmulationEnabled", { enabled: isTouch })

  // When the latest press ended, in seconds.
  let time = 0

  const tab = {
    send,
    close: () => sendToBrowser("Target.disposeBrowserContext", { browserContextId }),

    // With less motion, a picture depends on nothing but the game.
    setStillness: isStill => send("Emulation.setEmulatedMedia", {
      features: [{ name: "prefers-reduced-motion", value: isStill ? "reduce" : "no-preference" }],
    }),

    // Calls a function in the page.
    async run(code, ...values) {
      const expression = `(${code})(...${JSON.stringify(values)})`
      const { result, exceptionDetails } =
        await send("Runtime.evaluate", { expression, awaitPromise: true, returnByValue: true })
      if (exceptionDetails) throw new Error(result.description)
      return result.value
    },

    drawn: () => tab.run(async () => {
      for (const _ of [1, 2]) await new Promise(requestAnimationFrame)
    }),

    async visit(query) {
      await send("Page.navigate", { url: site + query })
      while (!await tab.run(() => !!document.querySelector("canvas"))) await sleep(20)
      await tab.drawn()
    },

    // Presses buttons by their names, with no pointer.
    choose: (...names) => tab.run(async names => {
      for (const name of names) {
        const isNamed = it => (it.ariaLabel ?? it.textContent.trim()) === name
        Array.from(document.querySelectorAll("button, a")).find(isNamed).click()
        await new Promise(resolve => setTimeout(resolve))
      }
    }, names).then(tab.drawn),

    // Stacks slices that haven't been touched yet, each lying as it was cut.
    async stackRightly(letters) {
      for (const letter of letters) {
        await tab.choose(`Slice ${letter}`)
        const { turn, is_flipped } = (await tab.game()).arrangement.pieces[letter.charCodeAt(0) - 65]
        const flips = is_flipped ? ["Flip"] : []
        await tab.choose(...Array(turn).fill("Turn left"), ...flips, "Stack it")
      }
    },

    // A point of an element, given as shares of its width and height. If that's out of sight, the
    // page is scrolled to put it in the middle.
    pointIn: (selector, across = 0.5, down = 0.5) => tab.run((selector, across, down) => {
      const element = document.querySelector(selector)
      element.scrollIntoViewIfNeeded()
      const { x, y, width, height } = element.getBoundingClientRect()
      return { x: x + across * width, y: y + down * height }
    }, selector, across, down),

    // Makes quick presses, of which all but the first slip a little, as a real hand's do. Each event
    // says when it happened, so they pair up however slow this machine is.
    async press({ x, y }, count = 1) {
      await tab.drawn()
      time = Math.max(time + 1, Date.now() / 1000)
      for (let clickCount = 1; clickCount <= count; clickCount++) {
        const slipped = { x: clickCount > 1 ? x + 3 : x, y: clickCount > 1 ? y + 3 : y }
        for (const [mouseType, touchType, point] of [
          ["mousePressed", "touchStart", { x, y }],
          ["mouseMoved", "touchMove", slipped],
          ["mouseReleased", "touchEnd", slipped],
        ]) {
          const touchPoints = touchType === "touchEnd" ? [] : [point]
          const mouse = { type: mouseType, ...point, button: "left", clickCount }
          await send(isTouch ? "Input.dispatchTouchEvent" : "Input.dispatchMouseEvent", {
            ...(isTouch ? { type: touchType, touchPoints } : mouse),
            timestamp: time += 0.02,
          })
        }

        time += 0.06
        await tab.drawn()
      }
    },

    heading: () => tab.run(() => document.querySelector(".caption h2")?.textContent),
    game: () => tab.run(() => JSON.parse(localStorage.album).games[0]),
  }
  await tab.setStillness(true)
  return tab
}
