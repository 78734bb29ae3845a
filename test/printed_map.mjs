#!/usr/bin/env node
// Prints the built page to a PDF, and measures the scale bar on the sheet. A page test can't, since
// a browser lays a page out again for paper and runs none of its code meanwhile.
import assert from "node:assert"
import { spawn } from "node:child_process"
import fs from "node:fs"
import http from "node:http"
import os from "node:os"
import path from "node:path"
import { setTimeout as sleep } from "node:timers/promises"
import zlib from "node:zlib"

const types = { ".html": "text/html", ".js": "text/javascript", ".css": "text/css" }
const server = http.createServer((request, response) => {
  const file = path.join(process.env.SITE, request.url === "/" ? "index.html" : request.url)
  if (!fs.existsSync(file)) return response.writeHead(404).end()
  response.writeHead(200, { "content-type": types[path.extname(file)] ?? "" })
  response.end(fs.readFileSync(file))
}).listen(0, "127.0.0.1")

// Chromium's own sandbox won't start in a container, and this opens only our page.
const profile = fs.mkdtempSync(path.join(os.tmpdir(), "printed-map-"))
const chromium = spawn(
  process.env.CHROME_PATH || process.env.CHROME || "chromium",
  ["--headless", "--no-sandbox", "--remote-debugging-pipe", `--user-data-dir=${profile}`],
  { stdio: ["ignore", "ignore", "ignore", "pipe", "pipe"], timeout: 240_000 },
)
const exited = new Promise(resolve => chromium.on("close", resolve))

const waiting = []
let unread = ""
chromium.stdio[4].setEncoding("utf8").on("data", text => {
  const messages = (unread + text).split("\0")
  unread = messages.pop()
  for (const message of messages.map(it => JSON.parse(it))) waiting[message.id]?.(message)
})

async function send(method, params, sessionId) {
  const reply = await Promise.race([exited, new Promise(resolve => {
    const id = waiting.push(resolve) - 1
    chromium.stdio[3].write(JSON.stringify({ id, method, params, sessionId }) + "\0")
  })])
  assert(reply?.result, `${method} failed: ${JSON.stringify(reply)}`)
  return reply.result
}

// The widths of the rectangles that one of a PDF's objects fills with this colour.
function* widthsIn(pdf, object, colour, scale) {
  const [, head, body] = pdf.match(RegExp(`\n${object} 0 obj(.*?) stream\n(.*?)\nendstream`, "s"))
  const drawing = head.includes("Flate") ? zlib.inflateSync(Buffer.from(body, "latin1")) : body
  const saved = []
  let fill = ""
  for (const line of drawing.toString().split("\n")) {
    const words = line.split(" "), operator = words.pop()
    if (operator === "q") saved.push([scale, fill])
    if (operator === "Q") [scale, fill] = saved.pop()
    if (operator === "cm") scale *= words[0]
    if (operator === "rg") fill = words.slice(-3).join(" ")
    if (operator === "re" && fill === colour) yield words[2] * scale
    if (operator === "Do") yield* widthsIn(pdf, words[0].replace("/X", ""), colour, scale)
  }
}

function widthOf(pdf, colour) {
  for (const [, sheet] of pdf.matchAll(/\/Contents (\d+) 0 R/g)) {
    for (const width of widthsIn(pdf, sheet, colour, 1)) return width
  }
  assert.fail(`nothing is drawn in ${colour}`)
}

// The April eruption's map is 84 km wide. Paper is in inches, and each zoom doubles the scale.
async function expectTrueBar(width, [paperWidth, paperHeight], zooms) {
  const { targetId } = await send("Target.createTarget", { url: "about:blank" })
  const { sessionId } = await send("Target.attachToTarget", { targetId, flatten: true })
  const tell = (method, params) => send(method, params, sessionId)
  const run = async expression =>
    (await tell("Runtime.evaluate", { expression, awaitPromise: true })).result.value
  const settle = () => run("new Promise(it => requestAnimationFrame(() => setTimeout(it, 500)))")

  const device = { width, height: 900, deviceScaleFactor: 1, mobile: false }
  await tell("Emulation.setDeviceMetricsOverride", device)
  await tell("Page.navigate", { url: `http://127.0.0.1:${server.address().port}/` })
  while (!await run("document.querySelector('.scale-bar') != null")) await sleep(100)
  await settle()
  for (let i = 0; i < zooms; i++) {
    await run(`document.querySelector("[aria-label='Zoom in']").click()`)
    await settle()
  }

  await run(`document.querySelector(".map").style.background = "#0f0"`)
  await run(`document.querySelector(".scale-bar").style.color = "#f00"`)
  const label = parseFloat(await run("document.querySelector('.scale-bar').textContent"))
  const { data } = await tell("Page.printToPDF", { paperWidth, paperHeight, printBackground: true })
  await send("Target.closeTarget", { targetId })

  const pdf = Buffer.from(data, "base64").toString("latin1")
  const km = widthOf(pdf, "1 0 0") / widthOf(pdf, "0 1 0") * 84 / 2 ** zooms
  const found = `From ${width} px, the bar marked ${label} km spans ${km.toFixed(2)} km.`
  assert(Math.abs(km / label - 1) <= 0.01, found)
}

const a4 = [8.27, 11.69], a5 = [5.83, 8.27], a3Sideways = [16.54, 11.69]

try {
  for (const width of [1300, 390]) await expectTrueBar(width, a4, 0)
  for (const [i, width] of [320, 700, 1100, 1920].entries()) {
    for (const [j, paper] of [a4, a5, a3Sideways].entries()) {
      await expectTrueBar(width, paper, (i + j) % 5)
    }
  }
} finally {
  await send("Browser.close").catch(() => {})
  await exited
  server.close()
  fs.rmSync(profile, { recursive: true, force: true, maxRetries: 5 })
}
