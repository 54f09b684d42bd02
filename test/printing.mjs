#!/usr/bin/env node
// Prints the fitting sheet to PDF in Chromium, since a page test isn't split into sheets of paper.
import assert from "node:assert/strict"
import { spawn, spawnSync } from "node:child_process"
import { once } from "node:events"
import fs from "node:fs"
import http from "node:http"
import os from "node:os"
import path from "node:path"
import { setTimeout as sleep } from "node:timers/promises"
import { inflateSync } from "node:zlib"

const { SITE, SKIP_FILE, CHROME, CHROME_PATH } = process.env

const program = [CHROME, CHROME_PATH, "chromium", "chromium-browser", "google-chrome"]
  .find(name => name && spawnSync(name, ["--version"]).status === 0)
if (!program) {
  fs.writeFileSync(SKIP_FILE, "Chromium wasn't found.")
  process.exit(0)
}

const server = http.createServer((request, response) => {
  const file = path.join(SITE, request.url === "/" ? "index.html" : request.url)
  const type = { ".js": "text/javascript", ".css": "text/css" }[path.extname(file)] ?? "text/html"
  if (!fs.existsSync(file)) return response.writeHead(404).end()
  response.writeHead(200, { "content-type": type }).end(fs.readFileSync(file))
}).listen(0, "127.0.0.1")
await once(server, "listening")

// Chromium won't start as root with its own sandbox.
const profile = fs.mkdtempSync(path.join(os.tmpdir(), "printing-"))
const flags = ["--headless", "--remote-debugging-pipe", `--user-data-dir=${profile}`]
const chromium = spawn(program, process.getuid() === 0 ? [...flags, "--no-sandbox"] : flags, {
  stdio: ["ignore", "ignore", "ignore", "pipe", "pipe"],
  timeout: 240_000,
})

const waiting = []
let unread = ""
let sessionId
chromium.stdio[4].setEncoding("utf8").on("data", text => {
  const messages = (unread + text).split("\0")
  unread = messages.pop()
  for (const reply of messages.map(it => JSON.parse(it))) waiting[reply.id]?.(reply)
})

function send(method, params = {}) {
  return new Promise((resolve, reject) => {
    const id = waiting.push(it => it.error ? reject(Error(it.error.message)) : resolve(it.result)) - 1
    chromium.stdio[3].write(JSON.stringify({ id, method, params, sessionId }) + "\0")
  })
}

async function evaluate(expression) {
  return (await send("Runtime.evaluate", { expression, returnByValue: true })).result.value
}

async function until(expression) {
  while (!await evaluate(expression).catch(() => false)) await sleep(50)
}

// Opens the sheet of the example desk, after making some entries and adding some arrangements.
async function openSheet(entries = {}, added = 0) {
  await evaluate("localStorage.clear(); document.body.replaceChildren()")
  await send("Page.navigate", { url: `http://127.0.0.1:${server.address().port}/` })
  await until(`document.querySelector("#stage") !== null`)
  const find = (tag, label) => `[...document.querySelectorAll("${tag}")].find(it =>
    (it.ariaLabel ?? (it.closest("label") ?? it).textContent).startsWith("${label}"))`
  for (const [label, text] of Object.entries(entries)) {
    await evaluate(`${find("input", label)}.select()`)
    await send("Input.insertText", { text })
    await evaluate("document.activeElement.blur()")
  }

  for (let i = 0; i < added; i++) await evaluate(`${find("button", "Add an arrangement")}.click()`)
  await evaluate(`${find("button", "Fitting sheet")}.click()`)
  await until(`document.querySelector("dialog[open] figure") !== null`)
  await until("document.getAnimations().length === 0")
}

// Whether each page has any words in sight. The look hides what's behind a dialog by filling the
// whole page, so only those after the last such fill count. The paper's size is in inches.
async function print([paperWidth, paperHeight]) {
  const pdf = atob((await send("Page.printToPDF", { paperWidth, paperHeight })).data)
  return [...pdf.matchAll(/\/Type \/Page\b.*?\/Contents (\d+)/gs)].map(([, id]) => {
    const [, stream] = pdf.match(RegExp(`\n${id} 0 obj.*?stream\n(.*?)\nendstream`, "s"))
    const drawing = inflateSync(Buffer.from(stream, "latin1")).toString("latin1")
    return /\bT[jJ]\b/.test(drawing.split(/^0 0 \d{3,} \d{3,} re\nf$/m).at(-1))
  })
}

async function expectNoBlankPage(paper) {
  const pages = await print(paper)
  assert.ok(pages.length > 0 && !pages.includes(false), `pages with words, on ${paper}: ${pages}`)
}

const a4 = [8.27, 11.69]
const letter = [8.5, 11]
const overloaded = {
  "Screen name": "EIZO_ColorEdge_PROMINENCE_CG3146_grading_suite_2_left",
  "Weight": "11",
}

try {
  const { targetId } = await send("Target.createTarget", { url: "about:blank" })
  sessionId = (await send("Target.attachToTarget", { targetId, flatten: true })).sessionId

  await openSheet()
  for (const paper of [a4, letter]) assert.deepEqual(await print(paper), [true])

  await openSheet(overloaded)
  assert.equal(await evaluate(`document.querySelectorAll("figure .danger").length`), 3)
  for (const paper of [a4, letter]) await expectNoBlankPage(paper)

  // As the paper shrinks, a short sheet and a long one end at every point of their last page.
  for (const [entries, added] of [[{}, 0], [overloaded, 3]]) {
    await openSheet(entries, added)
    for (let height = 7.5; height >= 4; height -= 0.1) await expectNoBlankPage([a4[0], height])
  }
} finally {
  chromium.stdio[3].end()
  await once(chromium, "exit")
  server.close()
  fs.rmSync(profile, { recursive: true, force: true, maxRetries: 10 })
}
