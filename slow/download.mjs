#!/usr/bin/env node
// Downloads a large farm from the built server, in Chromium, and checks each row of the file.
// One scientist has all the trials, and each has a full notebook. It takes about two minutes.
//
//     stet build && slow/download.mjs [TRIALS] [CHARACTERS_OF_NOTES]
import assert from "node:assert"
import { spawn } from "node:child_process"
import { once } from "node:events"
import fs from "node:fs"
import os from "node:os"
import { setTimeout as sleep } from "node:timers/promises"

const [count = 10_000, notesSize = 20_000] = process.argv.slice(2).map(Number)
const port = Number(process.env.PORT ?? 18080), url = `http://127.0.0.1:${port}`
const admin = { email: "admin@example.com", password: "a-long-password" }
const folder = fs.mkdtempSync(`${os.tmpdir()}/download-`), children = []
let cookie = ""

function start(program, args, env = {}) {
  children.push(spawn(program, args, { env: { ...process.env, ...env }, stdio: "ignore", timeout: 600_000 }))
}

async function waitFor(what, attempt) {
  for (const deadline = Date.now() + 60_000; Date.now() < deadline; await sleep(50)) {
    const found = await attempt().catch(() => false)
    if (found) return found
  }

  throw Error(`there was no ${what} within a minute`)
}

async function call(name, args) {
  const headers = { "content-type": "application/json", origin: url, cookie, "idempotency-key": crypto.randomUUID() }
  const reply = await fetch(`${url}/_calls/${name}`, { method: "POST", headers, body: JSON.stringify(args) })
  const text = await reply.text()
  assert(reply.ok, `${name}: ${text}`)
  cookie ||= reply.headers.getSetCookie().map(it => it.split(";")[0]).join("; ")
  return text && JSON.parse(text)
}

// Fills the largest field, once for each year to come. Returns the rows that the file should have.
async function fillFarm() {
  await call("account/sign_in", admin)
  const { field } = await call("trials/board", {})
  await call("farm/set_layout", { change: { was: field, now: { ...field, columns: 26, rows: 40 } } })
  const crop = { name: "Wheat", pollen_distance: 0, rest_days: 0, color: "gold", flowering_margin: 0 }
  const crop_id = await call("crops/add", { crop }), rows = []
  for (let i = 0; i < count; i++) {
    const plot = { row: 1 + Math.floor(i / 26) % 40, column: 1 + i % 26 }
    const [sowing, flowering_start, flowering_end, harvest] = [1, 10, 20, 30].map(day => {
      return new Date(Date.now() + (Math.floor(i / 1040) * 365 + day) * 86_400_000).toISOString().slice(0, 10)
    })
    const plan = { name: `T${i}`, crop_id, plots: [plot], sowing, flowering_start, flowering_end, harvest }
    const id = await call("trials/book", { plan, is_sown: false })
    const notes = `=${i},\n`.padEnd(notesSize, "x")
    await call("notebook/save", { id, change: { was: "", now: notes } })
    const plotName = String.fromCharCode(64 + plot.column) + plot.row
    rows.push(`T${i},Wheat,Admin,${plotName},${sowing},${flowering_start},${flowering_end},no,${harvest},Booked,,"'${notes}"`)
  }

  return rows
}

// Returns a function that sends a command to Chromium's tab.
async function openTab() {
  start("chromium", ["--headless", "--no-sandbox", `--remote-debugging-port=${port + 1}`, `--user-data-dir=${folder}/browser`, "about:blank"])
  const tab = await waitFor("browser", async () => {
    return (await (await fetch(`http://127.0.0.1:${port + 1}/json`)).json()).find(it => it.type == "page")
  })
  const socket = new WebSocket(tab.webSocketDebuggerUrl), waiting = []
  await once(socket, "open")
  socket.onmessage = event => { const { id, result } = JSON.parse(event.data); waiting[id]?.(result) }
  return (method, params) => new Promise(resolve => {
    socket.send(JSON.stringify({ id: waiting.push(resolve) - 1, method, params }))
  })
}

async function download() {
  const send = await openTab()
  const run = async expression => (await send("Runtime.evaluate", { expression })).result.value
  for (const [name, value] of cookie.split("; ").map(it => it.split("="))) {
    await send("Network.setCookie", { name, value, url, secure: name.startsWith("__") })
  }

  await send("Browser.setDownloadBehavior", { behavior: "allow", downloadPath: folder })
  await send("Page.navigate", { url: `${url}/trials` })
  const button = `[...document.querySelectorAll("button")].find(it => it.innerText.trim() == "Download")`
  await waitFor("table", () => run(`!!${button}`))
  await sleep(3000)  // The server may have drawn the button before the page's script has started.
  const began = Date.now()
  await run(`${button}.click()`)
  const name = await waitFor("file", async () => fs.readdirSync(folder).find(it => it.endsWith(".csv")))
  console.log(`${name}: ${fs.statSync(`${folder}/${name}`).size} bytes in ${Date.now() - began} ms`)
  return fs.readFileSync(`${folder}/${name}`, "utf8")
}

try {
  start(process.env.PROGRAM ?? "tmp/main", [], {
    PORT: port, DATA: `${folder}/data`, ADMIN_EMAIL: admin.email, ADMIN_PASSWORD: admin.password,
  })
  await waitFor("server", async () => (await fetch(`${url}/healthz`)).ok)
  const expected = (await fillFarm()).sort()
  const rows = (await download()).split("\r\n").slice(1, -1).sort()
  assert(rows.length == count && rows.every((row, i) => row == expected[i]), "the file's rows are wrong")
} finally {
  await Promise.all(children.map(child => child.kill() && once(child, "exit")))
  fs.rmSync(folder, { recursive: true, maxRetries: 10 })
}
