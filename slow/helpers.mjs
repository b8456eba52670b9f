// What the slow scripts share: the built server with the largest field, and a tab in Chromium.
import assert from "node:assert"
import { spawn } from "node:child_process"
import { once } from "node:events"
import fs from "node:fs"
import os from "node:os"
import { setTimeout as sleep } from "node:timers/promises"

const port = Number(process.env.PORT ?? 18080)
export const url = `http://127.0.0.1:${port}`
const admin = { email: "admin@example.com", password: "a-long-password" }
export const folder = fs.mkdtempSync(`${os.tmpdir()}/field-plots-`)
const children = []
let cookie = ""

function start(program, args, env = {}) {
  children.push(spawn(program, args, { env: { ...process.env, ...env }, stdio: "ignore", timeout: 600_000 }))
}

export async function waitFor(what, attempt) {
  for (const deadline = Date.now() + 60_000; Date.now() < deadline; await sleep(50)) {
    const found = await attempt().catch(() => false)
    if (found) return found
  }

  throw Error(`there was no ${what} within a minute`)
}

export async function call(name, args) {
  const headers = { "content-type": "application/json", origin: url, cookie, "idempotency-key": crypto.randomUUID() }
  const reply = await fetch(`${url}/_calls/${name}`, { method: "POST", headers, body: JSON.stringify(args) })
  const text = await reply.text()
  assert(reply.ok, `${name}: ${text}`)
  cookie ||= reply.headers.getSetCookie().map(it => it.split(";")[0]).join("; ")
  return text && JSON.parse(text)
}

// Opens a signed-in tab. `send` gives Chromium a command, and `run` evaluates an expression there.
export async function openTab() {
  start("chromium", ["--headless", "--no-sandbox", `--remote-debugging-port=${port + 1}`, `--user-data-dir=${folder}/browser`, "about:blank"])
  const tab = await waitFor("browser", async () => {
    return (await (await fetch(`http://127.0.0.1:${port + 1}/json`)).json()).find(it => it.type == "page")
  })
  const socket = new WebSocket(tab.webSocketDebuggerUrl), waiting = []
  await once(socket, "open")
  socket.onmessage = event => { const { id, result } = JSON.parse(event.data); waiting[id]?.(result) }
  const send = (method, params) => new Promise(resolve => {
    socket.send(JSON.stringify({ id: waiting.push(resolve) - 1, method, params }))
  })
  for (const [name, value] of cookie.split("; ").map(it => it.split("="))) {
    await send("Network.setCookie", { name, value, url, secure: name.startsWith("__") })
  }

  return { send, run: async expression => (await send("Runtime.evaluate", { expression })).result.value }
}

// The date that's this many days from today.
export const dateIn = days => new Date(Date.now() + days * 86_400_000).toISOString().slice(0, 10)

// Runs `work` as the admin of a new farm, and then stops all that it started.
export async function onLargestField(work) {
  try {
    start(process.env.PROGRAM ?? "tmp/main", [], {
      PORT: port, DATA: `${folder}/data`, ADMIN_EMAIL: admin.email, ADMIN_PASSWORD: admin.password,
    })
    await waitFor("server", async () => (await fetch(`${url}/healthz`)).ok)
    await call("account/sign_in", admin)
    const { field } = await call("trials/board", {})
    await call("farm/set_layout", { change: { was: field, now: { ...field, columns: 26, rows: 40 } } })
    await work()
  } finally {
    await Promise.all(children.map(child => child.kill() && once(child, "exit")))
    fs.rmSync(folder, { recursive: true, maxRetries: 10 })
  }
}
