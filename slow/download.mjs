#!/usr/bin/env node
// Downloads a large farm from the built server, in Chromium, and checks each row of the file.
// One scientist has all the trials, and each has a full notebook. It takes about two minutes.
//
//     stet build && slow/download.mjs [TRIALS] [CHARACTERS_OF_NOTES]
import assert from "node:assert"
import fs from "node:fs"
import { setTimeout as sleep } from "node:timers/promises"
import { call, dateIn, folder, onLargestField, openTab, url, waitFor } from "./helpers.mjs"

const [count = 10_000, notesSize = 20_000] = process.argv.slice(2).map(Number)

// Fills the largest field, once for each year to come. Returns the rows that the file should have.
async function fillFarm() {
  const crop = { name: "Wheat", pollen_distance: 0, rest_days: 0, color: "gold", flowering_margin: 0 }
  const crop_id = await call("crops/add", { crop }), rows = []
  for (let i = 0; i < count; i++) {
    const plot = { row: 1 + Math.floor(i / 26) % 40, column: 1 + i % 26 }
    const [sowing, flowering_start, flowering_end, harvest] = [1, 10, 20, 30].map(day => dateIn(Math.floor(i / 1040) * 365 + day))
    const plan = { name: `T${i}`, crop_id, plots: [plot], sowing, flowering_start, flowering_end, harvest }
    const id = await call("trials/book", { plan, is_sown: false })
    const notes = `=${i},\n`.padEnd(notesSize, "x")
    await call("notebook/save", { id, change: { was: "", now: notes } })
    const plotName = String.fromCharCode(64 + plot.column) + plot.row
    rows.push(`T${i},Wheat,Admin,${plotName},${sowing},${flowering_start},${flowering_end},no,${harvest},Booked,,"'${notes}"`)
  }

  return rows
}

async function download() {
  const { send, run } = await openTab()
  await send("Browser.setDownloadBehavior", { behavior: "allow", downloadPath: folder })
  await send("Page.navigate", { url: `${url}/trials` })
  const button = `[...document.querySelectorAll("button")].find(it => it.innerText.trim() == "Download")`
  await waitFor("table", () => run(`!!${button}`))
  await sleep(3000)  // The server may have drawn the button before the page's script has started.
  const began = Date.now()
  await run(`${button}.click()`)
  const name = await waitFor("file", async () => fs.readdirSync(folder).find(it => it.endsWith(".csv")))
  console.log(`${name}: ${fs.statSync(`${folder}/${name}`).size} bytes in ${Date.now() - began} ms`)
  return fs.readFileSync(`${folder}/${name}`, "utf8")
}

await onLargestField(async () => {
  const expected = (await fillFarm()).sort()
  const rows = (await download()).split("\r\n").slice(1, -1).sort()
  assert(rows.length == count && rows.every((row, i) => row == expected[i]), "the file's rows are wrong")
})
