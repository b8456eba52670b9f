#!/usr/bin/env node
// Times the table and a sowing on the built server, with ten years of harvested trials in every
// plot. Each year's all flower at once. It does so again once the pollen reaches their neighbors.
//
//     stet build && slow/harvested.mjs [PLOTS_IN_A_TRIAL]
import assert from "node:assert"
import { setTimeout as sleep } from "node:timers/promises"
import { call, dateIn, onLargestField, openTab, url, waitFor } from "./helpers.mjs"

const size = Number(process.argv[2] ?? 1)
const field = Array.from({ length: 1040 }, (_, i) => ({ row: 1 + Math.floor(i / 26), column: 1 + i % 26 }))

function book(crop_id, plots, sownIn) {
  const [sowing, flowering_start, flowering_end, harvest] = [0, 90, 100, 180].map(day => dateIn(sownIn + day))
  const plan = { name: "A trial", crop_id, plots, sowing, flowering_start, flowering_end, harvest }
  return call("trials/book", { plan, is_sown: sownIn < 0 })
}

// Prints the shortest of three tries. `prepare` returns the work to time.
async function time(what, prepare) {
  const times = []
  for (let i = 0; i < 3; i++) {
    const work = await prepare(i), began = Date.now()
    await work()
    times.push(Date.now() - began)
  }

  console.log(`  ${what}: ${Math.min(...times)} ms`)
}

async function measure({ send, run }, crop_id, plots) {
  await time("the table", async () => {
    await send("Page.navigate", { url: `${url}/crops` })
    await sleep(2000)
    return async () => {
      await run(`document.querySelector("nav a[href='/trials']").click()`)
      await waitFor("table", () => run(`!!document.querySelector("tbody a[href^='/trials/']")`))
    }
  })

  const flagged = await run(`document.querySelector("tbody").innerText.split("Possibly crossed").length - 1`)
  await time("a search", i => async () => {
    await run(`{
      const box = document.querySelector("input[type=search]")
      box.value = "${i % 2 ? "wheat" : "crossed feb 30"}"
      box.dispatchEvent(new Event("input", { bubbles: true }))
    }`)
    await waitFor("result", () => run(`!!document.querySelector("tbody a") == ${i % 2 == 1}`))
  })

  await send("Page.navigate", { url: "about:blank" })
  await time("a sowing", async i => {
    const id = await book(crop_id, [plots[i]], 0)
    const seen = (await call("trials/board", {})).trials.find(it => it.id == id).planting
    return () => call("fieldwork/record_sowing", { id, seen, date: dateIn(0) })
  })

  return flagged
}

await onLargestField(async () => {
  const crop = { name: "Wheat", pollen_distance: 0, rest_days: 0, color: "gold", flowering_margin: 0 }
  const id = await call("crops/add", { crop })
  for (let year = 10; year > 0; year--) {
    for (let i = 0; i < field.length; i += size) await book(id, field.slice(i, i + size), -365 * year)
  }

  const tab = await openTab()
  console.log("With none crossed")
  assert.equal(await measure(tab, id, [field[0], field[2], field[4]]), 0)
  await call("crops/update", { id, change: { was: crop, now: { ...crop, pollen_distance: 2 } } })
  console.log("With all of them crossed")
  assert(await measure(tab, id, [field[6], field[8], field[10]]) > 0)
})
