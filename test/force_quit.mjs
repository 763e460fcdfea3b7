#!/usr/bin/env node
// Kills a real browser two seconds after the last move, and opens the page in it again.
import { setTimeout as sleep } from "node:timers/promises"
import { launch } from "./chromium.mjs"

let tab = await launch("player")
await tab.visit()
await tab.play(20, -16, 70)

// The browser writes its storage out once in this time, and then not for a minute.
await sleep(8000)
await tab.click("Next dish")
await tab.play(33, 14, 85)
await tab.choose("Harvest Feast")
await tab.playThreeCups()
await tab.click("Mute")

// The second time, nothing has been done but to open the page.
for (let kills = 0; kills < 2; kills++) {
  await sleep(2000)
  await tab.kill()
  tab = await launch("player")
  await tab.visit()
  await tab.expectThreeCups()
  await tab.expect(".tally", ["6 / 48"])
  await tab.expect("[aria-label=Mute][aria-pressed=true]", [""])
}

await tab.kill()
