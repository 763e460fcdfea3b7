#!/usr/bin/env node
// On a slow phone, the menu is still being drawn when a second tap on Menu is made.
import { setTimeout as sleep } from "node:timers/promises"
import { launch } from "./chromium.mjs"

const tab = await launch("player")
await tab.resize(390, 664)
await tab.visit()
await tab.choose("Harvest Feast")
await tab.playThreeCups()

await tab.send("Emulation.setCPUThrottlingRate", { rate: 4 })
const place = await tab.find("Menu")
const firstTap = Date.now()
await tab.tap(place, firstTap)
await sleep(900)
await tab.tap(place, firstTap + 900)
await tab.expectThreeCups()
await tab.visit()
await tab.expectThreeCups()
await tab.kill()
