#!/usr/bin/env node
// A busy page hears of a press well after it was made. These are made during a shot, by their
// stamps, and heard once it has ended.
import { launch } from "./chromium.mjs"

const tab = await launch("player")
await tab.visit()
const button = await tab.find("Flick")
const ways = {
  mouse: (at) => tab.drag(button, button, at),
  finger: (at) => tab.tap(button, at),
  enter: (at) => tab.press("Enter", at),
  space: (at) => tab.press(" ", at),
  pull: (at) => tab.drag({ x: 100, y: 150 }, { x: 200, y: 150 }, at),
}

// Plays one shot to its end, and gives a time at which it was under way.
async function miss() {
  await tab.click("Reheat")
  await tab.lineUp(10, 90, 60)
  await tab.click("Flick")
  const duringShot = Date.now()
  await tab.expect(".attempts li", ["1. Size 10 boiled away."])
  return duringShot
}

for (const [way, press] of Object.entries(ways)) {
  console.log(way)
  await press(await miss())
  await tab.expect(".attempts b", ["1."])
  await press()
  await tab.expect(".attempts b", ["1.", "2."])
}

// An extension may click with no press, so an earlier one mustn't count against it.
await tab.press(" ", await miss())
await tab.run(() => document.querySelector(".controls .primary").click())
await tab.expect(".attempts b", ["1.", "2."])
await tab.kill()
