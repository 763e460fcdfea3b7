#!/usr/bin/env node
// A page test can't right click while a button is down, or hold Ctrl over a turn of the wheel.
import { launch } from "./chromium.mjs"

const tab = await launch("player")
await tab.resize(1280, 800)
await tab.visit()
const middle = await tab.run(() => {
  const box = document.querySelector("canvas").getBoundingClientRect()
  return { x: box.x + box.width / 2, y: box.y + box.height / 2 }
})
const mouse = (type, more) => tab.send("Input.dispatchMouseEvent", { type, ...middle, ...more })

// A right click gives up a pull.
const y = middle.y + 200
await mouse("mousePressed", { button: "left", buttons: 1, clickCount: 1 })
await mouse("mouseMoved", { y, button: "left", buttons: 1 })
await tab.expect(".dial b", ["20", "-90°", "100%"])
await mouse("mousePressed", { y, button: "right", buttons: 3, clickCount: 1 })
await mouse("mouseReleased", { y, button: "right", buttons: 1, clickCount: 1 })
await mouse("mouseReleased", { y, button: "left", buttons: 0, clickCount: 1 })
await tab.expect(".dial b", ["20", "0°", "70%"])
await tab.expect(".attempts li", ["No flicks yet."])

// A turn with Ctrl is the browser's zoom. If it counted, the turn after it would end on 21.
const ctrl = 2
for (let turns = 0; turns < 3; turns++) await mouse("mouseWheel", { deltaX: 0, deltaY: -20 })
await tab.expect(".dial b", ["21", "0°", "70%"])
await mouse("mouseWheel", { deltaX: 0, deltaY: -100, modifiers: ctrl })
await mouse("mouseWheel", { deltaX: 0, deltaY: 100 })
await tab.expect(".dial b", ["20", "0°", "70%"])
await tab.kill()
