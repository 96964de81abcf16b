#!/usr/bin/env node
// Ends Chromium's GPU process, which wipes every canvas, as a reset of the graphics driver does.
import assert from "node:assert/strict"
import { setTimeout as sleep } from "node:timers/promises"
import { inChromium } from "./chromium.mjs"

// The canvases are drawn by a GPU that's made of software.
const flags = [
  "--use-angle=swiftshader", "--ignore-gpu-blocklist", "--disable-gpu-process-crash-limit",
]

// Each canvas's pixels, once it has been shrunk to 16 by 16.
const pictures = tab => tab.run(() => Array.from(document.querySelectorAll("canvas"), canvas => {
  const pen = new OffscreenCanvas(16, 16).getContext("2d", { willReadFrequently: true })
  pen.drawImage(canvas, 0, 0, 16, 16)
  return Array.from(pen.getImageData(0, 0, 16, 16).data)
}))

// The rest of what the player would miss: the words, the buttons' states and the saved game.
const state = tab => tab.run(() => [document.body.innerHTML, localStorage.album])

async function expectToOutlastReset(tab, sendToBrowser, pictureCount) {
  const [before, stateBefore] = [await pictures(tab), await state(tab)]
  assert.equal(before.length, pictureCount)
  assert.ok(before.every(pixels => pixels.some(level => level > 0)), "a picture began blank")

  await tab.run(() => {
    window.restored ?? document.addEventListener("contextrestored", () => restored++, true)
    window.restored = 0
  })
  await sendToBrowser("Browser.crashGpuProcess")
  for (let waited = 0; await tab.run(() => restored) < pictureCount; waited += 100) {
    assert.ok(waited < 60_000, "the browser didn't lose and restore every canvas")
    await sleep(100)
  }

  await tab.drawn()
  const after = await pictures(tab)
  const isSame = (pixels, at) => pixels.every((level, place) => level === after[at][place])
  assert.deepEqual(before.map(isSame), Array(pictureCount).fill(true), await tab.heading())
  assert.deepEqual(await state(tab), stateBefore)
}

// Every screen is tried in one tab, so a picture also has to outlast more than one reset.
await inChromium(flags, async (open, sendToBrowser) => {
  const tab = await open({ width: 1000, height: 600 })
  const expectBack = pictureCount => expectToOutlastReset(tab, sendToBrowser, pictureCount)
  await tab.visit("")
  await expectBack(5)

  // Here the accident plays first, and ends in the same picture.
  const landed = String(await pictures(tab))
  await tab.setStillness(false)
  await tab.choose("Roll the cheese down the hill again")
  while (String(await pictures(tab)) !== landed) await sleep(100)
  await sleep(2000)
  await expectBack(5)
  await tab.setStillness(true)

  await tab.visit("?cheese=mild-7")
  await expectBack(6)
  await tab.stackRightly("EC")
  await tab.choose("Slice B")
  await expectBack(6)
  assert.equal(await tab.heading(), "Slice B over slice C")
  await tab.choose("Undo")
  assert.equal(await tab.heading(), "Slice C over slice E")

  // The board, a pile and three loose slices.
  await tab.choose("Stack it", "Set aside")
  await expectBack(5)

  await tab.choose("Pile E-C", "Stack it")
  await tab.stackRightly("BDA")
  assert.equal(await tab.heading(), "The cheese is whole again!")
  await expectBack(6)
})
