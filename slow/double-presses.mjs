#!/usr/bin/env node
// Presses every control on every screen twice, by mouse and by touch. Where one press changes the
// screen or scrolls the page, a double press has to do just the same. Elsewhere it has to do what
// two slow presses do. It takes some minutes:
//
//     stet build --dev && SITE=site/tmp/site slow/double-presses.mjs
import { isDeepStrictEqual } from "node:util"
import { inChromium } from "../test/chromium.mjs"

const windows = [
  { width: 1366, height: 768 },
  { width: 683, height: 650 },
  { width: 390, height: 664, isTouch: true },
  { width: 844, height: 390, isTouch: true },
]

// Each begins with eight slices stacked rightly in Mature No. 7, and C ready to go on top.
const scenes = {
  "the first screen": ["Put the Cheese Back"],
  "an empty hand": [],
  "the last slice in hand": ["Slice C"],
  "a wrong cheese": ["Slice C", "Turn left", "Stack it"],
  "a whole cheese": ["Slice C", "Stack it"],
  "the help": ["How to play"],
}

// Mature No. 8 is half done too, so that the first screen has a list.
async function savedGames(tab) {
  await tab.visit("?cheese=mature-8")
  await tab.stackRightly("A")
  await tab.visit("?cheese=mature-7")
  await tab.stackRightly("C")
  await tab.choose("Slice C", "Take off")
  await tab.stackRightly("EIDFAHGB")
  return tab.run(() => localStorage.album)
}

async function setUp(tab, album, scene) {
  await tab.visit("")
  await tab.run(album => { localStorage.clear(); localStorage.album = album }, album)
  await tab.visit("?cheese=mature-7")
  await tab.choose(...scenes[scene])
  await tab.send("Page.resetNavigationHistory")

  // Numbers the controls, and returns their names.
  return tab.run(() => {
    const within = document.querySelector("dialog[open]") ?? document
    return Array.from(within.querySelectorAll("a, button:enabled"), (control, number) => {
      control.dataset.number = number
      return control.ariaLabel ?? control.textContent
    })
  })
}

// The clock is left out. So is the number of any cheese but the two that are saved, since it's drawn
// at random.
const look = tab => tab.run(() => ({
  screen: {
    address: location.search.replace(/-\d+$(?<!mature-[78])/, "-new"),
    visits: history.length,
    isLit: !!document.querySelector(".night"),
    showsHelp: !!document.querySelector("dialog[open]"),
    scroll: scrollY,
  },
  heading: document.querySelector(".caption h2")?.textContent,
  pressed: Array.from(document.querySelectorAll("[aria-pressed=true]"), it => it.ariaLabel),
  album: localStorage.album.replace(/"played_ms":\d+/g, ""),
}))

async function tryControl(tab, album, scene, number, name) {
  const aim = async () => {
    await setUp(tab, album, scene)
    return tab.pointIn(`[data-number='${number}']`, 0.5, 0.6)
  }

  const point = await aim()
  const before = await look(tab)
  await tab.press(point)
  let expected = await look(tab)

  // Undo stays where it is when the lamp goes off, so it's like any other button there.
  if (name === "Undo" || isDeepStrictEqual(expected.screen, before.screen)) {
    await tab.press(point)
    expected = await look(tab)
  }

  await tab.press(await aim(), 2)
  const actual = await look(tab)
  return Object.keys(actual).filter(part => !isDeepStrictEqual(actual[part], expected[part]))
}

let tried = 0, failed = 0
await Promise.all(windows.map(window => inChromium([], async open => {
  const tab = await open(window)
  const album = await savedGames(tab)
  for (const scene in scenes) {
    for (const [number, name] of (await setUp(tab, album, scene)).entries()) {
      const wrong = await tryControl(tab, album, scene, number, name)
      tried++
      if (wrong.length === 0) continue
      failed++
      console.log(`${window.width} by ${window.height}, ${scene}, ${name}: wrong ${wrong.join(", ")}`)
    }
  }
})))

console.log(`${failed} of ${tried} double presses went wrong.`)
process.exitCode = failed === 0 ? 0 : 1
