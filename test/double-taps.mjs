#!/usr/bin/env node
// Double taps, and double clicks that slip, which a page test can't make.
// Mature No. 7 is E, I, D, F, A, H, G, B, C.
import assert from "node:assert/strict"
import { inChromium } from "./chromium.mjs"

const stackedPieces = ({ arrangement }) => arrangement.stacked.map(spot => arrangement.pieces[spot])

async function onCard(open) {
  const tab = await open({ width: 844, height: 390, isTouch: true })
  await tab.visit("?cheese=mature-7")
  await tab.stackRightly("EID")
  const before = await tab.game()
  await tab.visit("")
  await tab.press(await tab.pointIn("[aria-label='Play Mature']", 0.1, 0.15), 2)
  assert.equal(await tab.heading(), "Slice D is on top")
  assert.deepEqual(await tab.game(), before)

  await tab.press(await tab.pointIn(".stage canvas"), 2)
  assert.equal(await tab.heading(), "Slice D over slice I")
  assert.deepEqual(stackedPieces(await tab.game()).map(it => it.is_flipped), [false, false, true])
  await tab.close()
}

async function inStack(open) {
  const tab = await open({ width: 390, height: 664, isTouch: true })
  await tab.visit("?cheese=mature-7")
  await tab.stackRightly("EIDFAH")
  const { arrangement } = await tab.game()
  for (const letter of "EIDFAH") {
    await tab.run(() => scrollTo(0, document.body.scrollHeight))
    await tab.press(await tab.pointIn(`.slab[aria-label='Slice ${letter}'] canvas`, 0.5, 0.7), 2)
    assert.match(await tab.heading(), new RegExp(`^Slice ${letter} o`))
    await tab.press(await tab.pointIn(".controls .primary"))
    assert.equal(await tab.heading(), "Slice H is on top")
    assert.deepEqual((await tab.game()).arrangement, arrangement)
  }

  await tab.stackRightly("GBC")
  assert.match(await tab.run(() => document.querySelector(".prize h2").textContent), /^Gold/)
  await tab.close()
}

// Just off the board's middle, a slip of a few pixels is enough to turn the slice in hand.
async function withSlips(open, isTouch) {
  const tab = await open({ width: 390, height: 664, isTouch })
  await tab.visit("?cheese=mature-7")
  await tab.stackRightly("EIDFAHGB")
  const { arrangement } = await tab.game()
  const middle = await tab.pointIn(".stage canvas")
  const aim = { x: middle.x + 11, y: middle.y - 11 }
  for (const count of [2, 3, 4]) {
    const { y } = await tab.pointIn(".slab[aria-label='Slice B'] canvas")
    await tab.run(by => scrollBy(0, by), y - aim.y)
    await tab.press(aim, count)
    assert.equal(await tab.heading(), "Slice B over slice G")
    assert.deepEqual((await tab.game()).arrangement, arrangement)
  }

  const turnOfB = async () => (await tab.game()).arrangement.pieces[1].turn
  await tab.press(await tab.pointIn("[aria-label='Turn right']"), 5)
  assert.equal(await turnOfB(), 5)
  await tab.close()
}

await inChromium([], async open => {
  await onCard(open)
  await inStack(open)
  for (const isTouch of [true, false]) await withSlips(open, isTouch)
})
