#!/usr/bin/env node
// Rides the widest flower that the stage allows, and one that uses all the dye, in real time.
// Then it pins the second.
import assert from 'node:assert/strict'
import { startChromium } from './chromium.mjs'
import { hint, openPage, zigzag } from './page.mjs'

const chromium = await startChromium()
try {
  const page = await openPage(chromium)

  async function countsAfterRide() {
    await page.until(`${hint}.includes("riding")`)
    await page.until(`!${hint}.includes("riding")`)
    await page.letSave()
    return (await page.savedShelf()).map(cloth => cloth.flower.times)
  }

  await page.drag(12, [[-489, -399], [489, 399]])
  assert.deepEqual(await countsAfterRide(), [12])
  assert.doesNotMatch(await page.text(), /The dye ran out/)

  await page.drag(12, zigzag)
  assert.deepEqual(await countsAfterRide(), [12, 12])
  assert.match(await page.text(), /The dye ran out/)

  await page.choose(3)
  assert.deepEqual(await countsAfterRide(), [3, 12])

  await page.click('Pin')
  await page.until('document.querySelector(".pin") !== null')
  await page.choose(12)
  await page.until(`${hint}.includes("12 times")`)
  assert.match(await page.run(hint), /^Press, draw one motion/)
  await page.letSave()
  const shelf = await page.savedShelf()
  assert.deepEqual(shelf.map(cloth => [cloth.flower.times, cloth.is_pinned]), [[3, true], [12, false]])
} finally {
  await chromium.close()
}
