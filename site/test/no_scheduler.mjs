#!/usr/bin/env node
// Saves in a browser that has no `scheduler`, where the page waits a moment in place of being idle.
import assert from 'node:assert/strict'
import { startChromium } from './chromium.mjs'
import { button, openPage, waitFor } from './page.mjs'

const chromium = await startChromium()
try {
  const page = await openPage(chromium, { prelude: 'delete window.scheduler' })
  assert.equal(await page.run('"scheduler" in window'), false)

  async function isSavedIn(repeat) {
    const [cloth, other] = await page.savedShelf()
    return !other && cloth?.ground === 'shea' && cloth.repeat === repeat && cloth.is_pinned
  }

  await page.escape()
  await page.printFlower(4)
  await page.click('Pin')
  await page.click('Shea')
  await waitFor('a pinned flower on Shea', () => isSavedIn('half_drop'), 2)

  await page.click('Mirror')
  await page.load()
  await waitFor('a pinned flower in Mirror', () => isSavedIn('mirror'))
  await page.click('Wear cloth 1, pinned')
  for (const name of ['Shea', 'Mirror', 'Pin']) {
    await waitFor(`a pressed ${name}`, () => page.run(`${button(name)}.ariaPressed === "true"`))
  }
} finally {
  await chromium.close()
}
