#!/usr/bin/env node
// Draws a loop while the page is too busy to listen. The browser then hands over all the moves in
// one event, which no step of a page test can bring about.
import assert from 'node:assert/strict'
import { setTimeout as sleep } from 'node:timers/promises'
import { startChromium } from './chromium.mjs'
import { hint, openPage } from './page.mjs'

// Returns what the page saved for a loop through those places, which are in the window's pixels.
async function drawWhileBusy(page, path) {
  const { run, until, mouse, letSave } = page
  await mouse('mousePressed', path[0])
  const busy = run('for (const end = Date.now() + 2000; Date.now() < end;);')
  await sleep(200)
  await Promise.all([busy, ...path.map(place => mouse('mouseMoved', place))])
  await mouse('mouseReleased', path.at(-1))
  await until(`!${hint}.includes("Come back")`)
  await letSave()
  return page.savedShelf()
}

const chromium = await startChromium()
try {
  const petals = Array.from({ length: 101 }, (_, i) => {
    const angle = 2 * Math.PI * i / 100, radius = 150 + 20 * Math.sin(6 * angle)
    return { x: radius * Math.cos(angle), y: radius * Math.sin(angle) }
  })

  const page = await openPage(chromium)
  const cloths = await drawWhileBusy(page, petals.map(({ x, y }) => ({ x: x + 790, y: y + 400 })))
  assert.equal(cloths.length, 1, 'the loop should have become a cloth')

  // The last few places are inside the red ring.
  for (const { x, y } of petals.slice(0, -4)) {
    const wasSeen = cloths[0].strokes[0].some(seen => Math.hypot(seen.x - x, seen.y - y) < 0.2)
    assert.ok(wasSeen, `she should have been led through (${x}, ${y})`)
  }
} finally {
  await chromium.close()
}
