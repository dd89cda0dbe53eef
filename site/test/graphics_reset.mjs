#!/usr/bin/env node
// After a reset of the graphics, every canvas comes back by itself, and a picture is as it was.
import assert from 'node:assert/strict'
import { startChromium } from './chromium.mjs'
import { openPage, waitFor } from './page.mjs'
import { expectToComeBack, lookWhenStill } from './resets.mjs'

const chromium = await startChromium({ hasGpu: true })
try {
  const downloads = await chromium.watchDownloads()
  const page = await openPage(chromium)
  await page.printFlower(4)
  await page.click('Save as a picture')
  await waitFor('a picture', () => downloads.length === 1)

  const canvases = await lookWhenStill(page)
  assert.equal(canvases.filter(bytes => bytes.some(byte => byte > 0)).length, 4)
  await expectToComeBack(chromium, page, canvases)
  await page.click('Save as a picture')
  await waitFor('another picture', () => downloads.length === 2)
  assert.equal(downloads[1], downloads[0])

  // With no cloth on the ground, there are still the riders, the portrait and a swatch.
  await page.load()
  await page.escape()
  await expectToComeBack(chromium, page, await lookWhenStill(page))
} finally {
  await chromium.close()
}
