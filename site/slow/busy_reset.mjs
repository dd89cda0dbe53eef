#!/usr/bin/env node
// Asks for a picture at each stage of a reset of the graphics, and paints a cloth as one begins.
import assert from 'node:assert/strict'
import { startChromium } from '../test/chromium.mjs'
import { button, openPage, waitFor } from '../test/page.mjs'
import { expectToComeBack, lookWhenStill } from '../test/resets.mjs'

const failure =
  '[...document.querySelectorAll(".toast")].find(it => it.textContent.includes("be made"))'

const chromium = await startChromium({ hasGpu: true })
try {
  const downloads = await chromium.watchDownloads()
  const page = await openPage(chromium)
  await page.printFlower(4)
  const save = await page.aimAt('Save as a picture')
  await save()
  await waitFor('a picture', () => downloads.length > 0)
  const right = downloads.pop()
  const canvases = await lookWhenStill(page)

  async function expectRightOrTold() {
    await waitFor('a picture or a message', () => downloads.length > 0 || page.run(`!!${failure}`))
    for (const hash of downloads.splice(0)) assert.equal(hash, right)
    await page.run(`${failure}?.querySelector("button").click()`)
    await page.until(`!${failure}`)
  }

  await expectToComeBack(chromium, page, canvases, save)
  await expectRightOrTold()
  for (const event of ['contextlost', 'contextrestored']) {
    const click = `() => ${button('Save as a picture')}.click()`
    await page.run(`addEventListener("${event}", ${click}, { capture: true, once: true })`)
    await expectToComeBack(chromium, page, canvases)
    await expectRightOrTold()
  }

  await expectToComeBack(chromium, page, canvases, await page.aimAt('Lagoon'))
} finally {
  await chromium.close()
}
