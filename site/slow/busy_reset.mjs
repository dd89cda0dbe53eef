#!/usr/bin/env node
// Asks for a picture at each stage of a reset of the graphics, and paints a cloth as one begins.
import assert from 'node:assert/strict'
import { button, close, openPage, waitFor, watchDownloads } from '../test/chromium.mjs?gpu'
import { expectToComeBack, lookWhenStill } from '../test/resets.mjs'

const failure =
  '[...document.querySelectorAll(".toast")].find(it => it.textContent.includes("be made"))'

try {
  const downloads = await watchDownloads()
  const page = await openPage()
  await page.drag(4, [[0, 0], [100, 0]])
  await page.escape()
  const save = await page.aimAt('Save as a picture')
  await save()
  await waitFor('a picture', () => downloads.length > 0)
  const right = downloads.pop()
  const canvases = await lookWhenStill(page)

  async function expectRightOrTold() {
    await waitFor('a picture or a message', () => downloads.length > 0 || page.run(`!!${failure}`))
    for (const hash of downloads.splice(0)) assert.equal(hash, right)
    await page.run(`${failure}?.querySelector("button").click()`)
    await page.until(`!${failure}`)
  }

  await expectToComeBack(page, canvases, save)
  await expectRightOrTold()
  for (const event of ['contextlost', 'contextrestored']) {
    const click = `() => ${button('Save as a picture')}.click()`
    await page.run(`addEventListener("${event}", ${click}, { capture: true, once: true })`)
    await expectToComeBack(page, canvases)
    await expectRightOrTold()
  }

  await expectToComeBack(page, canvases, await page.aimAt('Lagoon'))
} finally {
  await close()
}
