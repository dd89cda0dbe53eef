#!/usr/bin/env node
// Has the browser lose and restore its canvases, as it does when a graphics driver restarts.
import assert from 'node:assert/strict'
import { setTimeout as sleep } from 'node:timers/promises'
import { button, close, openPage, resetGraphics, waitFor, watchDownloads } from './chromium.mjs?gpu'

try {
  const downloads = await watchDownloads()
  const page = await openPage()

  // A small copy of each canvas on the page.
  const look = () => page.run(`[...document.querySelectorAll("canvas")].map(canvas => {
    const pen = new OffscreenCanvas(48, 48).getContext("2d", { willReadFrequently: true })
    pen.imageSmoothingQuality = "high"
    pen.drawImage(canvas, 0, 0, 48, 48)
    return [...pen.getImageData(0, 0, 48, 48).data]
  })`)

  async function looksLike(canvases) {
    const now = await look()
    return canvases.every((bytes, i) => bytes.every((byte, at) => Math.abs(byte - now[i][at]) <= 16))
  }

  async function lookWhenStill() {
    for (;;) {
      const canvases = await look()
      await sleep(3000)
      if (await looksLike(canvases)) return canvases
    }
  }

  async function picture() {
    await page.click('Save as a picture')
    await waitFor('a picture', () => downloads.length > 0)
    return downloads.pop()
  }

  // `meanwhile` is run once the graphics have gone, which the page may not have heard yet.
  async function expectToComeBack(canvases, meanwhile = () => {}) {
    await page.run('isRestored = false; addEventListener("contextrestored", () => isRestored = true, true)')
    const release = await page.holdUp()
    await resetGraphics()
    const done = meanwhile()
    await sleep(200)
    release()
    await done
    await waitFor('restored canvases', () => page.run('isRestored'))
    await waitFor('all that was painted', () => looksLike(canvases))
  }

  await page.drag(4, [[0, 0], [100, 0]])
  await page.escape()
  const right = await picture()
  const canvases = await lookWhenStill()
  assert.equal(canvases.filter(bytes => bytes.some(byte => byte > 0)).length, 4)
  await expectToComeBack(canvases)
  assert.equal(await picture(), right)

  // A picture that's asked for before it has all come back is right, or is said to have failed.
  const save = await page.aimAt('Save as a picture')
  const failure = '[...document.querySelectorAll(".toast")].find(it => it.textContent.includes("be made"))'
  for (const event of [null, 'contextlost', 'contextrestored']) {
    if (event) await page.run(`addEventListener("${event}", () => ${button('Save as a picture')}.click(), { capture: true, once: true })`)
    await expectToComeBack(canvases, event ? undefined : save)
    await waitFor('a picture or a message', async () => downloads.length > 0 || page.run(`!!${failure}`))
    for (const hash of downloads.splice(0)) assert.equal(hash, right)
    await page.run(`${failure}?.querySelector("button").click()`)
    await page.until(`!${failure}`)
  }

  // A cloth that's painted as the graphics go comes back too, and so does a page with no cloth.
  await expectToComeBack(canvases, await page.aimAt('Lagoon'))
  await page.load()
  await page.escape()
  await expectToComeBack(await lookWhenStill())
} finally {
  await close()
}
