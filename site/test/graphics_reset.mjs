#!/usr/bin/env node
// Has the browser lose and restore its canvases, as it does when a graphics driver restarts.
import assert from 'node:assert/strict'
import { setTimeout as sleep } from 'node:timers/promises'
import { close, openPage, resetGraphics, waitFor, watchDownloads } from './chromium.mjs?gpu'

try {
  const downloads = await watchDownloads()
  const page = await openPage()
  await page.run('restored = 0; addEventListener("contextrestored", () => restored++, true)')

  // A small copy of each canvas on the page.
  const look = () => page.run(`[...document.querySelectorAll("canvas")].map(canvas => {
    const pen = new OffscreenCanvas(48, 48).getContext("2d", { willReadFrequently: true })
    pen.imageSmoothingQuality = "high"
    pen.drawImage(canvas, 0, 0, 48, 48)
    return [...pen.getImageData(0, 0, 48, 48).data]
  })`)

  async function looksLike(canvases) {
    const now = await look()
    return canvases.every((bytes, i) => bytes.every((byte, at) => Math.abs(byte - now[i][at]) <= 16))
  }

  async function lookWhenStill() {
    for (;;) {
      const canvases = await look()
      await sleep(3000)
      if (await looksLike(canvases)) return canvases
    }
  }

  async function picture() {
    await page.click('Save as a picture')
    await waitFor('a picture', () => downloads.length > 0)
    return downloads.pop()
  }

  async function expectToComeBack(canvases) {
    await page.run('restored = 0')
    await resetGraphics()
    await waitFor('restored canvases', () => page.run('restored > 0'))
    await waitFor('all that was painted', () => looksLike(canvases))
  }

  await page.drag(4, [[0, 0], [100, 0]])
  await page.escape()
  const right = await picture()
  const canvases = await lookWhenStill()
  assert.equal(canvases.filter(bytes => bytes.some(byte => byte > 0)).length, 4)
  await expectToComeBack(canvases)
  assert.equal(await picture(), right)
} finally {
  await close()
}
