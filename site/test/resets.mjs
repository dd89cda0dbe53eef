// Has the browser lose and restore its canvases, as it does when a graphics driver restarts.
import { setTimeout as sleep } from 'node:timers/promises'
import { waitFor } from './page.mjs'

// A small copy of each canvas on the page.
const look = page => page.run(`[...document.querySelectorAll("canvas")].map(canvas => {
  const pen = new OffscreenCanvas(48, 48).getContext("2d", { willReadFrequently: true })
  pen.imageSmoothingQuality = "high"
  pen.drawImage(canvas, 0, 0, 48, 48)
  return [...pen.getImageData(0, 0, 48, 48).data]
})`)

async function looksLike(page, canvases) {
  const now = await look(page)
  return canvases.every((bytes, i) => bytes.every((byte, at) => Math.abs(byte - now[i][at]) <= 16))
}

export async function lookWhenStill(page) {
  for (;;) {
    const canvases = await look(page)
    await sleep(3000)
    if (await looksLike(page, canvases)) return canvases
  }
}

// `meanwhile` is run once the graphics have gone, which the page may not have heard yet.
export async function expectToComeBack(chromium, page, canvases, meanwhile = () => {}) {
  await page.run(`isRestored = false
    addEventListener("contextrestored", () => isRestored = true, true)`)
  const release = await page.holdUp()
  await chromium.resetGraphics()
  const done = meanwhile()
  await sleep(200)
  release()
  await done
  await waitFor('restored canvases', () => page.run('isRestored'))
  await waitFor('all that was painted', () => looksLike(page, canvases))
}
