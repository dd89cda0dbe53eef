#!/usr/bin/env node
// Asks for a picture while the last is being made. In a page test, each is made within its click.
import assert from 'node:assert/strict'
import { setTimeout as sleep } from 'node:timers/promises'
import { startChromium } from './chromium.mjs'
import { dash, openPage, waitFor } from './page.mjs'

const chromium = await startChromium()
try {
  const downloads = await chromium.watchDownloads()
  const page = await openPage(chromium, { width: 1440, height: 900, density: 2 })
  await page.printFlower(5)
  const save = await page.aimAt('Save as a picture')
  const mirror = await page.aimAt('Mirror')

  async function downloadsFrom(act, count) {
    await act()
    await waitFor(`${count} pictures`, () => downloads.length >= count)
    return downloads.splice(0).sort()
  }

  async function pictureAfter(name) {
    await page.click(name)
    return (await downloadsFrom(save, 1))[0]
  }

  const pictures = [await pictureAfter('Mirror'), await pictureAfter('Half-drop')]
  const hurry = () => Promise.all([save, mirror, save].map((click, i) => sleep(600 * i).then(click)))
  assert.deepEqual(await downloadsFrom(hurry, 2), pictures.toSorted())

  // However the cloth changes between clicks, and however fast, each gets the one that it saw.
  await page.printFlower(5, dash(60))
  const clicks = [save]
  for (const name of ['Shea', 'Rosette', 'Wear cloth 2']) clicks.push(await page.aimAt(name), save)
  const release = await page.holdUp()
  const clicked = Promise.all(clicks.map(click => click()))
  await sleep(200)
  release()
  const hurried = await downloadsFrom(() => clicked, 4)

  await page.click('Wear cloth 1')
  const calm = [pictures[0], await pictureAfter('Rosette')]
  for (const name of ['Mirror', 'Midnight']) calm.push(await pictureAfter(name))
  assert.equal(new Set(calm).size, 4)
  assert.deepEqual(hurried, calm.toSorted())
} finally {
  await chromium.close()
}
