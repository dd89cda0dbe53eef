#!/usr/bin/env node
// Saves in one window while another is painting a long cloth. Each window has its own copy of the
// browser's storage, which falls behind while it's busy. In a page test it never does.
import assert from 'node:assert/strict'
import { setTimeout as sleep } from 'node:timers/promises'
import { startChromium } from './chromium.mjs'
import { dash, letWindowsAgree, openPage, zigzag } from './page.mjs'

const chromium = await startChromium()
try {
  const a = await openPage(chromium)
  await a.printFlower(4)
  await a.load()
  await a.printFlower(12, zigzag)
  const b = await openPage(chromium)
  await b.click('Wear cloth 2')

  async function expectShelf(cloths) {
    await letWindowsAgree([a, b])
    for (const page of [a, b]) {
      const saved = await page.savedShelf()
      assert.deepEqual(saved.map(it => [it.flower.times, it.ground, it.is_pinned]), cloths)
      assert.equal(await page.run('document.querySelectorAll(".shelf button").length'), cloths.length)
      assert.equal(await page.run('document.querySelectorAll(".pin").length'), cloths.filter(it => it[2]).length)
    }
  }

  const pin = await b.aimAt('Pin')
  for (const [name, isPinned] of [['Shea', true], ['Wear cloth 1', false]]) {
    const click = await a.aimAt(name)
    await Promise.all([click(), sleep(500).then(pin)])
    await expectShelf([[12, 'shea', false], [4, 'lagoon', isPinned]])
  }

  const grounds = []
  for (const name of ['Shea', 'Midnight', 'Saffron', 'Shea']) grounds.push(await a.aimAt(name))
  await pin()
  await b.drag(5, dash())
  await Promise.all([...grounds.map((click, i) => sleep(100 * i).then(click)), sleep(600).then(b.escape)])
  await expectShelf([[5, 'midnight', false], [12, 'shea', false], [4, 'lagoon', true]])
} finally {
  await chromium.close()
}
