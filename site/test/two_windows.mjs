#!/usr/bin/env node
// Saves in one window while another is painting a long cloth. Each window has its own copy of the
// browser's storage, which falls behind while it's busy. In a page test it never does.
import assert from 'node:assert/strict'
import { setTimeout as sleep } from 'node:timers/promises'
import { close, openPage, zigzag } from './chromium.mjs'

const dash = [[0, 0], [100, 0]]

try {
  const a = await openPage()
  await a.drag(4, dash)
  await a.escape()
  await a.load()
  await a.drag(12, zigzag)
  await a.escape()
  const b = await openPage()
  await b.click('Wear cloth 2')

  async function expectShelf(cloths) {
    for (const page of [a, b, a, b]) await page.rest()
    for (const page of [a, b]) {
      const saved = JSON.parse(await page.run('localStorage.cloths'))
      assert.deepEqual(saved.map(it => [it.flower.times, it.ground, it.is_pinned]), cloths)
      assert.equal(await page.run('document.querySelectorAll(".shelf button").length'), cloths.length)
      assert.equal(await page.run('document.querySelectorAll(".pin").length'), cloths.filter(it => it[2]).length)
    }
  }

  const pin = await b.aimAt('Pin')
  for (const [name, isPinned] of [['Shea', true], ['Wear cloth 1', false]]) {
    const click = await a.aimAt(name)
    await Promise.all([click(), sleep(500).then(pin)])
    await expectShelf([[12, 'shea', false], [4, 'lagoon', isPinned]])
  }

  const grounds = []
  for (const name of ['Shea', 'Midnight', 'Saffron', 'Shea']) grounds.push(await a.aimAt(name))
  await pin()
  await b.drag(5, dash)
  await Promise.all([...grounds.map((click, i) => sleep(100 * i).then(click)), sleep(600).then(b.escape)])
  await expectShelf([[5, 'midnight', false], [12, 'shea', false], [4, 'lagoon', true]])
} finally {
  await close()
}
