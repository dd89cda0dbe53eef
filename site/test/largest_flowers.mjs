#!/usr/bin/env node
// Rides the widest flower that the stage allows, and one that uses all the dye, in real time.
// Then it pins the second.
import assert from 'node:assert/strict'
import { close, hint, openPage } from './chromium.mjs'

try {
  const { run, until, mouse, letSave } = await openPage()
  const choose = times => run(`document.querySelectorAll(".times button")[${times - 1}].click()`)

  async function savedCounts() {
    await until(`${hint}.includes("riding")`)
    await until(`!${hint}.includes("riding")`)
    await letSave()
    return JSON.parse(await run('localStorage.cloths')).map(cloth => cloth.flower.times)
  }

  async function draw(path) {
    await mouse('mousePressed', path[0])
    for (const place of path) await mouse('mouseMoved', place)
    await mouse('mouseReleased', path.at(-1))
  }

  await choose(12)
  await draw([{ x: 301, y: 1 }, { x: 1279, y: 799 }])
  assert.deepEqual(await savedCounts(), [12])
  assert.doesNotMatch(await run('document.body.textContent'), /The dye ran out/)

  await draw(Array.from({ length: 11 }, (_, i) => ({ x: 790 + i % 2 * 300, y: 400 + i * 30 })))
  assert.deepEqual(await savedCounts(), [12, 12])
  assert.match(await run('document.body.textContent'), /The dye ran out/)

  await choose(3)
  assert.deepEqual(await savedCounts(), [3, 12])

  await run('document.querySelector(".cloths header button").click()')
  await until('document.querySelector(".pin") !== null')
  await choose(12)
  await until(`${hint}.includes("12 times")`)
  assert.match(await run(hint), /^Press, draw one motion/)
  await letSave()
  const shelf = JSON.parse(await run('localStorage.cloths'))
  assert.deepEqual(shelf.map(cloth => [cloth.flower.times, cloth.is_pinned]), [[3, true], [12, false]])
} finally {
  await close()
}
