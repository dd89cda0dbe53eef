#!/usr/bin/env node
// Makes each kind of change in a window that's too busy to hear it, while another window saves
// several times. Both windows' changes have to be kept.
import assert from 'node:assert/strict'
import { setTimeout as sleep } from 'node:timers/promises'
import { startChromium } from './chromium.mjs'
import { dash, letWindowsAgree, openPage } from './page.mjs'

const chromium = await startChromium()
try {
  const other = await openPage(chromium)
  await other.printFlower(4, dash(60))
  const busy = await openPage(chromium)
  await busy.printFlower(4, dash(60))
  let isPinned = false

  // The other window's cloth is always the last, and the busy one works on the first.
  async function check(name, act, isKept) {
    const togglePin = await other.aimAt('Pin')
    const release = await busy.holdUp()
    const acted = act()
    await sleep(200)
    for (let i = 0; i < 3; i++) {
      await togglePin()
      await other.rest()
      isPinned = !isPinned
    }

    await sleep(300)
    release()
    await acted
    await letWindowsAgree([busy, other])
    const shelf = await other.savedShelf()
    assert.equal(shelf.at(-1).is_pinned, isPinned, `${name} undid the other window's save`)
    assert.ok(isKept(shelf[0], shelf), `${name} wasn't saved`)
  }

  await check('Ground', await busy.aimAt('Shea'), it => it.ground === 'shea')
  await check('Repeat', await busy.aimAt('Mirror'), it => it.repeat === 'mirror')
  await check('Pin', await busy.aimAt('Pin'), it => it.is_pinned)
  await check('Unpinning', await busy.aimAt('Pin'), it => !it.is_pinned)
  await check('Wearing', await busy.aimAt('Wear cloth 1'), it => it.last_used === 3)

  await busy.choose(3)
  await check('A count', busy.escape, it => it.flower.times === 3)
  await busy.drag(3, dash(60))
  await check('A new cloth', busy.escape, (_, shelf) => shelf.length === 3)

  const rosette = await busy.aimAt('Rosette')
  const restyleAndReload = () => Promise.all([rosette(), busy.load()])
  await check('Repeat and a reload', restyleAndReload, it => it.repeat === 'rosette')
  await busy.drag(3, dash(60))
  await check('A new cloth and a reload', busy.load, (_, shelf) => shelf.length === 4)

  // A page that's closing can't warn that storage is full, so the one after the reload has to.
  await other.run('location = "about:blank"')
  await busy.run(`for (let text = "", size = 2 ** 23; size >= 1; size /= 2) {
    try { text = localStorage.filler = text + " ".repeat(size) } catch {}
  }`)
  await busy.drag(3, dash(60))
  await busy.load()
  await busy.rest()
  assert.match(await busy.text(), /couldn't be saved/)
  await busy.run('localStorage.removeItem("filler")')
  await busy.click('Try again')
  await busy.rest()
  assert.equal((await busy.savedShelf()).length, 5)
} finally {
  await chromium.close()
}
