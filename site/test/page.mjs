// Opens the page in a window of Chromium's, and does there what a person would.
import assert from 'node:assert/strict'
import { once } from 'node:events'
import { setTimeout as sleep } from 'node:timers/promises'

export const hint = 'document.querySelector(".hint p")?.textContent'

export const button = name => `[...document.querySelectorAll("button")]
  .find(it => (it.ariaLabel ?? it.textContent.trim()) === ${JSON.stringify(name)})`

export const dash = (length = 100) => [[0, 0], [length, 0]]

// Ten straight strokes, which at 12 make a cloth that takes seconds to paint.
export const zigzag = Array.from({ length: 11 }, (_, i) => [i % 2 * 300, i * 30])

// Opens a window. At its usual size the stage's middle is at (790, 400), and a unit is one pixel.
// `prelude` is a script that runs before the page's own, each time that it loads.
export async function openPage(chromium, { width = 1280, height = 800, density = 1, prelude } = {}) {
  const { server, send, events } = chromium
  const target = { url: 'about:blank', newWindow: true }
  const { targetId } = await send(undefined, 'Target.createTarget', target)
  const { sessionId } = await send(undefined, 'Target.attachToTarget', { targetId, flatten: true })
  const tab = (method, params) => send(sessionId, method, params)
  const until = async expression => { while (!await run(expression)) await sleep(100) }
  const mouse = (type, { x, y }, clickCount) =>
    tab('Input.dispatchMouseEvent', { type, x, y, button: 'left', clickCount })

  async function run(expression) {
    const reply = await tab('Runtime.evaluate', { expression, awaitPromise: true, returnByValue: true })
    return reply.result.value
  }

  // A busy page can't say where a button is, so this finds it ahead of time. The function that it
  // returns sends a click at once, and resolves when the page has handled it.
  async function aimAt(name) {
    await until(`${button(name)}?.disabled === false`)
    const box = await run(`${button(name)}.getBoundingClientRect().toJSON()`)
    const place = { x: box.x + box.width / 2, y: box.y + box.height / 2 }
    return () => Promise.all([mouse('mousePressed', place, 1), mouse('mouseReleased', place, 1)])
  }

  const click = async name => (await aimAt(name))()

  // Waits until the page has nothing left to do.
  const rest = () => run('new Promise(done => requestAnimationFrame(() => requestIdleCallback(done))).then(() => {})')

  // Waits for any save that has begun, whose task is ahead of this one.
  const letSave = () => run('scheduler.postTask(() => {}, { priority: "background" })')

  // The shelf as this window finds it in storage, newest first.
  const savedShelf = async () => JSON.parse(await run('localStorage.cloths') ?? '[]')

  const text = () => run('document.body.textContent')

  const choose = times => click(`${times}`)

  // The places are on the ground. She's still riding when this returns.
  async function drag(times, places) {
    if (await run(`${button(`${times}`)}.ariaPressed`) !== 'true') await choose(times)
    const path = places.map(([x, y]) => ({ x: 790 + x, y: 400 + y }))
    await mouse('mousePressed', path[0])
    for (const place of path) await mouse('mouseMoved', place)
    await mouse('mouseReleased', path.at(-1))
  }

  // Ends a lesson, or prints a flower without waiting for her.
  async function escape() {
    await tab('Input.dispatchKeyEvent', { type: 'keyDown', key: 'Escape', code: 'Escape' })
    await tab('Input.dispatchKeyEvent', { type: 'keyUp', key: 'Escape', code: 'Escape' })
    await rest()
  }

  async function printFlower(times, places = dash()) {
    await drag(times, places)
    await escape()
  }

  // Keeps the page as busy as painting would, until the function that this returns is called.
  async function holdUp() {
    const held = once(server, 'hold')
    await run('setTimeout(() => { const it = new XMLHttpRequest(); it.open("GET", "/hold", false); it.send() }, 20)')
    const [response] = await held
    return () => response.end()
  }

  async function load() {
    const loaded = once(events, `${sessionId} Page.loadEventFired`)
    await tab('Page.navigate', { url: `http://127.0.0.1:${server.address().port}/` })
    await loaded
    await until(`${hint}.includes("daisies")`)
  }

  const screen = { width, height, deviceScaleFactor: density, mobile: false }
  await tab('Emulation.setDeviceMetricsOverride', screen)
  await tab('Page.enable')
  if (prelude) await tab('Page.addScriptToEvaluateOnNewDocument', { source: prelude })
  await load()
  return {
    run, until, mouse, aimAt, click, rest, letSave, savedShelf, text, choose, drag, escape,
    printFlower, holdUp, load,
  }
}

// The first round lets each window finish its own save. One may do that after another has rested,
// so the second lets each hear what the rest saved.
export async function letWindowsAgree(pages) {
  for (const page of [...pages, ...pages]) await page.rest()
}

export async function waitFor(what, isDone, seconds = 120) {
  for (const end = Date.now() + seconds * 1000; !await isDone(); await sleep(100)) {
    assert.ok(Date.now() < end, `there should be ${what} by now`)
  }
}
