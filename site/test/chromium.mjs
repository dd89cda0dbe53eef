// Serves the built page to a real Chromium, for the scripts beside this.
import assert from 'node:assert/strict'
import { spawn } from 'node:child_process'
import { createHash } from 'node:crypto'
import { EventEmitter, once } from 'node:events'
import { mkdtemp, readFile, rm } from 'node:fs/promises'
import { createServer } from 'node:http'
import { tmpdir } from 'node:os'
import { extname, join } from 'node:path'
import { setTimeout as sleep } from 'node:timers/promises'

const { SITE, CHROME, CHROME_PATH, STET_NO_BROWSER_SANDBOX } = process.env
const types = { '.js': 'text/javascript', '.css': 'text/css', '.wasm': 'application/wasm' }

const server = createServer(async (request, response) => {
  if (request.url === '/hold') return server.emit('hold', response)
  const path = request.url === '/' ? '/index.html' : request.url
  const body = await readFile(join(SITE, path)).catch(() => null)
  response.writeHead(body ? 200 : 404, { 'content-type': types[extname(path)] ?? 'text/html' })
  response.end(body)
}).listen(0, '127.0.0.1').unref()

const profile = await mkdtemp(join(tmpdir(), 'busy-page-'))
const sandbox = STET_NO_BROWSER_SANDBOX === '1' ? ['--no-sandbox'] : []

// A script that imports `chromium.mjs?gpu` has its canvases on a GPU, which is done in software.
const gpu = !import.meta.url.endsWith('?gpu') ? [] : [
  '--enable-gpu', '--use-gl=angle', '--use-angle=swiftshader', '--enable-unsafe-swiftshader',
  '--ignore-gpu-blocklist', '--enable-gpu-rasterization', '--disable-gpu-process-crash-limit',
]

const chromium = spawn(
  CHROME_PATH ?? CHROME ?? 'chromium',
  ['--headless', '--remote-debugging-pipe', `--user-data-dir=${profile}`, ...sandbox, ...gpu],
  { stdio: ['ignore', 'ignore', 'ignore', 'pipe', 'pipe'], timeout: 300_000 },
)

const awaitingReply = []
const events = new EventEmitter()
let unread = ''
chromium.stdio[4].on('data', data => {
  const messages = (unread + data).split('\0')
  unread = messages.pop()
  for (const message of messages.map(text => JSON.parse(text))) {
    if (message.method) events.emit(`${message.sessionId} ${message.method}`, message.params)
    else awaitingReply[message.id]?.(message)
  }
})

async function send(sessionId, method, params) {
  const reply = await new Promise(resolve => {
    const id = awaitingReply.push(resolve) - 1
    chromium.stdio[3].write(JSON.stringify({ id, sessionId, method, params }) + '\0')
  })
  assert.ifError(reply.error)
  return reply.result
}

export const resetGraphics = () => send(undefined, 'Browser.crashGpuProcess')

export const hint = 'document.querySelector(".hint p")?.textContent'

export const button = name => `[...document.querySelectorAll("button")]
  .find(it => (it.ariaLabel ?? it.textContent.trim()) === ${JSON.stringify(name)})`

// Ten straight strokes, which at 12 make a cloth that takes seconds to paint.
export const zigzag = Array.from({ length: 11 }, (_, i) => [i % 2 * 300, i * 30])

// Opens a window. At its usual size the stage's middle is at (790, 400), and a unit is one pixel.
export async function openPage({ width = 1280, height = 800, density = 1 } = {}) {
  const target = { url: 'about:blank', newWindow: true }
  const { targetId } = await send(undefined, 'Target.createTarget', target)
  const { sessionId } = await send(undefined, 'Target.attachToTarget', { targetId, flatten: true })
  const tab = (method, params) => send(sessionId, method, params)
  const until = async expression => { while (!await run(expression)) await sleep(100) }
  const mouse = (type, { x, y }, clickCount) =>
    tab('Input.dispatchMouseEvent', { type, x, y, button: 'left', clickCount })

  async function run(expression) {
    const reply = await tab('Runtime.evaluate', { expression, awaitPromise: true, returnByValue: true })
    return reply.result.value
  }

  // A busy page can't say where a button is, so this finds it ahead of time. The function that it
  // returns sends a click at once, and resolves when the page has handled it.
  async function aimAt(name) {
    await until(`${button(name)}?.disabled === false`)
    const box = await run(`${button(name)}.getBoundingClientRect().toJSON()`)
    const place = { x: box.x + box.width / 2, y: box.y + box.height / 2 }
    return () => Promise.all([mouse('mousePressed', place, 1), mouse('mouseReleased', place, 1)])
  }

  const click = async name => (await aimAt(name))()

  // Waits until the page has nothing left to do.
  const rest = () => run('new Promise(done => requestAnimationFrame(() => requestIdleCallback(done))).then(() => {})')

  // Waits for any save that has begun, whose task is ahead of this one.
  const letSave = () => run('scheduler.postTask(() => {}, { priority: "background" })')

  // The places are on the ground. She's still riding when this returns.
  async function drag(times, places) {
    if (await run(`${button(`${times}`)}.ariaPressed`) !== 'true') await click(`${times}`)
    const path = places.map(([x, y]) => ({ x: 790 + x, y: 400 + y }))
    await mouse('mousePressed', path[0])
    for (const place of path) await mouse('mouseMoved', place)
    await mouse('mouseReleased', path.at(-1))
  }

  // Ends a lesson, or prints a flower without waiting for her.
  async function escape() {
    await tab('Input.dispatchKeyEvent', { type: 'keyDown', key: 'Escape', code: 'Escape' })
    await tab('Input.dispatchKeyEvent', { type: 'keyUp', key: 'Escape', code: 'Escape' })
    await rest()
  }

  // Keeps the page as busy as painting would, until the function that this returns is called.
  async function holdUp() {
    const held = once(server, 'hold')
    await run('setTimeout(() => { const it = new XMLHttpRequest(); it.open("GET", "/hold", false); it.send() }, 20)')
    const [response] = await held
    return () => response.end()
  }

  async function load() {
    const loaded = once(events, `${sessionId} Page.loadEventFired`)
    await tab('Page.navigate', { url: `http://127.0.0.1:${server.address().port}/` })
    await loaded
    await until(`${hint}.includes("daisies")`)
  }

  const screen = { width, height, deviceScaleFactor: density, mobile: false }
  await tab('Emulation.setDeviceMetricsOverride', screen)
  await tab('Page.enable')
  await load()
  return { run, until, mouse, aimAt, click, rest, letSave, drag, escape, holdUp, load }
}

// Returns a list that gains the hash of each file that's downloaded from now on.
export async function watchDownloads() {
  const hashes = []
  const downloadPath = join(profile, 'downloads')
  events.on('undefined Browser.downloadProgress', async ({ guid, state }) => {
    if (state !== 'completed') return
    hashes.push(createHash('sha1').update(await readFile(join(downloadPath, guid))).digest('hex'))
  })

  const behavior = { behavior: 'allowAndName', downloadPath, eventsEnabled: true }
  await send(undefined, 'Browser.setDownloadBehavior', behavior)
  return hashes
}

export async function waitFor(what, isDone, seconds = 120) {
  for (const end = Date.now() + seconds * 1000; !await isDone(); await sleep(100)) {
    assert.ok(Date.now() < end, `there should be ${what} by now`)
  }
}

export async function close() {
  server.close()
  chromium.kill()
  await once(chromium, 'exit')
  await rm(profile, { recursive: true, maxRetries: 10 })
}
