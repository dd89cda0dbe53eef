// Serves the built page to a real Chromium, for the scripts beside this.
import assert from 'node:assert/strict'
import { spawn } from 'node:child_process'
import { once } from 'node:events'
import { mkdtemp, readFile, rm } from 'node:fs/promises'
import { createServer } from 'node:http'
import { tmpdir } from 'node:os'
import { extname, join } from 'node:path'
import { setTimeout as sleep } from 'node:timers/promises'

const { SITE, CHROME, CHROME_PATH, STET_NO_BROWSER_SANDBOX } = process.env
const types = { '.js': 'text/javascript', '.css': 'text/css', '.wasm': 'application/wasm' }

const server = createServer(async (request, response) => {
  const path = request.url === '/' ? '/index.html' : request.url
  const body = await readFile(join(SITE, path)).catch(() => null)
  response.writeHead(body ? 200 : 404, { 'content-type': types[extname(path)] ?? 'text/html' })
  response.end(body)
}).listen(0, '127.0.0.1').unref()

const profile = await mkdtemp(join(tmpdir(), 'busy-page-'))
const sandbox = STET_NO_BROWSER_SANDBOX === '1' ? ['--no-sandbox'] : []
const chromium = spawn(
  CHROME_PATH ?? CHROME ?? 'chromium',
  ['--headless', '--remote-debugging-pipe', `--user-data-dir=${profile}`, ...sandbox],
  { stdio: ['ignore', 'ignore', 'ignore', 'pipe', 'pipe'], timeout: 300_000 },
)

const awaitingReply = []
let unread = ''
chromium.stdio[4].on('data', data => {
  const messages = (unread + data).split('\0')
  unread = messages.pop()
  for (const reply of messages.map(text => JSON.parse(text))) awaitingReply[reply.id]?.(reply)
})

async function send(sessionId, method, params) {
  const reply = await new Promise(resolve => {
    const id = awaitingReply.push(resolve) - 1
    chromium.stdio[3].write(JSON.stringify({ id, sessionId, method, params }) + '\0')
  })
  assert.ifError(reply.error)
  return reply.result
}

export const hint = 'document.querySelector(".hint p")?.textContent'

// The stage's middle is at (790, 400), and a unit of the ground is one pixel.
export async function openPage() {
  const { targetId } = await send(undefined, 'Target.createTarget', { url: 'about:blank' })
  const { sessionId } = await send(undefined, 'Target.attachToTarget', { targetId, flatten: true })
  const tab = (method, params) => send(sessionId, method, params)
  const run = async expression => (await tab('Runtime.evaluate', { expression })).result.value
  const until = async expression => { while (!await run(expression)) await sleep(100) }
  const mouse = (type, { x, y }) => tab('Input.dispatchMouseEvent', { type, x, y, button: 'left' })

  const screen = { width: 1280, height: 800, deviceScaleFactor: 1, mobile: false }
  await tab('Emulation.setDeviceMetricsOverride', screen)
  await tab('Page.navigate', { url: `http://127.0.0.1:${server.address().port}/` })
  await until(`${hint}.includes("daisies")`)
  return { run, until, mouse }
}

export async function close() {
  server.close()
  chromium.kill()
  await once(chromium, 'exit')
  await rm(profile, { recursive: true, maxRetries: 10 })
}
