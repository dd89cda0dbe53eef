// Serves the built page to a real Chromium, for the scripts beside this.
import assert from 'node:assert/strict'
import { spawn } from 'node:child_process'
import { createHash } from 'node:crypto'
import { EventEmitter, once } from 'node:events'
import { mkdtemp, readFile, rm } from 'node:fs/promises'
import { createServer } from 'node:http'
import { tmpdir } from 'node:os'
import { basename, extname, join } from 'node:path'

const { SITE, CHROME, CHROME_PATH, STET_NO_BROWSER_SANDBOX } = process.env
const types = { '.js': 'text/javascript', '.css': 'text/css', '.wasm': 'application/wasm' }

const softwareGpu = [
  '--enable-gpu', '--use-gl=angle', '--use-angle=swiftshader', '--enable-unsafe-swiftshader',
  '--ignore-gpu-blocklist', '--enable-gpu-rasterization', '--disable-gpu-process-crash-limit',
]

// With `hasGpu`, the canvases are on a GPU, which is done in software. The caller has to `close` it.
export async function startChromium({ hasGpu = false } = {}) {
  const server = serveSite()
  const profile = await mkdtemp(join(tmpdir(), `${basename(process.argv[1], '.mjs')}-`))
  const flags = ['--headless', '--remote-debugging-pipe', `--user-data-dir=${profile}`]
  if (STET_NO_BROWSER_SANDBOX === '1') flags.push('--no-sandbox')
  if (hasGpu) flags.push(...softwareGpu)
  const options = { stdio: ['ignore', 'ignore', 'ignore', 'pipe', 'pipe'], timeout: 300_000 }
  const child = spawn(CHROME_PATH ?? CHROME ?? 'chromium', flags, options)
  const { send, events } = connect(child.stdio[3], child.stdio[4])

  const resetGraphics = () => send(undefined, 'Browser.crashGpuProcess')

  // Returns a list that gains the hash of each file that's downloaded from now on.
  async function watchDownloads() {
    const hashes = []
    const downloadPath = join(profile, 'downloads')
    events.on('undefined Browser.downloadProgress', async ({ guid, state }) => {
      if (state !== 'completed') return
      hashes.push(createHash('sha1').update(await readFile(join(downloadPath, guid))).digest('hex'))
    })

    const behavior = { behavior: 'allowAndName', downloadPath, eventsEnabled: true }
    await send(undefined, 'Browser.setDownloadBehavior', behavior)
    return hashes
  }

  async function close() {
    server.close()
    child.kill()
    await once(child, 'exit')
    await rm(profile, { recursive: true, maxRetries: 10 })
  }

  return { server, send, events, resetGraphics, watchDownloads, close }
}

// A request for /hold is left for a script to answer.
function serveSite() {
  const server = createServer(async (request, response) => {
    if (request.url === '/hold') return server.emit('hold', response)
    const path = request.url === '/' ? '/index.html' : request.url
    const body = await readFile(join(SITE, path)).catch(() => null)
    response.writeHead(body ? 200 : 404, { 'content-type': types[extname(path)] ?? 'text/html' })
    response.end(body)
  })
  return server.listen(0, '127.0.0.1').unref()
}

// Speaks the DevTools protocol over Chromium's pipes. An event is named by its session and method.
function connect(input, output) {
  const awaitingReply = []
  const events = new EventEmitter()
  let unread = ''
  output.on('data', data => {
    const messages = (unread + data).split('\0')
    unread = messages.pop()
    for (const message of messages.map(text => JSON.parse(text))) {
      if (message.method) events.emit(`${message.sessionId} ${message.method}`, message.params)
      else awaitingReply[message.id]?.(message)
    }
  })

  async function send(sessionId, method, params) {
    const reply = await new Promise(resolve => {
      const id = awaitingReply.push(resolve) - 1
      input.write(JSON.stringify({ id, sessionId, method, params }) + '\0')
    })
    assert.ifError(reply.error)
    return reply.result
  }

  return { send, events }
}
