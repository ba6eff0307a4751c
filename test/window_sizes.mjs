#!/usr/bin/env node
// Checks that no size of window puts a control out of reach, at the usual font of 16 and at 24. It
// also plays the built page by mouse alone, at the larger font. A page test can't set the font, and
// doesn't scroll a cramped window all the way, so this talks to Chromium itself.
import assert from 'node:assert/strict'
import { spawn } from 'node:child_process'
import { once } from 'node:events'
import { mkdtempSync, readFileSync } from 'node:fs'
import { rm } from 'node:fs/promises'
import { createServer } from 'node:http'
import { tmpdir } from 'node:os'
import { extname, join } from 'node:path'
import { setTimeout as sleep } from 'node:timers/promises'

const types = { '.html': 'text/html', '.css': 'text/css', '.js': 'text/javascript' }
const server = createServer((request, response) => {
  const path = request.url === '/' ? '/index.html' : request.url
  try {
    const body = readFileSync(join(process.env.SITE, path))
    response.writeHead(200, { 'content-type': types[extname(path)] ?? 'text/plain' }).end(body)
  } catch {
    response.writeHead(404).end()
  }
})
await once(server.listen(0, '127.0.0.1'), 'listening')

const profile = mkdtempSync(join(tmpdir(), 'window-sizes-'))
const flags = ['--headless', '--remote-debugging-pipe', `--user-data-dir=${profile}`]
if (process.env.STET_NO_BROWSER_SANDBOX) flags.push('--no-sandbox')
const chromium = spawn(process.env.CHROME_PATH ?? process.env.CHROME ?? 'chromium', flags, {
  stdio: ['ignore', 'ignore', 'ignore', 'pipe', 'pipe'],
  timeout: 300_000,
})

// Each message is JSON, and ends with a zero byte.
const waiting = []
let unread = '', sessionId
chromium.stdio[4].setEncoding('utf8').on('data', text => {
  const messages = (unread + text).split('\0')
  unread = messages.pop()
  for (const message of messages.map(it => JSON.parse(it))) waiting[message.id]?.(message)
})

async function send(method, params = {}) {
  const { result, error } = await new Promise(resolve => {
    const id = waiting.push(resolve) - 1
    chromium.stdio[3].write(JSON.stringify({ id, sessionId, method, params }) + '\0')
  })

  assert.equal(error, undefined)
  return result
}

// Runs a function in the page.
async function ask(question, ...values) {
  const expression = `(${question})(...${JSON.stringify(values)})`
  return (await send('Runtime.evaluate', { expression, returnByValue: true })).result.value
}

async function until(what, attempt) {
  for (let tries = 0; tries < 300; tries++) {
    const answer = await attempt()
    if (answer) return answer
    await sleep(100)
  }

  assert.fail(`gave up waiting for ${what}`)
}

const mouse = (type, more) => send('Input.dispatchMouseEvent', { type, ...more })
const shows = text => until(text, () => ask(it => document.body.innerText.includes(it), text))
const setFont = size => send('Page.setFontSizes', { fontSizes: { standard: size } })
const resize = (width, height) =>
  send('Emulation.setDeviceMetricsOverride', { width, height, deviceScaleFactor: 1, mobile: false })

async function clickAt({ x, y }) {
  for (const type of ['mousePressed', 'mouseReleased']) {
    await mouse(type, { x, y, button: 'left', clickCount: 1 })
  }
}

// Says where a button is, and how far it's out of the window.
function locate(name) {
  const button = [...document.querySelectorAll('button:enabled')]
    .findLast(it => (it.ariaLabel ?? it.textContent.trim()) === name)
  const box = button.getBoundingClientRect(), view = document.documentElement
  const beyond = (from, to, room) => Math.trunc(Math.min(from, 0) + Math.max(to - room, 0))
  const x = box.x + box.width / 2, y = box.y + box.height / 2
  return {
    x,
    y,
    deltaX: beyond(box.left, box.right, view.clientWidth),
    deltaY: beyond(box.top, box.bottom, view.clientHeight),
    isOnTop: button.contains(document.elementFromPoint(x, y)),
  }
}

// Turns the wheel until the button is wholly in view, and has stopped moving.
function reach(name) {
  let before
  return until(`"${name}" to come into view`, async () => {
    const place = await ask(locate, name)
    const hasStopped = place && place.x === before?.x && place.y === before?.y
    before = place
    if (!hasStopped) return
    if (!place.deltaX && !place.deltaY) return place.isOnTop && place
    await mouse('mouseWheel', { x: 20, y: 20, deltaX: place.deltaX, deltaY: place.deltaY })
  })
}

const click = async name => clickAt(await reach(name))

// Clicks a zipper's teeth, at the middle of where its opening is to go.
async function tug(zipper, notch) {
  await clickAt(await ask((zipper, links) => {
    const track = document.querySelector(`#zipper-${zipper} .track`)
    const { x, y } = track.getPointAtLength(25 * links).matrixTransform(track.getScreenCTM())
    return { x, y }
  }, zipper, notch + 1))
  await until('the tumble to end', () => ask((zipper, notch) =>
    document.querySelector(`#zipper-${zipper}`).ariaValueNow === `${notch}`
      && !document.querySelector('.bag[aria-busy=true]'), zipper, notch))
}

// Lists what can't be scrolled to, and the bag if it's too small to play with. A page scrolls by
// whole pixels, so half of one may be left over.
function faults() {
  const view = document.documentElement, scene = document.querySelector('.scene')
  const found = scene.offsetWidth < 96 || scene.offsetHeight < 96 ? ['a tiny bag'] : []
  for (const control of document.querySelectorAll('button, input, textarea, .scene')) {
    scrollTo(0, 0)
    const { left, top } = control.getBoundingClientRect()
    scrollTo(5000, 5000)
    const { right, bottom } = control.getBoundingClientRect()
    if (Math.max(-left, -top, right - view.clientWidth, bottom - view.clientHeight) > 0.5) {
      found.push(control.ariaLabel ?? control.textContent)
    }
  }

  return found
}

// This ends at the font and the size that it began with.
async function tryEveryWindow() {
  for (const font of [16, 24]) {
    await setFont(font)
    for (const width of [260, 390, 667, 1100, 1366]) {
      for (const height of [240, 320, 440, 560, 650]) {
        await resize(width, height)
        const found = await ask(faults)
        assert.deepEqual(found, [], `at font ${font}, in ${width} by ${height}: ${found}`)
      }
    }
  }
}

try {
  const { targetId } = await send('Target.createTarget', { url: 'about:blank' })
  sessionId = (await send('Target.attachToTarget', { targetId, flatten: true })).sessionId
  await send('Page.enable')
  await setFont(24)
  await resize(1366, 650)
  await send('Page.navigate', { url: `http://127.0.0.1:${server.address().port}/` })
  await shows('Midnight Snack')
  assert.equal(await ask(() => getComputedStyle(document.documentElement).fontSize), '24px')

  await tug(0, 8)
  await click('Hint')
  await shows('Slide the blue opening')
  for (const name of ['Restart', 'Undo']) await click(name)
  assert.equal(await ask(() => document.querySelector('#tugs').textContent), '1')

  for (const name of ['Bags', 'Copy Midnight Snack', 'Try it']) await click(name)
  await shows('DRAFT')
  await tug(0, 8)
  await tug(1, 1)
  await tryEveryWindow()
  await click('Workshop')
  await tryEveryWindow()
  await click('Add zipper')
  await tryEveryWindow()
  for (const name of ['Flip', 'Undo', 'Redo', 'Share']) await click(name)
  await shows('Copy link')
  for (const name of ['Close', 'Try it']) await click(name)
  await shows('YOUR BAG')
} finally {
  chromium.kill()
  await once(chromium, 'exit')
  server.close()

  // Chromium's helpers can write a little longer. Unlike rmSync, this looks again on each retry.
  await rm(profile, { recursive: true, force: true, maxRetries: 10 })
}
