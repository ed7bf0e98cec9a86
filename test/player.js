// Plays the built page from inside it. studio.py runs this before the page, and before each
// script's own JavaScript.

// The browser has nothing saved, apart from any best on The Loaf that's in the address.
localStorage.clear()
if (location.search) localStorage.records = `{"heights":{"loaf":${location.search.slice(1)}}}`

// Tells `note` of each call of a method, with its receiver, its arguments and its result.
function watch(owner, name, note) {
  const call = owner[name]
  owner[name] = function (...args) {
    const result = call.apply(this, args)
    note(this, args, result)
    return result
  }
}

// Frames come only when they're asked for, so nothing depends on how fast the machine is.
let now = 0
const waiting = [], before_frame = new Set(), after_frame = new Set()
const settle = () => new Promise(done => setTimeout(done))
window.requestAnimationFrame = callback => waiting.push(callback)

// The game counts no frame as longer than this.
const LONGEST_FRAME_MS = 250

async function next_frame(ms = 100) {
  now += ms
  for (const listener of before_frame) listener()
  for (const callback of waiting.splice(0)) callback(now)
  do await settle(); while (!waiting.length)
  for (const listener of after_frame) listener()
}

async function pass(ms) {
  for (const end = now + ms; now < end;) await next_frame()
}

// Takes the `steps`, and gives what `see` made of each frame meanwhile.
async function film(see, steps) {
  const frames = [], keep = () => frames.push(see())
  after_frame.add(keep)
  await steps()
  after_frame.delete(keep)
  return frames
}

const canvas = () => document.querySelector("canvas")
const texts = query => [...document.querySelectorAll(query)].map(each => each.textContent)
const text = query => document.querySelector(query)?.textContent
const is_dawn = () => text(".clock b") == "5:00 am"

const button = label =>
  [...document.querySelectorAll("button")].find(each => each.textContent.startsWith(label))
const press = label => button(label).click()

async function begin() {
  while (!waiting.length || !canvas()) await settle()
  await pass(300)
}

async function hold(code, ms) {
  const send = type => document.querySelector("main")
    .dispatchEvent(new KeyboardEvent(type, { code, bubbles: true, cancelable: true }))
  send("keydown")
  await pass(ms)
  send("keyup")
}

// Shuffles backward, raises the rump, lets go, and waits for the cube to land.
async function drop(shuffle_ms, raise_ms, wait_ms = 1000) {
  await hold("ArrowRight", shuffle_ms)
  await hold("Space", raise_ms)
  await pass(wait_ms)
}

async function play(cubes) {
  for (const [shuffle_ms, raise_ms] of cubes) await drop(shuffle_ms, raise_ms)
}

async function wait_for_dawn() {
  while (!is_dawn()) await next_frame(LONGEST_FRAME_MS)
}

// The night is hurried through, and the inspector's visit isn't.
async function wait_for_verdict() {
  await wait_for_dawn()
  while (!text(".report")) await next_frame()
}
