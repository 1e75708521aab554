// Runs before the page does. It gives the page an AudioContext that renders into a buffer, so that
// all the rest of the sound's path is the real one.
let tape
let tapeSeconds
let tapeRate

// Like a phone's, it begins suspended, and makes no sound unless the page wakes it.
window.AudioContext = class extends OfflineAudioContext {
  constructor() {
    super(1, Math.round(tapeSeconds * tapeRate), tapeRate)
    this.isAwake = false
    tape = this
  }

  get state() { return this.isAwake ? "running" : "suspended" }
  async resume() { this.isAwake = true }
}

async function press(selector) {
  for (let tries = 0; tries < 3000; tries++) {
    const button = document.querySelector(selector)
    if (button) button.click()
    await new Promise(resolve => setTimeout(resolve, button ? 0 : 10))
    if (button) return
  }

  throw new Error(`the page has no ${selector}`)
}

// Each press is a time on the tape and a selector. The first has to be at 0, and make a sound.
// Returns the samples, as 32-bit floats in base64.
window.record = async (presses, seconds, rate) => {
  [tapeSeconds, tapeRate] = [seconds, rate]
  let rendering
  let now = 0
  const roll = () => {
    if (rendering) OfflineAudioContext.prototype.resume.call(tape)
    else rendering = tape.startRendering()
  }

  for (const [time, selector] of presses) {
    if (time > now) {
      const paused = tape.suspend(time)
      roll()
      await paused
      now = time
    }

    await press(selector)
    if (!tape?.isAwake) throw new Error("the page never woke its AudioContext")
  }

  roll()
  const samples = (await rendering).getChannelData(0)
  let text = ""
  for (const byte of new Uint8Array(samples.buffer)) text += String.fromCharCode(byte)
  return btoa(text)
}
