// This runs in the page, ahead of its own script, and puts a tape in place of the loudspeakers.
// Chromium's own Web Audio renders onto it. The tape only moves when a test winds it, and the page's
// frames go by the tape's time, so a slow machine records the same sound as a fast one.
{
  const rate = 32000
  const tapeSeconds = 20
  const waves = []
  const ends = new Map()
  let context, rendering, recording
  let stoppedAt = 0
  let isHeld = false

  // How long frames have gone on for while the tape stood still.
  let idleSeconds = 0

  // While the tab is hidden, these are the frames that the page is waiting for.
  let hiddenFrames = null

  // Like a real one on a phone, it gives no sound until it has been resumed.
  window.AudioContext = class extends OfflineAudioContext {
    #state = "suspended"

    constructor() {
      if (context) throw new Error("the page made a second AudioContext")
      super(2, tapeSeconds * rate, rate)
      context = this
    }

    get state() { return this.#state }
    async resume() {
      if (isHeld) await new Promise(() => {})
      this.become("running")
    }

    become(state) {
      if (state === this.#state) return
      this.#state = state
      setTimeout(() => this.dispatchEvent(new Event("statechange")))
    }

    roll() {
      if (this.#state !== "running") throw new Error("the page never resumed its AudioContext")
      if (rendering) super.resume()
      else rendering = this.startRendering()
    }
  }

  const start = OscillatorNode.prototype.start
  OscillatorNode.prototype.start = function (time = 0) {
    waves.push({ time: Math.max(time, context.currentTime), hertz: this.frequency.value })
    ends.set(this, Number.MAX_VALUE)
    start.call(this, time)
  }

  const stop = OscillatorNode.prototype.stop
  OscillatorNode.prototype.stop = function (time = 0) {
    ends.set(this, time)
    stop.call(this, time)
  }

  const onFrame = requestAnimationFrame.bind(window)
  window.requestAnimationFrame = draw =>
    onFrame(() => hiddenFrames ? hiddenFrames.push(draw) : draw(1000 * (stoppedAt + idleSeconds)))
  const nextFrame = () => new Promise(onFrame)
  async function settle() {
    for (let i = 0; i < 3; i++) await nextFrame()
  }

  const samples = (channel, from, to) =>
    recording.getChannelData(channel).subarray(Math.round(from * rate), Math.round(to * rate))

  window.tape = {
    settle,

    // Until this is called, it's like a browser that has no such property.
    reportDelay(seconds) { AudioContext.prototype.outputLatency = seconds },

    // The browser keeps the sound from running, as for a phone call, until `release`.
    async hold(state = "suspended") {
      isHeld = true
      context?.become(state)
      await settle()
    },

    async release() {
      isHeld = false
      context.become("running")
      await settle()
    },

    // A hidden tab gets no frames, though its sound goes on.
    async hide() {
      hiddenFrames = []
      await settle()
    },

    async show() {
      for (const draw of hiddenFrames) requestAnimationFrame(draw)
      hiddenFrames = null
      await settle()
    },

    // Lets time pass for the frames alone.
    async idle(seconds) {
      await settle()
      idleSeconds += seconds
      await settle()
    },

    async windTo(seconds) {
      await settle()
      const arrival = context.suspend(seconds)
      context.roll()
      await arrival
      stoppedAt = seconds
      await settle()
    },

    // Records to the end, and gives every sine wave that was started, in the order of the calls.
    async finish() {
      await settle()
      context.roll()
      recording = await rendering
      return waves
    },

    // When each wave so far is due to end, in the order that they were started. Until then it takes
    // the browser's time, whether or not it can be heard.
    ends: () => [...ends.values()],

    // The largest sample between two times, where 1 is as loud as a loudspeaker goes.
    peak(from, to = tapeSeconds) {
      return Math.max(...[0, 1].map(channel =>
        samples(channel, from, to).reduce((most, sample) => Math.max(most, Math.abs(sample)), 0)))
    },

    // The amplitude of one pitch between two times, on the side where it's louder.
    level(hertz, from, to) {
      return Math.max(...[0, 1].map(channel => {
        const part = samples(channel, from, to)
        let real = 0, imaginary = 0
        part.forEach((sample, i) => {
          const tapered = sample * (1 - Math.cos(2 * Math.PI * i / part.length))
          real += tapered * Math.cos(2 * Math.PI * hertz * i / rate)
          imaginary += tapered * Math.sin(2 * Math.PI * hertz * i / rate)
        })
        return 2 * Math.hypot(real, imaginary) / part.length
      }))
    },
  }
}
