// listen.py runs this before the page's own script. It puts a recorder in the sound card's place,
// and the rest of Web Audio is the browser's own.
window.AudioContext = class extends OfflineAudioContext {
  #wokeAt = null
  voices = new Set()

  constructor() {
    super({ numberOfChannels: 2, length: RATE * SECONDS, sampleRate: RATE })
    window.recorder = this

    // The browser blurs its clock a little, which would make each recording different.
    const blurred = performance.now.bind(performance), start = blurred()
    performance.now = () => Math.ceil(start) + Math.round(blurred() - start)
  }

  // As in the strictest browsers, it sleeps until it's resumed after a click or a key press.
  async resume() {
    if (navigator.userActivation.isActive) this.#wokeAt ??= performance.now()
  }

  get state() {
    return this.#wokeAt === null ? "suspended" : "running"
  }

  get currentTime() {
    return this.#wokeAt === null ? 0 : (performance.now() - this.#wokeAt) / 1000
  }

  // Goes back to sleep, and works out what would have been heard.
  async finish() {
    this.#wokeAt = null
    const sound = await this.startRendering()
    this.ears = [0, 1].map(channel => Array.from(sound.getChannelData(channel)))
  }
}

const startSource = AudioBufferSourceNode.prototype.start
AudioBufferSourceNode.prototype.start = function (...times) {
  this.context.voices.add(this.buffer)
  startSource.apply(this, times)
}
