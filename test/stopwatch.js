// Notes when each string sounds, by the sound card's clock. A string is known by its wave.
const plucks = new Map(), waves = []
const { start, stop } = AudioBufferSourceNode.prototype

AudioBufferSourceNode.prototype.start = function (time = 0) {
  const isKnock = this.buffer.duration < 1
  if (!isKnock) {
    if (!waves.includes(this.buffer)) waves.push(this.buffer)
    plucks.set(this, [Math.max(time, this.context.currentTime), waves.indexOf(this.buffer)])
  }

  start.call(this, time)
}

AudioBufferSourceNode.prototype.stop = function (time = 0) {
  if (Math.max(time, this.context.currentTime) <= plucks.get(this)[0]) plucks.delete(this)
  stop.call(this, time)
}

window.heard = () =>
  [...plucks].filter(([source, [time]]) => time <= source.context.currentTime).map(([, pluck]) => pluck)

// Holds back the page's timers, as long work would, while its clocks run on.
let thaw = 0
window.freeze = seconds => { thaw = performance.now() + 1000 * seconds }

const setTimer = window.setTimeout, clearTimer = window.clearTimeout, cleared = new Set()
window.clearTimeout = id => { cleared.add(id); clearTimer(id) }
window.setTimeout = (callback, delay, ...rest) => {
  const id = setTimer(function ring() {
    if (performance.now() < thaw) setTimer(ring, Math.ceil(thaw - performance.now()))
    else if (!cleared.has(id)) callback(...rest)
  }, delay)
  return id
}
