// The way out for sound. It's a port so that tests can hear what's played.
import browser
import ./synth

pub port Speaker {
  // A browser only allows sound to start during a click or a key press, so call this in one.
  wake()
  strum(pitches: List<Int>, delay: Duration)
  knock()
}

pub data WebAudio {}

pub WebAudio is Speaker {
  fn wake(self) { wake_audio() }
  fn strum(self, pitches: List<Int>, delay: Duration) { play_chord(pitches, delay) }
  fn knock(self) { play_knock() }
}

// The sound card's clock and the page's may drift this many seconds apart before they're realigned.
const max_drift = 0.05

data Room { context: AudioContext, input: GainNode }

var room: Room? = none
var strings = Map<Int, AudioBuffer>()
var clock_offset = 0.0

fn wake_audio() {
  if @room is none and window.supports("AudioContext") { @room = build_room(AudioContext()) }
  if @room is some(built) and built.context.state != :running { resume(built.context) }
}

action resume(context: AudioContext) {
  restart if running

  await context.resume()
}

// Sound goes to a compressor both directly and by way of an echo.
fn build_room(context: AudioContext) -> Room {
  ears = [synth.echo(context.sample_rate, 1), synth.echo(context.sample_rate, 2)]
  input = GainNode(context, gain: 0.45)
  echo = ConvolverNode(context, buffer: buffer_of(context, ears))
  echo_level = GainNode(context, gain: 0.5)
  compressor = DynamicsCompressorNode(context, threshold: -12, knee: 12)
  input.connect(compressor)
  input.connect(echo)
  echo.connect(echo_level)
  echo_level.connect(compressor)
  compressor.connect(context.destination)
  Room { context, input }
}

fn buffer_of(context: AudioContext, channels: [List<F32>]) -> AudioBuffer {
  buffer = AudioBuffer(
    length: channels[0].size,
    number_of_channels: channels.size,
    sample_rate: context.sample_rate,
  )
  for channel, samples in channels { buffer.copy_to_channel(samples, channel) }
  buffer
}

fn play_chord(pitches: [Int], delay: Duration) {
  built = @room else return

  // Notes that were sent to a sleeping context would all burst out when it woke.
  if built.context.state != :running { return }
  time = audio_time(built.context) + F64(delay.ms()) / 1000.0
  for i, pitch in pitches {
    // A harpist rolls a chord from the bottom, and a big one isn't much louder than a single note.
    roll = 0.03 * F64(i) / F64(pitches.size)
    pan = F64(pitch - 67) / 45.0
    play(built, string_sound(built.context, pitch), time + roll, F64(pitches.size).pow(-0.4), pan)
  }
}

fn play_knock() {
  built = @room else return
  play(built, buffer_of(built.context, [synth.knock(built.context.sample_rate)]), 0.0, 0.7, 0.0)
}

// The sound card's clock moves in jumps, which would make the rhythm limp. So this follows the
// page's clock, and only checks it against the card's.
fn audio_time(context: AudioContext) -> F64 {
  page_time = F64(Clock.monotonic_micros()) / 1e6
  offset = context.current_time - page_time
  if (offset - @clock_offset).abs() > max_drift { @clock_offset = offset }
  max(page_time + @clock_offset, 0.0)
}

fn string_sound(context: AudioContext, pitch: Int) -> AudioBuffer {
  if @strings.get(pitch) is some(known) { return known }
  sound = buffer_of(context, [synth.pluck(pitch, context.sample_rate)])
  @strings[pitch] = sound
  sound
}

fn play(built: Room, sound: AudioBuffer, time: F64, loudness: F64, pan: F64) {
  source = AudioBufferSourceNode(built.context, buffer: sound)
  volume = GainNode(built.context, gain: loudness)
  panner = StereoPannerNode(built.context, pan: pan)
  source.connect(volume)
  volume.connect(panner)
  panner.connect(built.input)
  source.start(time)
}
