// The way out for sound. It's a port so that tests can hear what's played.
import browser
import ./synth

pub port Speaker {
  // A browser only allows sound to start during a click or a key press, so call this in one.
  wake()

  // The sound card's clock. It stands still while the speaker sleeps, so no beat is lost then.
  // It's none if there's no sound.
  time() -> Duration?

  // A string takes a while to synthesize, which would make its first note late.
  prepare(pitches: List<Int>)
  strum(pitches: List<Int>, due: Duration)

  // Cancels the chords that are due after this time.
  recall(after: Duration)
  knock()
}

pub data WebAudio {}

pub WebAudio is Speaker {
  fn wake(self) { wake_audio() }
  fn time(self) -> Duration? { speaker.room.map(built => audio_time(built.context)) }
  fn prepare(self, pitches: List<Int>) { make_strings(pitches) }
  fn strum(self, pitches: List<Int>, due: Duration) { play_chord(pitches, due) }
  fn recall(self, after: Duration) { cancel_notes(after) }
  fn knock(self) { play_knock() }
}

data Room { context: AudioContext, input: GainNode }

var room: Room? = none
var strings = Map<Int, AudioBuffer>()

// The notes that may still be recalled, each with its chord's time.
var pending = List<(Duration, AudioBufferSourceNode)>()

fn wake_audio() {
  if @room is none and window.supports("AudioContext") { @room = build_room(AudioContext()) }
  if @room is some(built) and built.context.state != :running { resume(built.context) }
}

action resume(context: AudioContext) {
  restart if running

  await context.resume()
}

// Sound goes to a compressor both directly and by way of an echo.
fn build_room(context: AudioContext) -> Room {
  ears = [synth.echo(context.sample_rate, 1), synth.echo(context.sample_rate, 2)]
  input = GainNode(context, gain: 0.45)
  echo = ConvolverNode(context, buffer: buffer_of(context, ears))
  echo_level = GainNode(context, gain: 0.5)
  compressor = DynamicsCompressorNode(context, threshold: -12, knee: 12)
  input.connect(compressor)
  input.connect(echo)
  echo.connect(echo_level)
  echo_level.connect(compressor)
  compressor.connect(context.destination)
  Room { context, input }
}

fn buffer_of(context: AudioContext, channels: [List<F32>]) -> AudioBuffer {
  buffer = AudioBuffer(
    length: channels[0].size,
    number_of_channels: channels.size,
    sample_rate: context.sample_rate,
  )
  for channel, samples in channels { buffer.copy_to_channel(samples, channel) }
  buffer
}

fn audio_time(context: AudioContext) -> Duration {
  Duration.from_float_seconds(context.current_time) else panic("a context's time is finite")
}

fn make_strings(pitches: [Int]) {
  built = @room else return
  for pitch in pitches { _ = string_sound(built.context, pitch) }
}

fn play_chord(pitches: [Int], due: Duration) {
  built = @room else return
  now = audio_time(built.context)

  // Notes that were wanted at once from a sleeping context would all burst out when it woke.
  if built.context.state != :running and due <= now { return }
  @pending.retain(((time, _)) => time > now)
  for i, pitch in pitches {
    // A harpist rolls a chord from the bottom, and a big one isn't much louder than a single note.
    roll = 0.03 * F64(i) / F64(pitches.size)
    pan = F64(pitch - 67) / 45.0
    sound = string_sound(built.context, pitch)
    source = play(built, sound, due.float_seconds() + roll, F64(pitches.size).pow(-0.4), pan)
    @pending.push((due, source))
  }
}

fn cancel_notes(after: Duration) {
  for (due, source) in @pending {
    if due > after { source.stop() }
  }

  @pending.retain(((due, _)) => due <= after)
}

fn play_knock() {
  built = @room else return
  _ = play(built, buffer_of(built.context, [synth.knock(built.context.sample_rate)]), 0.0, 0.7, 0.0)
}

fn string_sound(context: AudioContext, pitch: Int) -> AudioBuffer {
  if @strings.get(pitch) is some(known) { return known }
  sound = buffer_of(context, [synth.pluck(pitch, context.sample_rate)])
  @strings[pitch] = sound
  sound
}

fn play(
  built: Room,
  sound: AudioBuffer,
  time: F64,
  loudness: F64,
  pan: F64,
) -> AudioBufferSourceNode {
  source = AudioBufferSourceNode(built.context, buffer: sound)
  volume = GainNode(built.context, gain: loudness)
  panner = StereoPannerNode(built.context, pan: pan)
  source.connect(volume)
  volume.connect(panner)
  panner.connect(built.input)
  source.start(time)
  source
}
