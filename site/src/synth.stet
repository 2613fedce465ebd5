// The page's sounds, worked out a sample at a time.
import math { pi, tau }
import random

const overtones = 10
const ring_seconds = 3.0
const attack_seconds = 0.003

// A harpist plucks near the middle of a string, which weakens the even overtones.
const pluck_position = 0.38

fn frequency(pitch: Int) -> F64 { 440.0 * (F64(pitch - 69) / 12.0).exp2() }

fn sample_count(seconds: F64, rate: F64) -> Int { (seconds * rate).to_int_clamped(0) }

// A plucked string is a stack of overtones, of which the higher ones die away sooner.
pub fn pluck(pitch: Int, rate: F64) -> List<F32> {
  var wave = List.filled(sample_count(ring_seconds, rate), 0.0)
  for number in 1..=overtones {
    n = F64(number)
    hertz = frequency(pitch) * n
    if hertz >= rate / 2.0 { break }
    add_overtone(
      edit wave,
      hertz / rate,
      0.6 * (n * pi * pluck_position).sin() / n.pow(1.3),
      (1.1 + hertz / 330.0) / rate,
    )
  }

  // Both ends are tapered, since a sudden start or stop clicks.
  List.filled_by(wave.size, i => {
    seconds = F64(i) / rate
    F32(wave[i] * min(1.0, min(seconds / attack_seconds, ring_seconds - seconds)))
  })
}

// `cycles` and `decay` are per sample. Turning a shrinking arrow is far quicker than taking a sine
// and an exponential each time.
fn add_overtone(edit wave: [F64], cycles: F64, strength: F64, decay: F64) {
  shrink = (-decay).exp()
  (cos, sin) = ((tau * cycles).cos() * shrink, (tau * cycles).sin() * shrink)
  var x = strength, y = 0.0
  for edit sample in wave {
    sample += y
    next_x = x * cos - y * sin
    y = x * sin + y * cos
    x = next_x
  }
}

// The knock of the punch: a low thud under a snip of noise.
pub fn knock(rate: F64) -> List<F32> {
  var noise = random.new(1)
  List.filled_by(sample_count(0.15, rate), i => {
    seconds = F64(i) / rate
    thud = (tau * 150.0 * seconds).sin() * (-45.0 * seconds).exp()
    snip = (noise.float() - 0.5) * (-220.0 * seconds).exp()
    F32(0.7 * thud + 0.5 * snip)
  })
}

// The echo of a dining room, which is muffled noise that fades. Each ear needs its own seed.
pub fn echo(rate: F64, seed: u64) -> List<F32> {
  var noise = random.new(seed), level = 0.0
  List.filled_by(sample_count(1.8, rate), i => {
    level += 0.3 * (noise.float() - 0.5 - level)
    F32(level * (-3.8 * F64(i) / rate).exp())
  })
}
