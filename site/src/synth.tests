const rate = 16_000

fn peak(samples: [F32]) -> F64 { samples.map(sample => F64(sample).abs()).max() else 0.0 }

test "a string sounds at its pitch" {
  (pitch, hertz) = each((48, 131), (69, 440), (86, 1175))
  second = pluck(pitch, F64(rate))[rate..2 * rate].list()
  var cycles = 0
  for i in 1..second.size {
    if second[i - 1] < 0.0 and second[i] >= 0.0 { cycles += 1 }
  }

  expect (cycles - hertz).abs() <= 1
}

test "a string is audible, doesn't clip, and starts and ends in silence" {
  samples = pluck(each(48, 60, 86), F64(rate))
  expect 0.3 < peak(samples) < 1.0
  expect samples[0] == 0.0 and peak(samples[samples.size - 100..]) < 0.001
}

test "the knock and the echo fade away" {
  samples = if each(true, false) { knock(F64(rate)) } else { echo(F64(rate), 1) }
  expect 0.1 < peak(samples) < 1.0 and peak(samples[samples.size - 100..]) < 0.002
}
