// Helpers that judge a saved file as a player and an outside meter would, with none of the
// program's code.
import math { tau }
import ./frame { Frame }

pub fn frames_of(file: [u8]) -> List<Frame> {
  List.filled_by((file.size - 44) / 4, i => {
    Frame { left: sample_at(file, 44 + 4 * i), right: sample_at(file, 46 + 4 * i) }
  })
}

fn sample_at(file: [u8], at: Int) -> F64 {
  F64(i16.wrap(file.le16(at) else panic("the file is cut short"))) / 32767.0
}

// Says whether a loop that's played for a minute or more has this loudness, by ITU-R BS.1770.
pub fn measures_as(sound: [Frame], rate: Int, expected: F64, tolerance: F64) -> Bool {
  blocks = block_loudnesses(sound, rate)

  // A block that's right at a gate may fall on either side of it, by an error far smaller than what
  // it then does to a short loop's average. So the tolerance applies to the gates too.
  gated(blocks, -tolerance) - tolerance <= expected <= gated(blocks, tolerance) + tolerance
}

pub fn is_under_gate(sound: [Frame], rate: Int) -> Bool {
  block_loudnesses(sound, rate).all(block => block <= -70.0)
}

fn gated(blocks: [F64], gate_error: F64) -> F64 {
  audible = blocks.filter(block => block > -70.0 + gate_error)
  threshold = average(audible) - 10.0 + gate_error
  average(audible.filter(block => block > threshold))
}

fn average(blocks: [F64]) -> F64 {
  10.0 * (blocks.sum(block => (10.0).pow(block / 10.0)) / F64(blocks.size)).log10()
}

fn block_loudnesses(sound: [Frame], rate: Int) -> List<F64> {
  // The weighted energy up to each frame of a pass.
  var energies: List<F64> = [0.0]
  for power in weighted_powers(sound, rate) { energies.push(energies[energies.size - 1] + power) }

  passes = (60 * rate).ceil_div(sound.size)
  size = 4 * rate / 10
  List.filled_by(passes * sound.size * 10 / rate, index => {
    start = index * rate / 10
    energy = energy_until(energies, start + size) - energy_until(energies, start)
    10.0 * (energy / F64(size)).log10() - 0.691
  })
}

fn energy_until(energies: [F64], position: Int) -> F64 {
  frames = energies.size - 1
  F64(position / frames) * energies[frames] + energies[position % frames]
}

// The standard only gives its filters for 48 kHz, and asks for the same response at other rates.
// So this applies that response to the sound's spectrum, and has no filter to tune for the rate.
fn weighted_powers(sound: [Frame], rate: Int) -> List<F64> {
  margin = rate / 10  // The filters' ringing is long gone by then.
  var size = 1
  while size < sound.size + 2 * margin { size *= 2 }

  // The channels go through the transform together, as the two parts of a complex number.
  var wave = List.filled_by(size, i => {
    frame = sound[(i - margin).floor_mod(sound.size)]
    Complex { real: frame.left, imaginary: frame.right }
  })

  transform(edit wave, -1.0)
  for i in 0..size {
    hertz = F64((if i <= size / 2 { i } else { i - size }) * rate) / F64(size)
    wave[i] = wave[i].turned_by(k_weighting(hertz)) / F64(size)
  }

  transform(edit wave, 1.0)
  wave[margin..margin + sound.size].map(value => value.power())
}

// Returns the factor for a frequency, from the two filters' coefficients as the standard prints
// them. The high-pass keeps its phase, as it delays low sounds enough to move them between blocks.
fn k_weighting(hertz: F64) -> Complex {
  delay = turn(-hertz.clamp(-24_000.0, 24_000.0) / 48_000.0)
  shelf = response([1.53512485958697, -2.69169618940638, 1.19839281085285], delay)
    .over(response([1.0, -1.69065929318241, 0.73248077421585], delay))
  high_pass = response([1.0, -2.0, 1.0], delay)
    .over(response([1.0, -1.99004745483398, 0.99007225036621], delay))
  high_pass * shelf.power().sqrt()
}

fn response(taps: [F64; 3], delay: Complex) -> Complex {
  turn(0.0) * taps[0] + delay * taps[1] + delay.turned_by(delay) * taps[2]
}

data Complex { real: F64, imaginary: F64 }

Complex is vector

fn turn(share: F64) -> Complex {
  Complex { real: (tau * share).cos(), imaginary: (tau * share).sin() }
}

fn Complex.power(self) -> F64 { @real * @real + @imaginary * @imaginary }

fn Complex.turned_by(self, other: Complex) -> Complex {
  Complex {
    real: @real * other.real - @imaginary * other.imaginary,
    imaginary: @real * other.imaginary + @imaginary * other.real,
  }
}

fn Complex.over(self, divisor: Complex) -> Complex {
  @turned_by(Complex { ..divisor, imaginary: -divisor.imaginary }) / divisor.power()
}

// The fast Fourier transform, for a size that's a power of two. `direction` is -1 for the way to
// the spectrum, and 1 for the way back.
fn transform(edit values: List<Complex>, direction: F64) {
  half = values.size / 2
  if half == 0 { return }
  var evens = List.filled_by(half, i => values[2 * i])
  var odds = List.filled_by(half, i => values[2 * i + 1])
  transform(edit evens, direction)
  transform(edit odds, direction)
  for i in 0..half {
    odd = odds[i].turned_by(turn(direction * F64(i) / F64(values.size)))
    values[i] = evens[i] + odd
    values[half + i] = evens[i] - odd
  }
}

// A tone in both channels, which plays each level in dBFS for a second.
fn tone(rate: Int, hertz: F64, levels: [F64]) -> List<Frame> {
  List.filled_by(levels.size * rate, i => {
    sample = (10.0).pow(levels[i / rate] / 20.0) * (tau * hertz * F64(i) / F64(rate)).sin()
    Frame { left: sample, right: sample }
  })
}

test "this meter reads the standard's tones, at any rate" {
  rate = each(8000, 44_100, 96_000)
  expect measures_as(tone(rate, 20.0, [-20.0]), rate, -33.97, 0.01)
  expect measures_as(tone(rate, 997.0, [-20.0]), rate, -20.0, 0.01)
  expect not measures_as(tone(rate, 997.0, [-20.0]), rate, each(-20.03, -19.97), 0.01)
}

test "this meter's gates leave out quiet stretches" {
  // 23 blocks overlap the loud stretch, and hold as much of it as 20 whole ones.
  expected = -20.0 + 10.0 * (20.0 / 23.0).log10()
  expect measures_as(tone(8000, 997.0, [-20.0, -20.0, -60.0, -60.0]), 8000, expected, 0.01)
  expect not measures_as(tone(8000, 997.0, [-71.0]), 8000, -71.0, 0.01)
}
