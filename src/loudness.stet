// Measures a loop's loudness by ITU-R BS.1770, and finds the gain that brings it to a target.
import math { pi }
import ./fader { amplitude }
import ./filter { Filter }
import ./frame { Frame, ringing_floor }
import ./scene { Lufs }
import ./wav { Format, FrameCount, Rate }

// The highest that a sample may be, -1 dBFS. This leaves room for peaks between the samples.
const peak_ceiling = amplitude(-1.0)

// The standard averages blocks of 400 ms, which start every 100 ms. It leaves out the ones below
// an absolute gate, and then those that are far below the average of the rest.
const steps_per_second = 10
const steps_per_block = 4
pub const absolute_gate = -70.0
const relative_gate = -10.0

// Blocks fall in new places on each pass of a loop, and the gates may take more or fewer of them.
// So a short loop is measured over as many passes as last this long.
const min_seconds = 60

// A loop of a sample or two has no sound in it, only rounding errors that mustn't be turned up.
// Those are far below this, and the quietest bed is far above it.
const silence_lufs = -160.0

// A loop whose peak is below this is quieter still. Ruling it out keeps the master gain finite.
const silence_peak = 1e-12

// The standard's K-weighting, which it only gives for 48 kHz. These filters equal it there.
type Weighting { shelf: Filter, high_pass: Filter }

const shelf_high_gain = amplitude(3.999843853973347)
const shelf_middle_gain = shelf_high_gain.pow(0.4996667741545416)
const high_pass_gain = 1.004994898714688

fn Weighting.new(rate: Rate) -> Weighting {
  // A low sample rate warps the shelf, so that a tone would read 0.2 dB low at 8 kHz. This keeps
  // its midpoint, 1500 Hz, where it is at 48 kHz, and eases its slope to make up for the rest.
  angle = pi * 1500.0 / F64(rate)
  standard_angle = pi * 1500.0 / 48_000.0
  step = (pi * 1681.974450955533 / 48_000.0).tan() * angle.tan() / standard_angle.tan()
  easing = (sinc(2.0 * angle) / sinc(2.0 * standard_angle)).sqrt()
  Weighting {
    shelf: Filter.new(rate, step.atan() * F64(rate) / pi, 0.7071752369554196 * easing),
    high_pass: Filter.new(rate, 38.13547087602444, 0.5003270373238773),
  }
}

fn sinc(angle: F64) -> F64 { angle.sin() / angle }

fn Weighting.apply(edit self, input: Frame) -> Frame {
  bands = @shelf.split(input + ringing_floor)  // A hard pan leaves a channel silent.
  shelved = bands.low + bands.middle * shelf_middle_gain + bands.high * shelf_high_gain
  @high_pass.split(shelved).high * high_pass_gain
}

// The weighted power of each block of a loop.
pub type Measurement { powers: List<F64> }

// `next_frame` has to play the loop round and round. Blocks span the loop point, as they do for a
// listener, so even a loop that's shorter than one block has a loudness.
pub fn measure(format: Format, next_frame: fn() -> Frame) -> Measurement {
  var weighting = Weighting.new(format.rate)
  for _ in 0..format.rate / 2 { _ = weighting.apply(next_frame()) }  // The filters have to settle.

  passes = (min_seconds * format.rate).ceil_div(format.frames)
  count = passes * format.frames * steps_per_second / format.rate

  // Every pass is the same, so it's enough to play one, and note the energy so far at each place
  // where a step starts in any of them.
  var marks =
    List.filled_by(count + steps_per_block, step => step_start(format, step) % format.frames)
  marks.sort()
  var energies = List<F64>(), energy = 0.0
  for position in 0..format.frames {
    while marks.get(energies.size) == position { energies.push(energy) }
    energy += weighting.apply(next_frame()).power()
  }

  pass = Pass { frames: format.frames, energy, marks, energies }
  powers = List.filled_by(count, first => {
    pass.power_between(step_start(format, first), step_start(format, first + steps_per_block))
  })

  Measurement { powers }
}

fn step_start(format: Format, step: Int) -> Int { step * format.rate / steps_per_second }

// The weighted energy of one pass of a loop, and of the frames before each of its sorted marks.
type Pass { frames: FrameCount, energy: F64, marks: List<Int>, energies: List<F64> }

// Each position has to be at a mark, in any pass.
fn Pass.power_between(self, start: Int, end: Int) -> F64 {
  whole_passes = F64(end / @frames - start / @frames)
  (whole_passes * @energy + @energy_before(end) - @energy_before(start)) / F64(end - start)
}

fn Pass.energy_before(self, position: Int) -> F64 {
  @energies[@marks.partition_point(mark => mark < position % @frames)]
}

// Returns the loudness in LUFS after a gain in decibels, or none if no block passes the gate.
pub fn Measurement.loudness(self, gain: F64) -> F64? {
  audible = @powers.filter(power => lufs(power) + gain > absolute_gate)
  if audible.is_empty() { return none }
  threshold = lufs(mean(audible)) + relative_gate
  lufs(mean(audible.filter(power => lufs(power) > threshold))) + gain
}

// A mix's highest sample. It would take a billion beds at full gain to come near this limit.
pub type Peak = F64 where 0.0 <= it <= 1e12

// The master gain, as the factor that scales every frame.
pub type Factor = F64 where it >= 0.0

// How a mix is normalized. `shortfall` is in decibels.
pub type Normalization =
  | on_target(factor: Factor)
  | held_by_peak(factor: Factor, shortfall: F64)  // The peak is at the ceiling, and it's too quiet.
  | under_gate(factor: Factor)                    // The same, but it's too quiet even to measure.
  | silent

pub fn Normalization.factor(self) -> F64 {
  match self {
    :on_target(factor) | :held_by_peak(factor, _) | :under_gate(factor) => factor
    :silent => 0.0
  }
}

pub fn Measurement.normalize(self, target: Lufs, peak: Peak) -> Normalization {
  // No sample ends up above -1 dBFS.
  claim every sample: F64 {
    if sample.abs() <= peak { (sample * result.factor()).abs() <= 0.89126 }
  }

  // It's only on target if the meter says so, at the gain that's really used.
  claim if result is :on_target(factor) {
    @loudness(decibels(factor)) is some(found) and (found - target).abs() < 0.001
  }

  // Otherwise it's as loud as the ceiling allows.
  claim if result is :held_by_peak(factor, _) | :under_gate(factor) { peak * factor >= 0.89125 }

  // The shortfall is how far under the target the meter reads at that gain.
  claim if result is :held_by_peak(factor, shortfall) {
    @loudness(decibels(factor)) is some(found) and found < target and shortfall == target - found
  }

  // A recording of a rumble can fill the headroom and leave the meter nothing to read.
  claim if result is :under_gate(factor) { @loudness(decibels(factor)) is none }

  // Nothing that could be heard is saved as silence.
  claim if result is :silent { lufs(mean(@powers)) < -160.0 or peak < 1e-12 }

  if lufs(mean(@powers)) < silence_lufs or peak < silence_peak { return :silent }
  most = peak_ceiling / peak

  // Gating only raises the loudness, so this first gain is high enough. Lowering it can put more
  // blocks under the absolute gate, so the loop is measured afresh at each gain that's tried.
  var wanted = amplitude(target - lufs(mean(@powers)))
  loop {
    factor: Factor = if wanted <= most { wanted } else { most }
    found = @loudness(decibels(factor)) else {
      if factor == most { return :under_gate(factor) }
      panic("a loop at its target is above the gate")
    }

    if (found - target).abs() < 0.001 { return :on_target(factor) }
    if found < target and factor == most { return :held_by_peak(factor, target - found) }
    wanted = factor * amplitude(target - found)
  }
}

pub fn decibels(factor: F64) -> F64 { 20.0 * factor.log10() }

fn lufs(power: F64) -> F64 { 10.0 * power.log10() - 0.691 }

fn mean(values: [F64]) -> F64 { values.sum() / F64(values.size) }
