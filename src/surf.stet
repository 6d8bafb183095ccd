// Surf: waves that gather with a roar, break, and hiss away as foam, over the sea's steady rumble.
import random { Rng }
import ./filter { Filter }
import ./frame { Frame }
import ./wav { Format, FrameCount }
import ./white_noise { WhiteNoise }

// This is adjusted so that a whole number of waves fits in the loop.
const seconds_per_wave = 9.0

// How strong each part of the sound is, in each channel.
data Layers { roar: Frame, crash: Frame, foam: Frame }

Layers is vector

const calm = Layers {
  roar: Frame { left: 0.5, right: 0.5 },
  crash: Frame { left: 0.08, right: 0.08 },
  foam: Frame { left: 0.06, right: 0.06 },
}

// The loop's waves. Time is counted in waves here, and wave n begins soon after time n.
type Waves { count: Int, frames: FrameCount, phase: F64, seed: u64 }

fn Waves.new(format: Format, seed: u64) -> Waves {
  wanted = (format.seconds() / seconds_per_wave).round()
  count = max(wanted, 1.0).to_int() else panic("a loop has a finite length")
  var rng = random.new(seed)
  Waves { count, frames: format.frames, phase: rng.float(), seed: rng.next() }
}

fn Waves.at(self, position: Int) -> Layers {
  time = F64(position * @count) / F64(@frames) + @phase
  latest = time.floor().to_int() else panic("a loop has a finite length")
  calm + @wave(latest, time) + @wave(latest - 1, time)
}

// A wave's delay and its longest layer have to add up to less than 2, or `at` would cut it off.
fn Waves.wave(self, number: Int, time: F64) -> Layers {
  // The wave before the first is the last, whose foam is still there when the loop starts again.
  var rng = random.stream(@seed, number.floor_mod(@count))
  age = time - F64(number) - 0.35 * rng.float()
  size = 0.5 + 0.5 * rng.float()

  // It breaks on one side, and runs along the beach toward the other.
  side = 1.2 * rng.float() - 0.6
  Layers {
    roar: frame.panned(0.5 * side) * hump(age, 0.0, 0.32, 1.2),
    crash: frame.panned(side) * hump(age, 0.2, 0.36, 1.1),
    foam: frame.panned(-0.7 * side) * hump(age, 0.28, 0.58, 1.6),
  } * size
}

// Rises smoothly from 0 at `start` to 1 at `top`, and has a long tail that's back to 0 at `end`.
fn hump(age: F64, start: F64, top: F64, end: F64) -> F64 {
  if age <= start or age >= end { return 0.0 }
  if age < top { return smoothstep((age - start) / (top - start)) }
  smoothstep((end - age) / (end - top)).powi(3)
}

fn smoothstep(share: F64) -> F64 { share * share * (3.0 - 2.0 * share) }

pub type Surf {
  waves: Waves,
  noise: WhiteNoise,
  roar: Filter,
  crash: Filter,
  foam: Filter,
  layers: Layers = calm,
  pub trim: F64 = 1.0,  // a steady factor on the whole sound
}

pub fn Surf.new(format: Format, seed: u64) -> Surf {
  Surf {
    waves: Waves.new(format, seed),
    noise: WhiteNoise.new(format.rate),
    roar: Filter.new(format.rate, 180.0, 0.5),
    crash: Filter.new(format.rate, 500.0, 0.4),
    foam: Filter.new(format.rate, 3200.0, 0.6),
  }
}

pub fn Surf.move_to(edit self, position: Int) {
  @layers = @waves.at(position)

  // A wave is brightest as it breaks.
  @crash.tune(500.0 + 1400.0 * @layers.crash.peak())
}

pub fn Surf.next(edit self, edit rng: Rng) -> Frame {
  roar = @roar.split(@noise.next(edit rng)).low * @layers.roar
  crash = @crash.split(@noise.next(edit rng)).low * @layers.crash
  foam = @foam.split(@noise.next(edit rng)).middle * @layers.foam
  (roar * 1.7 + crash * 1.2 + foam * 0.3) * @trim
}
