// Converts a recording to another sample rate, by a windowed sinc filter. Frequencies and distances
// here are in terms of the lower of the two rates.
import math { pi }
import ./frame { Frame, silence }
import ./recording { Recording }
import ./wav { Rate }

// With this cutoff and this reach to each side, the filter is flat up to 0.4 of the rate, and over
// 70 dB down from 0.5, where false tones would begin.
const cutoff = 0.45
const reach = 30

// The filter's shape is looked up, and a straight line between two entries is right to -100 dB.
const steps_per_sample = 512

const kernel: List<F64> = List.filled_by(reach * steps_per_sample + 2, step => {
  kernel_at(F64(step) / F64(steps_per_sample))
})

fn kernel_at(distance: F64) -> F64 {
  if distance == 0.0 { return 2.0 * cutoff }
  angle = pi * distance / F64(reach)
  blackman_window = 0.42 + 0.5 * angle.cos() + 0.08 * (2.0 * angle).cos()
  blackman_window * (2.0 * pi * cutoff * distance).sin() / (pi * distance)
}

pub fn resampled(take source: Recording, rate: Rate) -> Recording {
  claim result.rate == rate
  claim if rate == source.rate { identical(result, source) }

  // It keeps its duration, rounded up to a whole sample.
  claim (result.size() - 1) * source.rate < source.size() * rate <= result.size() * source.rate

  if rate == source.rate { return source }
  size = (source.size() * rate).ceil_div(source.rate)
  Recording.new(rate, size, index => filtered(source, rate, index))
}

// Returns a frame at the new rate. Time is counted in ticks that divide a sample at either rate, so
// the pitch is exact: a source frame lasts `rate` of them, and a new one `source.rate`.
fn filtered(source: Recording, rate: Rate, index: Int) -> Frame {
  now = index * source.rate
  ticks_per_sample = max(rate, source.rate)
  first = max((now - reach * ticks_per_sample).ceil_div(rate), 0)
  last = min((now + reach * ticks_per_sample) / rate, source.size() - 1)

  steps_per_tick = F64(steps_per_sample) / F64(ticks_per_sample)
  var sum = silence
  for near in first..=last {
    sum += source.at(near) * weight(F64((near * rate - now).abs()) * steps_per_tick)
  }

  sum * (F64(rate) / F64(ticks_per_sample))
}

fn weight(steps: F64) -> F64 {
  below = steps.to_int() else panic("a distance is within the filter's reach")
  kernel[below] + (kernel[below + 1] - kernel[below]) * (steps - F64(below))
}
