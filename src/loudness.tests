import math { tau }
import ./fader
import ./processor { is_slow }

// Measures a loop of a tone in both channels, which plays each level in dBFS for as many seconds.
fn measure_tone(rate: Rate, hertz: F64, parts: [(F64, Int)]) -> Measurement {
  heights = parts.flat_map(((level, seconds)) => List.filled(seconds, amplitude(level)))
  var position = 0
  measure(Format { frames: heights.size * rate, rate }, () => {
    sample =
      heights[position / rate % heights.size] * (tau * hertz * F64(position) / F64(rate)).sin()
    position += 1
    Frame { left: sample, right: sample }
  })
}

fn reads(measurement: Measurement, expected: F64) -> Bool {
  measurement.loudness(0.0) is some(found) and found.is_near(expected, 0.1)
}

test "a 1 kHz tone at -23 dBFS reads as -23 LUFS, at any rate" {
  tone = measure_tone(each(8000, 44_100, 48_000, 384_000), 1000.0, [(-23.0, 1)])
  expect reads(tone, -23.0)
}

test "low tones count for less, and high tones for more" {
  expect reads(measure_tone(48_000, 20.0, [(-20.0, 1)]), -33.97)
  expect reads(measure_tone(48_000, 10_000.0, [(-20.0, 1)]), -16.65)
}

// These are cases 4 and 5 of EBU Tech 3341.
test "the gates leave out quiet stretches, but not moderate ones" {
  quiet = [(-72.0, 10), (-36.0, 10), (-23.0, 60), (-36.0, 10), (-72.0, 10)]
  expect reads(measure_tone(8000, 1000.0, quiet), -23.0)
  expect reads(measure_tone(8000, 1000.0, [(-26.0, 20), (-20.0, 20), (-26.0, 20)]), -23.0)
  expect measure_tone(8000, 1000.0, [(-71.0, 1)]).loudness(0.0) is none
}

test "normalizing meets the target, unless the peak is at the ceiling" (
  first: fader.Decibels,
  rest: List<fader.Decibels>,
  target: Lufs,
) {
  powers = ([first] + rest).map(level => amplitude(level).powi(2))
  mix = Measurement { powers }
  peak = 4.0 * (powers.max() else panic("there's a block")).sqrt()
  match mix.normalize(target, peak) {
    :on_target(factor) => {
      gain = decibels(factor)
      expect mix.loudness(gain) is some(found) and found.is_near(target, 0.001)
      expect peak * amplitude(gain) <= 0.8913
    }
    :held_by_peak(factor, shortfall) => {
      gain = decibels(factor)
      expect shortfall > 0.0
      expect mix.loudness(gain) is some(found) and found.is_near(target - shortfall, 0.001)
      expect (peak * amplitude(gain)).is_near(0.89125, 1e-5)
    }
    :under_gate(_) => panic("the loudest block is near the peak")
    :silent => panic("the mix has sound in it")
  }
}

test "a target is met even if blocks fall under the absolute gate on the way" {
  mix = Measurement { powers: [1.0, 0.09, 0.07, 0.05, 0.001, 0.001] }
  expect mix.normalize(-60.0, 1.0) is :on_target(factor)
    and mix.loudness(decibels(factor)) is some(found)
    and found.is_near(-60.0, 0.001)
}

// The first block is under the absolute gate at the ceiling, and above it at the target.
test "the shortfall is measured at the ceiling" {
  mix = Measurement { powers: [-66.0, 0.0, 0.0, -12.0].map(level => amplitude(level).powi(2)) }
  expect mix.normalize(0.0, 4.0) is :held_by_peak(_, shortfall) and shortfall.is_near(13.732, 0.001)
}

test "a loop with no sound in it isn't turned up" {
  offset = each(0.0, 0.5)
  still = measure(Format { frames: 1, rate: 8000 }, () => Frame { left: offset, right: offset })
  expect still.normalize(-23.0, offset) is :silent
}

test "the meter doesn't slow down when a channel falls silent or holds still" (
  rate: Rate,
  sound: List<i16>,
  held: i16,
) {
  set_time_limit(120s)
  var weighting = Weighting.new(rate)
  for sample in sound {
    _ = weighting.apply(Frame { left: F64(sample), right: F64(sample) })
  }

  for _ in 0..4 * rate {
    weighted = weighting.apply(Frame { left: 0.0, right: F64(held) })
    expect not is_slow(weighted.left) and not is_slow(weighted.right)
  }
}
