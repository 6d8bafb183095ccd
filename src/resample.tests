import math { tau }

type ShortSize = Int where 1 <= it <= 1000
type Share = F64 where 0.0 <= it <= 1.0

// The channels are a quarter of a turn apart, so the tone's power is 1 in every frame.
fn tone_at(hertz: F64, rate: Int, index: Int) -> Frame {
  angle = tau * hertz * F64(index) / F64(rate)
  Frame { left: angle.sin(), right: angle.cos() }
}

// Converts 20 ms of a tone, and returns how far the result strays from the same tone at the new
// rate times `level`. The ends are left out, as a tone that starts or stops isn't pure.
fn error_in(hertz: F64, from: Rate, to: Rate, level: F64) -> F64 {
  converted = resampled(Recording.new(from, from / 50, index => tone_at(hertz, from, index)), to)
  var worst = 0.0
  for index in to / 200..3 * to / 200 {
    worst = max(worst, (converted.at(index) - tone_at(hertz, to, index) * level).peak())
  }

  worst
}

// An error under 0.001 is 60 dB down, and is also a change in level of under 0.01 dB.
test "a tone under 0.4 of the lower rate keeps its pitch and level, and gains no other" (
  from: Rate,
  to: Rate,
  share: Share,
) {
  expect error_in(share * 0.4 * F64(min(from, to)), from, to, 1.0) < 0.001
}

test "that holds between the usual rates and the furthest ones, right up to 0.4" {
  from: Rate = each(8000, 8001, 44_100, 48_000, 384_000)
  to: Rate = each(8000, 44_100, 48_000, 383_999)
  for step in 0..=20 {
    expect error_in(0.02 * F64(step * min(from, to)), from, to, 1.0) < 0.001
  }
}

test "a tone that's too high for the new rate is at least 60 dB down" {
  (from, to) = each((48_000, 44_100), (44_100, 8000), (384_000, 8000), (8001, 8000))
  for step in 0..=200 {
    hertz = F64(to) / 2.0 + F64(from - to) / 2.0 * (F64(step) / 200.0).powi(3)
    expect error_in(hertz, from, to, 0.0) < 0.001
  }
}

test "a tone between 0.4 and 0.5 of the lower rate may be softer, but gains no other" {
  (from, to) = each((8000, 48_000), (44_100, 48_000), (48_000, 8000), (8000, 8001))
  for step in 0..50 {
    hertz = (0.4 + 0.002 * F64(step)) * F64(min(from, to))
    converted = resampled(Recording.new(from, from / 50, index => tone_at(hertz, from, index)), to)
    expect error_in(hertz, from, to, converted.at(to / 100).power().sqrt()) < 0.001
  }
}

test "a recording keeps its duration, rounded up to a whole sample" (
  size: ShortSize,
  from: Rate,
  to: Rate,
) {
  converted = resampled(Recording.new(from, size, _ => silence), to)
  expect F64(converted.size()) == (F64(size * to) / F64(from)).ceil()
}

test "at its own rate, a recording isn't filtered" {
  click = Recording.new(8000, 99, index => if index == 50 { tone_at(0.0, 1, 0) } else { silence })
  expect resampled(click, 8000) == click
}
