import ./wav { max_frames, min_rate }

const lopsided = Swell { low: -20.0, level: -6.0, high: -2.0 }

expect amplitude(0.0) == 1.0
expect amplitude(-20.0).is_near(0.1, 1e-12)
expect amplitude(6.0).is_near(1.99526, 1e-5)

expect lopsided.gain(-0.5) == -13.0
expect lopsided.gain(0.5) == -4.0

test "a fader remembers how far it has gone" {
  var fader = Fader.new(lopsided, 0.5)
  expect (fader.lowest, fader.gain, fader.highest) == (-4.0, -4.0, -4.0)
  for surge in [-0.5, 0.75, 0.0] { fader.move_to(surge) }
  expect (fader.lowest, fader.gain, fader.highest) == (-13.0, -6.0, -3.0)
}

// `Drift.at` doesn't wrap its position, so this fails unless the noise itself tiles.
test "the drift runs on past the loop's end into its own start" (
  format: Format,
  seconds: DriftSeconds,
  seed: u64,
  position: u16,
) {
  drift = Drift.new(format, seconds, seed)
  expect drift.at(format.frames) == drift.at(0)
  expect drift.at(format.frames + position).is_near(drift.at(position), 1e-7)
}

test "a drift that's exactly as long as the loop has all of its swell" (frames: FrameCount) {
  // These rates make any length a short decimal, as a scene would give it.
  (rate, places) = each((10_000, 4), (100_000, 5))
  written = "{frames / rate}.{(frames % rate).zero_pad(places)}"
  if written.to_float() is some(number) and DriftSeconds.of(number) is some(seconds) {
    expect share_for(Format { frames, rate }, seconds) == 1.0
    expect share_for(Format { frames: frames - 1, rate }, seconds) < 1.0
  }
}

test "the fastest drift tiles over the longest loop" {
  drift = Drift.new(Format { frames: max_frames, rate: min_rate }, min_drift_seconds, 1)
  expect drift.at(max_frames) == drift.at(0)
  expect drift.at(max_frames - 1).is_near(drift.at(0), 0.01)
}

test "a drift centers on the base level, nears both ends, and swells about as often as asked" (
  seed: u64,
) {
  drift = Drift.new(Format { frames: 2000 * 8000, rate: 8000 }, 10.0, seed)
  surges = List.filled_by(4000, i => F64(drift.at(i * 4000)))
  expect (surges.sum() / 4000.0).abs() < 0.15
  expect surges.any(surge => surge < -0.9) and surges.any(surge => surge > 0.9)

  var swells = 0
  for i in 1..surges.size {
    if surges[i - 1] < 0.0 <= surges[i] { swells += 1 }
  }

  // This asks for 200. How near the seed puts the noise's row to a grid line moves the average
  // between 155 and 265, and chance adds to that, so the promise is a factor of 1.5 either way.
  expect 133 <= swells <= 300
}

// Returns how many times a drift of 10 seconds rises through its base level in a loop.
fn swells_in(seconds: Int, seed: u64) -> Int {
  drift = Drift.new(Format { frames: seconds * 8000, rate: 8000 }, 10.0, seed)
  surges = List.filled_by(2 * seconds, i => F64(drift.at(i * 4000)))
  List.filled_by(surges.size - 1, i => surges[i] < 0.0 <= surges[i + 1]).count(rises => rises)
}

// This seed puts a line of the noise's grid right by its usual row.
expect 133 <= swells_in(2000, 144) <= 300

// Chance evens out in a loop this long, which leaves the pace that the seed itself gives.
test "no seed makes a drift much faster or slower than was asked" {
  set_time_limit(120s)
  expect 1500 <= swells_in(20_000, u64(each(0..300))) <= 2700
}

// With seed 6, the 10-second loop's raw noise stays near the top of its range throughout.
test "a short loop swells both ways too, by its share" {
  seconds = each(1, 5, 10, 20)
  drift = Drift.new(Format { frames: seconds * 8000, rate: 8000 }, 10.0, u64(each(0..50)))
  share = min(F64(seconds) / 10.0, 1.0)
  surges = List.filled_by(200, i => drift.at(i * seconds * 40) / share)
  expect (surges.sum() / 200.0).abs() < 0.15
  expect surges.any(surge => surge < -0.5) and surges.any(surge => surge > 0.5)
}
