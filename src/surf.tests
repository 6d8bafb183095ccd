fn gap(first: Layers, second: Layers) -> F64 {
  apart = first - second
  max(apart.roar.peak(), max(apart.crash.peak(), apart.foam.peak()))
}

// `Waves.at` doesn't wrap its position, so this fails unless the waves themselves repeat.
test "the waves run on past the loop's end into its own start" (
  format: Format,
  seed: u64,
  position: u16,
) {
  waves = Waves.new(format, seed)
  expect gap(waves.at(format.frames + position), waves.at(position)) < 1e-8
}

test "no wave starts or stops abruptly" (seed: u64) {
  waves = Waves.new(Format { frames: 27 * 8000, rate: 8000 }, seed)
  steps = List.filled_by(2700, i => gap(waves.at(80 * i), waves.at(80 * (i + 1))))
  expect steps.all(step => step < 0.02)
}

test "a wave breaks about every nine seconds" (seed: u64) {
  waves = Waves.new(Format { frames: 60 * 8000, rate: 8000 }, seed)
  is_breaking = List.filled_by(601, i => waves.at(800 * i).crash.peak() > 0.5)
  expect List.filled_by(600, i => is_breaking[i + 1] and not is_breaking[i]).count(it => it) == 7
}
