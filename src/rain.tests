import ./loudness
import ./processor { is_slow }
import ./wav { Format }

fn loudness_at(surge: Surge, rate: Rate) -> F64 {
  var rain = Rain.new(rate), rng = random.new(1)
  rain.follow(surge)
  measured = loudness.measure(Format { frames: 20 * rate, rate }, () => rain.next(edit rng))
  measured.loudness(0.0) else panic("rain isn't silent")
}

test "a downpour changes the rain's tone, and leaves its loudness to the bed's gain" {
  rate = each(8000, 44_100)
  usual = loudness_at(0.0, rate)
  for surge in [-1.0, -0.5, 0.5, 1.0] { expect loudness_at(surge, rate).is_near(usual, 0.2) }
}

fn drops_at(surge: Surge) -> Int {
  var rain = Rain.new(8000), rng = random.new(1)
  rain.follow(surge)
  List.filled_by(80_000, _ => rain.lands(edit rng, 900.0)).count(has_landed => has_landed)
}

test "a downpour has more drops, and a lull has fewer" {
  expect 3 * drops_at(-1.0) < 2 * drops_at(0.0) and 3 * drops_at(0.0) < 2 * drops_at(1.0)
}

test "a drop doesn't slow the rain down, however long it's left to fade" (rate: Rate, seed: u64) {
  set_time_limit(120s)
  var rng = random.new(seed)
  var drop = Drop.new(rate, edit rng)
  for _ in 0..4 * rate {
    _ = drop.next()
    expect not is_slow(drop.x) and not is_slow(drop.y)
  }
}
