import ./loudness
import ./wav { Format }

fn loudness_at(surge: Surge) -> F64 {
  var wind = Wind.new(16_000), rng = random.new(1)
  wind.follow(surge)
  measured = loudness.measure(Format { frames: 160_000, rate: 16_000 }, () => wind.next(edit rng))
  measured.loudness(0.0) else panic("wind isn't silent")
}

test "a gust changes the wind's tone, and leaves its loudness to the bed's gain" {
  expect loudness_at(each(-1.0, -0.5, 0.5, 1.0)).is_near(loudness_at(0.0), 0.5)
}
