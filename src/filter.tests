import math { tau }

// Returns how much of a tone's amplitude is left in the low, middle and high bands, to two places.
fn response(rate: Rate, cutoff: F64, hertz: F64) -> Text {
  var filter = Filter.new(rate, cutoff), text = ""
  for i in 0..=4000 {
    // With a sine on one side and a cosine on the other, a frame's power is the same at any phase.
    angle = tau * hertz * F64(i) / F64(rate)
    bands = filter.split(Frame { left: angle.sin(), right: angle.cos() })
    if i == 4000 {
      text =
        [bands.low, bands.middle, bands.high].map(band => band.power().sqrt().to_fixed(2)).join(" ")
    }
  }

  text
}

test response {
  48_000, 1000.0, 1.0      => "1.00 0.00 0.00"
  48_000, 1000.0, 500.0    => "0.97 0.69 0.24"
  48_000, 1000.0, 1000.0   => "0.71 1.00 0.71"
  48_000, 1000.0, 24_000.0 => "0.00 0.00 1.00"
  8000, 9000.0, 3600.0     => "0.71 1.00 0.71"
}
