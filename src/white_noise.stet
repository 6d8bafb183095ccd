// The stereo white noise that every bed is filtered from.
import random { Rng }
import ./frame { Frame }
import ./wav { Rate }

pub type WhiteNoise { height: F64 }

// A higher rate spreads the noise over more frequencies, so it's raised to keep each as strong.
pub fn WhiteNoise.new(rate: Rate) -> WhiteNoise {
  WhiteNoise { height: (F64(rate) / 48_000.0).sqrt() }
}

// The channels are independent, which is what makes a bed sound wide.
pub fn WhiteNoise.next(self, edit rng: Rng) -> Frame {
  (left, right) = rng.float32_pair()
  (Frame { left, right } * 2.0 - 1.0) * @height
}
