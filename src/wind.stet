// Wind: a rush of air, and two howls that rise in pitch with each gust.
import random { Rng }
import ./fader { Surge }
import ./filter { Filter }
import ./frame { Frame }
import ./white_noise { WhiteNoise }
import ./wav { Rate }

pub type Wind {
  noise: WhiteNoise,
  rush: Filter,
  howl: Filter,
  whistle: Filter,
  whistle_gain: F64 = 0.0,
  trim: F64 = 1.0,
}

pub fn Wind.new(rate: Rate) -> Wind {
  Wind {
    noise: WhiteNoise.new(rate),
    rush: Filter.new(rate, 300.0, 0.6),
    howl: Filter.new(rate, 420.0, 7.0),
    whistle: Filter.new(rate, 950.0, 16.0),
  }
}

pub fn Wind.follow(edit self, surge: Surge) {
  @rush.tune(300.0 * (0.9 * surge).exp2())
  @howl.tune(420.0 * (0.6 * surge).exp2())
  @whistle.tune(950.0 * (0.7 * surge).exp2())

  // Only a strong gust whistles.
  @whistle_gain = 0.2 * (1.0 + surge).powi(2)

  // Higher tunings let more through, which would add 3 dB to each end of the declared swell.
  @trim = (-0.5 * surge).exp2()
}

pub fn Wind.next(edit self, edit rng: Rng) -> Frame {
  air = @noise.next(edit rng)
  tones = @howl.split(air).middle * 1.6 + @whistle.split(air).middle * @whistle_gain
  (@rush.split(@noise.next(edit rng)).low + tones) * @trim
}
