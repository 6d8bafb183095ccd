// A stereo state-variable filter. Unlike a plain biquad, it stays stable while it's retuned.
import math { pi }
import ./frame { Frame, silence }
import ./wav { Rate }

// The resonance that gives the flattest response, with no peak at the cutoff.
pub const flat = (0.5).sqrt()

// The filter breaks down at half the sample rate, so a cutoff is held to this share of the rate.
const max_cutoff = 0.45

pub type Filter {
  rate: Rate,
  damping: F64,
  step: F64 = 0.0,
  scale: F64 = 1.0,
  band_state: Frame = silence,
  low_state: Frame = silence,
}

// What lies below, around and above the cutoff. The three add up to the input.
pub data Bands { low: Frame, middle: Frame, high: Frame }

// `resonance` is the filter's Q.
pub fn Filter.new(rate: Rate, hertz: F64, resonance: F64 = flat) -> Filter {
  var filter = Filter { rate, damping: 1.0 / resonance }
  filter.tune(hertz)
  filter
}

pub fn Filter.tune(edit self, hertz: F64) {
  @step = (pi * min(hertz / F64(@rate), max_cutoff)).tan()
  @scale = 1.0 / (1.0 + @step * (@step + @damping))
}

pub fn Filter.split(edit self, input: Frame) -> Bands {
  high = (input - @band_state * (@damping + @step) - @low_state) * @scale
  band = high * @step + @band_state
  low = band * @step + @low_state
  @band_state = high * @step + band
  @low_state = band * @step + low
  Bands { low, middle: band * @damping, high }
}
