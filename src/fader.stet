// Moves a bed's gain around inside its declared range, by noise that tiles over the loop.
import extra/perlin
import ./wav { Format, FrameCount }

pub const min_decibels = -80.0
pub const max_decibels = 20.0

// Any faster is a tremolo, and the longest loop would need a larger tile than perlin has.
pub const min_drift_seconds = 0.5

pub type Decibels = F64 where min_decibels <= it <= max_decibels
pub type DriftSeconds = F64 where it >= min_drift_seconds

// A bed's base level, and the least and the most gain that it may have.
pub data Swell { low: Decibels, level: Decibels, high: Decibels } where low <= level <= high

// Where a gain is in its swell: -1 at the bottom, 0 at the base level and 1 at the top.
pub type Surge = F64 where -1.0 <= it <= 1.0

// How much of the way from its level to each end of its swell a bed may go.
pub type Share = F64 where 0.0 <= it <= 1.0

// Returns the factor that scales a signal by this many decibels.
pub fn amplitude(decibels: F64) -> F64 { (10.0).pow(decibels / 20.0) }

pub fn Swell.gain(self, surge: Surge) -> F64 {
  claim @low <= result <= @high
  claim if surge == 0.0 { result == @level }
  claim if surge == 1.0 { result >= @high - 1e-9 }
  claim if surge == -1.0 { result <= @low + 1e-9 }
  claim every share: Share {
    if surge.abs() <= share + 1e-12 { @allows(result, share) }
  }

  reach = if surge < 0.0 { @level - @low } else { @high - @level }
  (@level + surge * reach).clamp(@low, @high)  // Rounding could overshoot an end.
}

// A loop has to come back to where it began, so a drift that's longer than the loop moves less far.
pub fn share_for(format: Format, seconds: DriftSeconds) -> Share {
  if seconds > format.seconds() { format.seconds() / seconds } else { 1.0 }
}

// Smooth noise whose tile is exactly as long as the loop.
pub type Drift {
  noise: perlin.Noise,
  row: F64,  // The noise has two dimensions. Time runs along one, and the other stays here.
  cells: perlin.Period,
  frames: FrameCount,
  mean: F64,
  deviation: F64,
  pub readonly share: Share,
}

// As measured, this noise rises through its mean about once in this many cells of its grid.
const cells_per_swell = 1.8

// A drift stays on this row of its noise, unless it would swell over this many times too often.
const usual_row = 0.37
const max_haste = 1.3

// A tile that's flatter than this isn't stretched any further, since it may be perfectly flat.
const min_deviation = 0.01

// `seconds` is about the time from one swell to the next. It's adjusted to fit the loop.
pub fn Drift.new(format: Format, seconds: DriftSeconds, seed: u64) -> Drift {
  wanted = (cells_per_swell * format.seconds() / seconds).round()
  cells = max(wanted, 1.0).to_int() else panic("a loop has a finite length")
  noise = tiled_noise(cells, seed)
  row = row_for(seed)

  // A tile of a few cells can lie all on one side of 0, which would hold a short loop's bed at one
  // end of its swell. So each is measured and centered. The start of a long one speaks for it all.
  values = List.filled_by(min(cells, 512) * 16, i => noise.sample(F64(i) / 16.0, row))
  mean = values.sum() / F64(values.size)
  variance = values.sum(value => (value - mean).powi(2)) / F64(values.size)
  Drift {
    noise,
    row,
    cells,
    frames: format.frames,
    mean,
    deviation: max(variance.sqrt(), min_deviation),
    share: share_for(format, seconds),
  }
}

fn tiled_noise(cells: perlin.Period, seed: u64) -> perlin.Noise {
  perlin.Noise { grid_spacing: 1.0, seed, kind: :tiled(cells), octaves: 2, gain: 0.4 }
}

// The seed shifts the noise's grid, and near a grid line the noise crosses 0 in every cell. So the
// usual row is tried on a long tile, and if it's too hasty, the row half a cell away is used.
fn row_for(seed: u64) -> F64 {
  cells = 2048
  noise = tiled_noise(cells, seed)
  values = List.filled_by(cells * 8, i => noise.sample(F64(i) / 8.0, usual_row))
  var swells = 0.0
  for i in 1..values.size {
    if values[i - 1] < 0.0 <= values[i] { swells += 1.0 }
  }

  if swells * cells_per_swell / F64(cells) > max_haste { usual_row + 0.5 } else { usual_row }
}

pub fn Drift.at(self, position: Int) -> Surge {
  claim result.abs() <= @share + 1e-12

  x = F64(position * @cells) / F64(@frames)
  full: Surge = ((@noise.sample(x, @row) - @mean) / @deviation).tanh()
  full * @share
}

// A bed's present gain, with the lowest and the highest that it has had, all in decibels.
pub type Fader {
  pub readonly swell: Swell,
  pub readonly gain: F64,
  pub readonly lowest: F64,
  pub readonly highest: F64,
}
  claim @swell.low <= @lowest <= @gain <= @highest <= @swell.high

// This fader's range takes in the whole of an earlier one's.
pub spec fn Fader.covers(self, earlier: Fader) -> Bool {
  @lowest <= earlier.lowest and earlier.highest <= @highest
}

// The gain has never strayed from the level by more than this share of the way to either end.
pub spec fn Fader.keeps_to(self, share: F64) -> Bool {
  @swell.allows(@lowest, share) and @swell.allows(@highest, share)
}

// The margin is for rounding.
spec fn Swell.allows(self, gain: F64, share: F64) -> Bool {
  @level - gain <= share * (@level - @low) + 1e-9
    and gain - @level <= share * (@high - @level) + 1e-9
}

pub fn Fader.new(swell: Swell, surge: Surge) -> Fader {
  claim identical(result.swell, swell)
  claim result.lowest == result.highest == swell.gain(surge)

  gain = swell.gain(surge)
  Fader { swell, gain, lowest: gain, highest: gain }
}

pub fn Fader.move_to(edit self, surge: Surge) {
  claim identical(@swell, old @swell)
  claim @gain == @swell.gain(surge)
  claim @lowest <= old @lowest and @highest >= old @highest

  // The range only grows as far as the gain has gone.
  claim @lowest == old @lowest or @lowest == @gain
  claim @highest == old @highest or @highest == @gain

  @gain = @swell.gain(surge)
  @lowest = min(@lowest, @gain)
  @highest = max(@highest, @gain)
}
