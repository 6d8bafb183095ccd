// Rain: the hiss of distant drops, a patter of nearer ones, and a few that ring as they land.
import math { tau }
import random { Rng }
import ./fader { Surge }
import ./filter { Filter }
import ./frame { Frame, ringing_floor, silence }
import ./wav { Rate }
import ./white_noise { WhiteNoise }

// The most drops that ring at once. A new one takes the place of one that has nearly always faded.
const max_drops = 6

// As measured, this much of ordinary rain's power is in its drops, and the rest is in its hiss.
const drops_share = 0.4

pub type Rain {
  rate: Rate,
  noise: WhiteNoise,
  hiss: Filter,
  patter: Filter,
  distance: Filter,  // Air takes the edge off all but the nearest drops.
  drops: [Drop; max_drops] = [Drop {}; max_drops],
  heaviness: F64 = 1.0,
  trim: F64 = 1.0,
}

// A fading tone, as a point that spirals in toward 0. Each frame turns it by `cos` and `sin`.
type Drop { x: F64 = 0.0, y: F64 = 0.0, cos: F64 = 0.0, sin: F64 = 0.0, place: Frame = silence }

pub fn Rain.new(rate: Rate) -> Rain {
  Rain {
    rate,
    noise: WhiteNoise.new(rate),
    hiss: Filter.new(rate, 200.0, 0.5),
    patter: Filter.new(rate, 2000.0, 0.8),
    distance: Filter.new(rate, 4500.0, 0.35),
  }
}

// Rain that swells has more drops in it, and isn't just louder.
pub fn Rain.follow(edit self, surge: Surge) {
  @heaviness = (0.8 * surge).exp2()

  // More drops carry more power, which would add 1 dB to each end of the declared swell.
  @trim = 1.0 / (1.0 + drops_share * (@heaviness - 1.0)).sqrt()
}

pub fn Rain.next(edit self, edit rng: Rng) -> Frame {
  var tap = silence
  if @lands(edit rng, 900.0) { tap = random_impact(edit rng) * (F64(@rate) / 48_000.0) }
  if @lands(edit rng, 35.0) { @drops[rng.below(max_drops)] = Drop.new(@rate, edit rng) }

  hiss = @hiss.split(@noise.next(edit rng)).high
  var sound = @distance.split(hiss * 0.3 + @patter.split(tap).middle * 3.5).low
  for edit drop in @drops { sound += drop.next() * 0.2 }
  sound * @trim
}

// Decides whether a drop lands in this frame, if ordinary rain has this many each second.
fn Rain.lands(self, edit rng: Rng, per_second: F64) -> Bool {
  rng.float() * F64(@rate) < per_second * @heaviness
}

// Returns a drop's strength in each channel. Most drops are small, and they fall anywhere.
fn random_impact(edit rng: Rng) -> Frame {
  strength = (2.0 * rng.float() - 1.0).powi(3)
  frame.panned(2.0 * rng.float() - 1.0) * strength
}

fn Drop.new(rate: Rate, edit rng: Rng) -> Drop {
  hertz = 900.0 * (2.0 * rng.float()).exp2()  // The top is within even the lowest rate's reach.
  fade_seconds = 0.001 + 0.003 * rng.float()
  fade = (-1.0 / (fade_seconds * F64(rate))).exp()
  angle = tau * hertz / F64(rate)
  Drop { x: 1.0, cos: fade * angle.cos(), sin: fade * angle.sin(), place: random_impact(edit rng) }
}

fn Drop.next(edit self) -> Frame {
  x = @x * @cos - @y * @sin + ringing_floor
  @y = @x * @sin + @y * @cos
  @x = x
  @place * @y
}
