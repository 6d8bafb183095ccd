// One sound's plays in a loop. What's heard of them depends on the position alone, so a play that
// runs past the loop's end goes on at its start, and every pass is the same.
import random { Rng }
import ./fader { amplitude }
import ./frame { Frame }
import ./scatter { is_fair_gap, scatter }
import ./sound { Level, Sound }
import ./wav { FrameCount }

// A play starts `delay` frames after its cue's first one. `gain` is in decibels.
type Play { delay: Int, gain: F64, factors: Frame }

pub type Cue {
  pub readonly sound: Sound,
  pub readonly frames: FrameCount,
  first_start: Int,
  plays: List<Play>,
}
  claim 0 <= @first_start < @frames
  claim @plays.size >= 1 and @plays[0].delay == 0

  // It plays when it was asked to, or as often.
  claim match @sound.timing {
    :at(position) => @plays.size == 1 and @first_start == position
    :times(count) => @plays.size == count
  }

  // Each play is over before the next starts, even across the loop point.
  claim every i in 0..@plays.size {
    is_fair_gap(@next_delay(i) - @plays[i].delay, @plays.size, @sound.recording.size(), @frames)
  }

  // What scales a play is its pan and a gain that's within the sound's level.
  claim every play in @plays {
    @sound.level.low <= play.gain <= @sound.level.high
      and identical(play.factors, frame.panned(@sound.pan) * amplitude(play.gain))
  }

pub fn Cue.new(sound: Sound, frames: FrameCount, edit seeds: Rng) -> Cue {
  require sound.fits(frames)
  claim identical(result.sound, sound) and result.frames == frames

  var times = random.new(seeds.next()), gains = random.new(seeds.next())
  first_start: Int = match sound.timing {
    :at(position) => position
    :times(_) => times.below(frames)
  }

  count = sound.timing.count()
  delays = scatter(count, sound.recording.size(), frames, edit times)
  plays = List.filled_by(count, index => {
    gain = pick_gain(sound.level, edit gains)
    Play { delay: delays[index], gain, factors: frame.panned(sound.pan) * amplitude(gain) }
  })

  Cue { sound, frames, first_start, plays }
}

fn pick_gain(level: Level, edit rng: Rng) -> F64 {
  claim level.low <= result <= level.high

  // Rounding could overshoot an end.
  (level.low + rng.float() * (level.high - level.low)).clamp(level.low, level.high)
}

// Returns what's heard of the sound at a position, or none if it isn't playing.
pub fn Cue.frame_at(self, position: Int) -> Frame? {
  require 0 <= position < @frames

  // Every frame of every play is heard in its place, whichever side of the loop point that's on.
  claim every play in @plays {
    every index in 0..@sound.recording.size() {
      if @position_of(play, index) == position {
        result is some(heard) and identical(heard, @sound.recording.at(index) * play.factors)
      }
    }
  }

  // Nothing else is.
  claim if result is not none {
    any play in @plays {
      any index in 0..@sound.recording.size() { @position_of(play, index) == position }
    }
  }

  prove every i in 0..@plays.size { 0 <= @plays[i].delay and @next_delay(i) <= @frames } by {
    in_order(self, i, @plays.size - 1)
  }

  elapsed = @elapsed(position)
  prove every i in 0..@plays.size {
    every index in 0..@sound.recording.size() {
      if @position_of(@plays[i], index) == position { elapsed == @plays[i].delay + index }
    }
  }

  play = @plays[@latest_play(elapsed)]
  index = elapsed - play.delay
  if index >= @sound.recording.size() { return none }
  @sound.recording.at(index) * play.factors
}

spec fn Cue.position_of(self, play: Play, index: Int) -> Int {
  (@first_start + play.delay + index) % @frames
}

// Returns how many frames there are from a position until the sound is next heard.
pub fn Cue.rest_from(self, position: Int) -> Int {
  require 0 <= position < @frames
  claim every later in position..@frames {
    if later < position + result { @frame_at(later) is none }
  }

  elapsed = @elapsed(position)
  latest = @latest_play(elapsed)
  if elapsed - @plays[latest].delay < @sound.recording.size() { return 0 }

  rest = @next_delay(latest) - elapsed
  prove every later in position..min(position + rest, @frames) {
    @elapsed(later) == elapsed + later - position and @latest_play(@elapsed(later)) == latest
  }

  rest
}

// Returns how many frames it is since the first play last started.
fn Cue.elapsed(self, position: Int) -> Int {
  if position >= @first_start { position - @first_start } else { position - @first_start + @frames }
}

fn Cue.latest_play(self, elapsed: Int) -> Int {
  require 0 <= elapsed < @frames
  claim 0 <= result < @plays.size and @plays[result].delay <= elapsed < @next_delay(result)
  claim every i in 0..@plays.size {
    if @plays[i].delay <= elapsed < @next_delay(i) { result == i }
  }

  // The search only compares neighbors. As all of the plays are in order, no other could match.
  prove every i in 0..@plays.size {
    every j in i + 1..@plays.size { @next_delay(i) <= @plays[j].delay }
  } by {
    in_order(self, i, j)
  }

  @plays.partition_point(play => play.delay <= elapsed) - 1
}

proof fn in_order(cue: Cue, earlier: Int, later: Int) {
  require 0 <= earlier <= later < cue.plays.size
  claim cue.plays[earlier].delay <= cue.plays[later].delay
  claim cue.next_delay(earlier) <= cue.next_delay(later)
  claim if earlier < later { cue.next_delay(earlier) <= cue.plays[later].delay }

  if earlier < later { in_order(cue, earlier, later - 1) }
}

// The play after the last is the first one of the next pass.
fn Cue.next_delay(self, play: Int) -> Int {
  if play + 1 < @plays.size { @plays[play + 1].delay } else { @frames }
}

// Returns the lowest and the highest of the plays' gains.
pub fn Cue.gains(self) -> (F64, F64) {
  claim @sound.level.low <= result.0 and result.1 <= @sound.level.high
  claim every play in @plays { result.0 <= play.gain <= result.1 }

  var lowest = @plays[0].gain, highest = @plays[0].gain
  for play in @plays {
    lowest = min(lowest, play.gain)
    highest = max(highest, play.gain)
  }

  (lowest, highest)
}
