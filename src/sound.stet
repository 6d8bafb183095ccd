// A recording that a scene plays over its beds, with when and how loud.
import ./fader { Decibels }
import ./recording { Recording }
import ./scatter { Times }
import ./scene { Pan }

// The least and the most gain that a play may have.
pub data Level { low: Decibels, high: Decibels } where low <= high

pub type Timing = at(position: Size) | times(Times)

// The recording is ready to play: it's at the scene's rate, and its ends are faded.
pub data Sound {
  name: Text,
  recording: Frozen<Recording>,
  level: Level,
  timing: Timing,
  pan: Pan = 0.0,
}

pub fn Timing.count(self) -> Times {
  match self {
    :at(_) => 1
    :times(count) => count
  }
}

pub fn Timing.how_often(self) -> Text {
  if @count() == 1 { "once" } else { "{@count()} times" }
}

// Says whether a loop of this many frames can hold all of the sound's plays.
pub fn Sound.fits(self, frames: Int) -> Bool {
  if @timing is :at(position) and position >= frames { return false }
  @recording.size() <= frames / @timing.count()
}
