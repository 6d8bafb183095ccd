// Plays a scene's first pass over and over. A playback that simply went on would only match that
// pass to within a rounding error, which could tip a sample to the next 16-bit step.
import ./frame { Frame }
import ./playback { Playback, mix_at }
import ./wav { FrameCount }

pub type Repeater {
  frames: FrameCount,
  start: Playback,
  pub readonly playing: Playback,
  pub readonly count: Int = 0,
  keeps_pass: Bool,
  kept: List<Frame>,
}
  claim identical(@start.scene, @playing.scene) and @start.count == 0
  claim @frames == @playing.scene.format.frames and @count >= 0
  claim @kept.size == if @keeps_pass { @playing.count } else { 0 }
  claim if @keeps_pass or @count == 0 {
    @playing.count == min(@count, @frames)
  } else {
    @playing.count == (@count - 1) % @frames + 1
  }
  claim every position, frame in @kept {
    mix_at(@playing.scene, position) is some(mix) and identical(mix, frame)
  }

// With `keeps_pass`, the first pass is held in memory. Otherwise each is played from the same
// start.
pub fn Repeater.new(take start: Playback, keeps_pass: Bool) -> Repeater {
  proved require start.count == 0
  claim identical(result.playing.scene, start.scene) and result.count == 0

  frames = start.frames()
  var kept = List<Frame>()
  if keeps_pass { kept.reserve(frames) }

  Repeater { frames, start, playing: start, keeps_pass, kept }
}

// The playback of a whole pass, for its faders and its peak.
pub fn Repeater.whole_pass(self) -> Playback {
  proved require @count > 0 and @count % @playing.scene.format.frames == 0
  claim identical(result.scene, @playing.scene) and result.count == result.scene.format.frames

  @playing
}

pub fn Repeater.next(edit self) -> Frame {
  claim identical(@playing.scene, old @playing.scene) and @count == old @count + 1
  claim mix_at(@playing.scene, old @count % @frames) is some(frame) and identical(frame, result)

  position = @count % @frames
  @count += 1
  if position < @kept.size { return @kept[position] }

  if @playing.count == @frames { @playing = @start }
  frame = @playing.next()
  if @keeps_pass { @kept.push(frame) }
  frame
}
