// Plays a scene's first pass over and over. A playback that simply went on would only match that
// pass to within a rounding error, which could tip a sample to the next 16-bit step.
import ./frame { Frame }
import ./playback { Playback, mix_at }
import ./scene { Scene }
import ./wav { FrameCount }

pub type Repeater {
  frames: FrameCount,
  start: Playback,
  pub readonly playing: Playback,
  pub readonly count: Int = 0,
}
  claim identical(@start.scene, @playing.scene) and @start.count == 0
  claim @frames == @playing.scene.format.frames
  claim @count >= 0 and @playing.count <= @frames and @playing.count % @frames == @count % @frames
  claim if @count > 0 { @playing.count > 0 }

pub fn Repeater.new(scene: Scene) -> Repeater {
  claim identical(result.playing.scene, scene) and result.count == 0

  start = Playback.new(scene)
  Repeater { frames: scene.format.frames, start, playing: start }
}

pub fn Repeater.next(edit self) -> Frame {
  claim identical(@playing.scene, old @playing.scene) and @count == old @count + 1
  claim mix_at(@playing.scene, old @count % @frames) is some(frame) and identical(frame, result)

  if @playing.count == @frames { @playing = @start }
  @count += 1
  @playing.next()
}
