// Plays a scene from its first frame. Its claims tie each frame to the scene and the position
// alone, so that a proof can tell that two playbacks of one scene are the same sound.
import ./cue { Cue }
import ./fader { Fader }
import ./frame { Frame }
import ./mixer { Mixer }
import ./overlay { Overlay, are_cues_of, cues_for, with_sounds }
import ./scene { Scene }
import ./wav { FrameCount }

// The scene's beds and sounds at a position, before the master gain. It's none only after a panic.
pub spec fn mix_at(scene: Scene, position: Int) -> Frame? {
  (beds, _) = try stepped(try mixer_after(scene, position))
  with_sounds(beds, try cues_of(scene), position % scene.format.frames)
}

// The gain in decibels that a bed has in the frame at a position.
pub spec fn gain_at(scene: Scene, bed: Int, position: Int) -> F64? {
  (try mixer_after(scene, position + 1)).fader(bed)?.gain
}

// The fader is this bed's: it has the bed's swell, and its range takes in each gain that the bed
// has in the first `count` frames.
pub spec fn is_range_of(fader: Fader, scene: Scene, bed: Int, count: Int) -> Bool {
  scene.beds.get(bed) is some(own)
    and identical(fader.swell, own.swell)
    and every position in 0..count {
      gain_at(scene, bed, position) is some(gain) and fader.lowest <= gain <= fader.highest
    }
}

// If this bed's drift is longer than the loop, the fader has only gone its share of the way.
pub spec fn keeps_its_share(fader: Fader, scene: Scene, bed: Int) -> Bool {
  length = F64(scene.format.frames) / F64(scene.format.rate)
  scene.beds.get(bed) is some(own) and if own.drift > length { fader.keeps_to(length / own.drift) }
}

// No sample in the scene's first `count` frames is further from 0 than this.
pub spec fn stays_within(peak: F64, scene: Scene, count: Int) -> Bool {
  every position in 0..count {
    mix_at(scene, position) is some(mix) and mix.left.abs() <= peak and mix.right.abs() <= peak
  }
}

// The scene's mixer once it has played this many frames.
spec fn mixer_after(scene: Scene, count: Int) -> Mixer? {
  if count <= 0 { return started(scene) }
  (_, later) = try stepped(try mixer_after(scene, count - 1))
  later
}

// These three are for the spec functions, which can only call code that may not return if its
// result is optional.
pub fn cues_of(scene: Scene) -> List<Frozen<Cue>>? { cues_for(scene) }

fn started(scene: Scene) -> Mixer? { Mixer.new(scene) }

fn stepped(mixer: Mixer) -> (Frame, Mixer)? {
  var later = copy mixer
  frame = later.next()
  (frame, later)
}

pub type Playback {
  mixer: Mixer,
  overlay: Overlay,
  pub readonly scene: ProofOnly<Scene>,
  pub readonly count: Int = 0,
  pub readonly peak: F64 = 0.0,  // the highest sample so far
}
  claim @count >= 0
  claim mixer_after(@scene, @count) is some(mixer) and identical(mixer, @mixer)
  claim @mixer.obeys(@scene)
  claim @mixer.format == @scene.format and @mixer.position == @count % @scene.format.frames
  claim cues_of(@scene) is some(cues) and identical(cues, @overlay.cues)
  claim every bed in 0..@scene.beds.size {
    @mixer.fader(bed) is some(fader) and is_range_of(fader, @scene, bed, @count)
  }
  claim @peak.is_nan() or stays_within(@peak, @scene, @count)

pub fn Playback.new(scene: Scene) -> Playback {
  claim identical(result.scene, scene) and result.count == 0

  Playback { mixer: Mixer.new(scene), overlay: Overlay.new(scene), scene: proof_only(scene) }
}

pub fn Playback.next(edit self) -> Frame {
  claim identical(@scene, old @scene) and @count == old @count + 1
  claim mix_at(@scene, old @count) is some(frame) and identical(frame, result)

  position = @mixer.position
  beds = @mixer.next()
  mix = @overlay.add_to(beds, position)
  @count += 1
  @peak = max(@peak, mix.peak())
  mix
}

pub fn Playback.frames(self) -> FrameCount {
  claim result == @scene.format.frames

  @mixer.format.frames
}

pub fn Playback.faders(self) -> List<Fader> {
  claim result.size == @scene.beds.size
  claim every bed, fader in result { is_range_of(fader, @scene, bed, @count) }
  claim every bed, fader in result { keeps_its_share(fader, @scene, bed) }

  @mixer.faders()
}

pub fn Playback.cues(self) -> List<Frozen<Cue>> {
  claim cues_of(@scene) is some(cues) and identical(cues, result)
  claim are_cues_of(result, @scene)

  @overlay.cues
}
