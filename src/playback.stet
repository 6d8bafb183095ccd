// Plays a scene from its first frame. Its claims tie each frame to the scene and the position
// alone, so that a proof can tell that two playbacks of one scene are the same sound.
import ./fader { Fader }
import ./frame { Frame }
import ./mixer { Mixer }
import ./scene { Scene }

// The scene's sound at a position, before the master gain. It's none only if the mixer panics.
pub spec fn mix_at(scene: Scene, position: Int) -> Frame? {
  (frame, _) = try stepped(try mixer_after(scene, position))
  frame
}

// The scene's mixer once it has played this many frames.
spec fn mixer_after(scene: Scene, count: Int) -> Mixer? {
  if count <= 0 { return started(scene) }
  (_, later) = try stepped(try mixer_after(scene, count - 1))
  later
}

// These two are for the spec functions, which can only call code that may not return if its result
// is optional.
fn started(scene: Scene) -> Mixer? { Mixer.new(scene) }

fn stepped(mixer: Mixer) -> (Frame, Mixer)? {
  var later = copy mixer
  frame = later.next()
  (frame, later)
}

pub type Playback { mixer: Mixer, pub readonly scene: ProofOnly<Scene>, pub readonly count: Int }
  claim @count >= 0
  claim mixer_after(@scene, @count) is some(mixer) and identical(mixer, @mixer)
  claim @mixer.obeys(@scene)

pub fn Playback.new(scene: Scene) -> Playback {
  claim identical(result.scene, scene) and result.count == 0

  Playback { mixer: Mixer.new(scene), scene: proof_only(scene), count: 0 }
}

pub fn Playback.next(edit self) -> Frame {
  claim identical(@scene, old @scene) and @count == old @count + 1
  claim mix_at(@scene, old @count) is some(frame) and identical(frame, result)

  @count += 1
  @mixer.next()
}

pub fn Playback.faders(self) -> List<Fader> { @mixer.faders() }
