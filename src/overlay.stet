// Lays a scene's sounds over its beds.
import fnv
import random { Rng }
import ./cue { Cue }
import ./frame { Frame }
import ./scene { Kind, Scene }

// The loop is divided into stretches of this many frames, and only the cues that are heard in a
// stretch are asked for its frames. So a long list of sounds costs little while they're resting.
const stretch_frames = 1024

// Returns a cue for each of the scene's sounds, in the same order.
pub fn cues_for(scene: Scene) -> List<Frozen<Cue>> {
  claim are_cues_of(result, scene)

  List.filled_by(scene.sounds.size, index => {
    var seeds = seeds_for(scene, index)
    Frozen.of(Cue.new(scene.sounds[index], scene.format.frames, edit seeds))
  })
}

pub spec fn are_cues_of(cues: [Frozen<Cue>], scene: Scene) -> Bool {
  cues.size == scene.sounds.size and every i, cue in cues {
    identical(cue.sound, scene.sounds[i]) and cue.frames == scene.format.frames
  }
}

// A sound's seeds go by its name and its place among the sounds of that name, so adding gulls
// doesn't move the thunder. The streams before this one are the beds'.
fn seeds_for(scene: Scene, index: Int) -> Rng {
  name = scene.sounds[index].name
  var sound_seeds = random.stream(scene.seed, Kind.all.size)
  name_seed = sound_seeds.next() ^ fnv.hash_64(name)
  random.stream(name_seed, scene.sounds[..index].count(sound => sound.name == name))
}

// The beds' frame, plus what's heard of every cue at that position.
pub spec fn with_sounds(beds: Frame, cues: [Frozen<Cue>], position: Int) -> Frame {
  last = cues.last() else return beds
  mix = with_sounds(beds, cues[..cues.size - 1], position)
  if 0 <= position < last.frames and last.frame_at(position) is some(heard) {
    mix + heard
  } else {
    mix
  }
}

// Throughout this stretch, the two lists of cues add the same sound to any beds.
spec fn sound_alike(first: [Frozen<Cue>], second: [Frozen<Cue>], stretch: Int) -> Bool {
  every position in stretch * stretch_frames..(stretch + 1) * stretch_frames {
    every beds: Frame {
      identical(with_sounds(beds, first, position), with_sounds(beds, second, position))
    }
  }
}

pub type Overlay { pub readonly cues: List<Frozen<Cue>>, stretch: Int, sounding: List<Frozen<Cue>> }
  claim sound_alike(@sounding, @cues, @stretch)

pub fn Overlay.new(scene: Scene) -> Overlay {
  claim identical(result.cues, cues_for(scene))

  cues = cues_for(scene)
  Overlay { cues, stretch: 0, sounding: sounding_in(cues, 0) }
}

fn sounding_in(cues: [Frozen<Cue>], stretch: Int) -> List<Frozen<Cue>> {
  claim sound_alike(result, cues, stretch)

  var sounding = List<Frozen<Cue>>()
  for cue in cues {
    if cue.rest_from(stretch * stretch_frames) < stretch_frames { sounding.push(cue) }
  }

  sounding
}

pub fn Overlay.add_to(edit self, beds: Frame, position: Int) -> Frame {
  require position >= 0
  claim identical(@cues, old @cues)
  claim identical(result, with_sounds(beds, @cues, position))

  if position / stretch_frames != @stretch {
    @stretch = position / stretch_frames
    @sounding = sounding_in(@cues, @stretch)
  }

  var mix = beds
  for done, cue in @sounding {
    invariant identical(mix, with_sounds(beds, @sounding[..done], position))

    if cue.frame_at(position) is some(heard) { mix += heard }
  }

  mix
}
