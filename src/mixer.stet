// Plays a scene's beds round and round, a frame at a time.
//
// The loop has no seam to hide. The noise, gains and tunings depend only on the position in the
// loop, so they repeat exactly. All that's carried from frame to frame is ringing that dies away,
// and a mixer starts by playing the loop's end, so its first frame has that ringing in it already.
import random { Rng }
import ./fader { Drift, Fader, Surge, Swell, amplitude, share_for }
import ./filter { Filter }
import ./frame { Frame, silence }
import ./loudness
import ./rain { Rain }
import ./scene { Bed, Kind, Scene }
import ./surf { Surf }
import ./wav { Format }
import ./wind { Wind }

// Gains and tunings are set this often, which is far too often to hear as steps.
const block_frames = 32

// Anything that rings has to die away completely in this time. The slowest is a track's 30 Hz
// filter, which falls by 1,100 dB a second.
const run_up_seconds = 1

// How loud a bed is at level 0. Rain and wind come close by themselves, but surf's loudness goes by
// the waves that the seed picks, so it's measured and trimmed in any loop that's this long or more.
const level_0_lufs = -19.0
const min_trimmed_seconds = 1

type Voice = rain(Rain) | wind(Wind) | surf(Surf)

spec fn Voice.kind(self) -> Kind {
  match self {
    :rain(_) => :rain
    :wind(_) => :wind
    :surf(_) => :surf
  }
}

fn Voice.new(kind: Kind, format: Format, seed: u64) -> Voice {
  match kind {
    :rain => :rain(Rain.new(format.rate))
    :wind => :wind(Wind.new(format.rate))
    :surf => :surf(Surf.new(format, seed))
  }
}

fn Voice.start_block(edit self, position: Int, surge: Surge) {
  match edit self {
    :rain(rain) => rain.follow(surge)
    :wind(wind) => wind.follow(surge)
    :surf(surf) => surf.move_to(position)
  }
}

fn Voice.next(edit self, edit rng: Rng) -> Frame {
  match edit self {
    :rain(rain) => rain.next(edit rng)
    :wind(wind) => wind.next(edit rng)
    :surf(surf) => surf.next(edit rng)
  }
}

// A bed that's playing.
type Track {
  voice: Voice,
  drift: Drift,
  fader: Fader,
  pan: Frame,
  noise_seed: u64,
  rng: Rng,
  rumble: Filter,
  factors: Frame,
}
  // What scales the sound is the fader's gain, which is inside its swell.
  claim identical(@factors, @pan * amplitude(@fader.gain))
  claim @fader.keeps_to(@drift.share)

// The track has the bed's kind of sound and its pan, and its gain is held to the bed's own share of
// its own swell.
spec fn Track.plays(self, bed: Bed, format: Format) -> Bool {
  @voice.kind() == bed.kind
    and identical(@pan, frame.panned(bed.pan))
    and identical(@fader.swell, bed.swell)
    and identical(@drift.share, share_for(format, bed.drift))
}

fn Track.new(bed: Bed, format: Format, edit seeds: Rng) -> Track {
  claim result.plays(bed, format)

  drift = Drift.new(format, bed.drift, seeds.next())
  fader = Fader.new(bed.swell, drift.at(0))
  pan = frame.panned(bed.pan)
  noise_seed = seeds.next()
  Track {
    voice: Voice.new(bed.kind, format, seeds.next()),
    drift,
    fader,
    pan,
    noise_seed,
    rng: random.new(noise_seed),
    rumble: Filter.new(format.rate, 30.0),
    factors: pan * amplitude(fader.gain),
  }
}

fn Track.start_block(edit self, position: Int) {
  claim identical(@fader.swell, old @fader.swell)

  surge = @drift.at(position)
  @fader.move_to(surge)
  @factors = @pan * amplitude(@fader.gain)
  @voice.start_block(position, surge)

  // Each block has its own random numbers, so that it's the same on every pass.
  @rng = random.stream(@noise_seed, position / block_frames)
}

// Rumble that's too low to hear is taken out, since it would only use up headroom.
fn Track.next(edit self) -> Frame { @rumble.split(@voice.next(edit @rng)).high * @factors }

pub type Mixer { pub readonly format: Format, tracks: List<Track>, pub readonly position: Int }
  claim 0 <= @position < @format.frames

// Each of the scene's beds has a track, in the same order.
pub spec fn Mixer.obeys(self, scene: Scene) -> Bool {
  @tracks.size == scene.beds.size
    and every i in 0..@tracks.size { @tracks[i].plays(scene.beds[i], scene.format) }
}

// Returns a mixer whose next frame is the loop's first.
pub fn Mixer.new(scene: Scene) -> Mixer {
  claim result.format == scene.format and result.position == 0
  claim result.obeys(scene)

  tracks = List.filled_by(scene.beds.size, index => {
    var seeds = seeds_for(scene, index)
    var track = Track.new(scene.beds[index], scene.format, edit seeds)
    if edit track.voice is :surf(surf) { surf.trim = surf_trim(scene, index) }
    track
  })

  Mixer.after_run_up(scene.format, tracks)
}

fn Mixer.after_run_up(format: Format, take tracks: List<Track>) -> Mixer {
  // The run-up starts where a block does. In a short loop, it goes round many times.
  run_up = run_up_seconds * format.rate
  start = (-run_up).floor_mod(format.frames)
  var mixer = Mixer { format, tracks, position: start - start % block_frames }
  for _ in 0..run_up { _ = mixer.next() }
  while mixer.position != 0 { _ = mixer.next() }
  mixer
}

// Plays a bed's surf alone, unpanned and at a steady level 0, and returns the factor that makes it
// as loud as it should be. With no swell, its drift makes no difference.
fn surf_trim(scene: Scene, index: Int) -> F64 {
  format = scene.format
  if format.frames < min_trimmed_seconds * format.rate { return 1.0 }

  steady = Bed { kind: :surf, swell: Swell { low: 0.0, level: 0.0, high: 0.0 }, drift: 1.0 }
  var seeds = seeds_for(scene, index)
  var alone = Mixer.after_run_up(format, [Track.new(steady, format, edit seeds)])
  found = loudness.measure(format, () => alone.next()).loudness(0.0)
    else panic("a second of surf is far above the meter's gate")
  amplitude(level_0_lufs - found)
}

// A bed's seeds go by its place among its own kind, so adding wind doesn't change the rain.
fn seeds_for(scene: Scene, index: Int) -> Rng {
  kind = scene.beds[index].kind
  var kind_seeds = random.stream(scene.seed, Int(kind))
  random.stream(kind_seeds.next(), scene.beds[..index].count(bed => bed.kind == kind))
}

pub fn Mixer.next(edit self) -> Frame {
  claim @format == old @format
  claim @position == (old @position + 1) % @format.frames
  claim every scene: Scene {
    if (old self).obeys(scene) { @obeys(scene) }
  }

  claim @tracks.size == old @tracks.size
  claim every i in 0..@tracks.size { @tracks[i].fader.covers((old @tracks)[i].fader) }

  var mix = silence
  for edit track in @tracks {
    if @position % block_frames == 0 { track.start_block(@position) }
    mix += track.next()
  }

  @position = if @position + 1 == @format.frames { 0 } else { @position + 1 }
  mix
}

pub spec fn Mixer.fader(self, bed: Int) -> Fader? { @tracks.get(bed)?.fader }

// Returns each bed's fader, in the scene's order.
pub fn Mixer.faders(self) -> List<Fader> {
  claim result.size == @tracks.size
  claim every bed, fader in result { @fader(bed) is some(own) and identical(own, fader) }

  @tracks.map(track => track.fader)
}
