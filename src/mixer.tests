import ./fader { Swell }
import ./loudness
import ./wav { Rate, to_pcm }

type ShortLoop = Int where 1 <= it <= 20_000

// At 8000 Hz, a drift can be exactly as long as one of these.
type DriftLongLoop = Int where 4000 <= it <= 20_000

// What a loop has after its first second. At 8000 Hz, the longest has three waves.
type SpareFrames = Int where 0 <= it <= 200_000

fn steady(kind: Kind, level: F64 = 0.0) -> Bed {
  Bed { kind, swell: Swell { low: level, level, high: level }, drift: 2.0 }
}

fn scene_of(beds: List<Bed>, frames: Int, rate: Rate = 8000, seed: u64 = 1) -> Scene {
  Scene { format: Format { frames, rate }, seed, beds }
}

fn play(scene: Scene, passes: Int = 1) -> List<Frame> {
  var mixer = Mixer.new(scene)
  List.filled_by(passes * scene.format.frames, _ => mixer.next())
}

fn are_alike(first: [Frame], second: [Frame]) -> Bool {
  require first.size == second.size

  List.filled_by(first.size, i => (first[i] - second[i]).peak()).all(gap => gap < 1e-10)
}

// The mixer isn't reset between passes, so the second really does follow on from the first.
test "the second pass is the same as the first" (
  first: Bed,
  second: Bed,
  frames: ShortLoop,
  seed: u64,
) {
  sound = play(scene_of([first, second], frames, seed: seed), 2)
  expect are_alike(sound[..frames], sound[frames..])
}

test "the frame after the last is the first, to the sample" {
  rate = each(8000, 44_100, 384_000)
  frames = each(1, 31, 32, 33, rate - 1, rate, rate + 17)
  var mixer = Mixer.new(scene_of(Kind.all.map(kind => steady(kind)), frames, rate))
  first = mixer.next()
  for _ in 1..frames { _ = mixer.next() }
  after_last = mixer.next()
  expect to_pcm(after_last.left) == to_pcm(first.left)
  expect to_pcm(after_last.right) == to_pcm(first.right)
}

// A sound can repeat exactly and still click or jump each time, so this looks for the harm itself.
// It adds up many seeds, in which a seam would stand out from chance.
test "the loop point sounds like any other moment" {
  set_time_limit(120s)
  bed = Bed {
    kind: each(Kind.all),
    swell: Swell { low: -20.0, level: -10.0, high: 0.0 },
    drift: 1.0,
  }

  frames = 12_007
  var click = 0.0, jump = 0.0
  for seed in 0..40 {
    sound = play(scene_of([bed], frames, seed: u64(seed)))
    around = sound[frames - 200..] + sound[..200]

    // A click is a sharper bend in the wave than those beside it.
    bends = List.filled_by(398, i => (around[i] - around[i + 1] * 2.0 + around[i + 2]).power())
    click += (bends[198] + bends[199]) / 2.0 / (bends.sum() / 398.0) / 40.0

    before = around[..200].sum(frame => frame.power())
    after = around[200..].sum(frame => frame.power())
    jump += (10.0 * (after / before).log10()).abs() / 40.0
  }

  expect 0.5 < click < 1.6
  expect jump < 2.5  // decibels
}

test "what's heard of a bed stays in its swell, and its fader says how far it went" {
  kind = each(Kind.all)
  swelling =
    scene_of([Bed { ..steady(kind), swell: Swell { low: -18.0, level: -6.0, high: -3.0 } }], 40_000)
  heard = play(swelling)
  plain = play(scene_of([steady(kind)], 40_000))
  gains = List.filled_by(40_000, i => loudness.decibels(heard[i].peak() / plain[i].peak()))
  lowest = gains.min() else panic("there are frames")
  highest = gains.max() else panic("there are frames")
  expect -18.0 <= lowest < -12.0 and -4.5 < highest <= -3.0

  var mixer = Mixer.new(swelling)
  for _ in 0..40_000 { _ = mixer.next() }
  fader = mixer.faders()[0]
  expect fader.lowest.is_near(lowest, 1e-9) and fader.highest.is_near(highest, 1e-9)
}

// The test above compares a bed with itself, so it can't see the loudness that a change of tone
// adds. Surf is left out, since its waves come and go whatever its gain is.
test "from second to second, a bed's loudness ranges no further than its swell" {
  set_time_limit(120s)
  reach = each(0.0, 6.0)
  swell = Swell { low: -reach, level: 0.0, high: reach }
  bed = Bed { kind: each(Kind.rain, :wind), swell, drift: 15.0 }
  var mixer = Mixer.new(scene_of([bed], 60 * 44_100, 44_100))

  // The meter settles for half a second before each reading, so 40 of them go round the loop.
  readings = List.filled_by(40, _ => {
    second = loudness.measure(Format { frames: 44_100, rate: 44_100 }, () => mixer.next())
    second.loudness(0.0) else panic("the bed isn't silent")
  })

  ordered = readings.sorted_by(reading => reading)
  expect ordered[39] - ordered[0] < 2.0 * reach + 1.0  // Noise varies by up to 1 dB by chance.
}

test "each bed swells at its own pace" {
  swell = Swell { low: -6.0, level: 0.0, high: 6.0 }
  beds = [0.5, 4.0].map(drift => Bed { kind: :wind, swell, drift })
  var mixer = Mixer.new(scene_of(beds, 200 * 8000))
  moments = List.filled_by(8000, _ => {
    for _ in 0..200 { _ = mixer.next() }
    mixer.faders()
  })

  for index, bed in beds {
    var swells = 0.0
    for i in 1..moments.size {
      if moments[i - 1][index].gain < 0.0 <= moments[i][index].gain { swells += 1.0 }
    }

    expect bed.drift / 1.5 <= 200.0 / swells <= bed.drift * 1.5
  }
}

// Returns a lone bed's track as it is at the start of each block of the loop.
fn blocks_of(bed: Bed, frames: Int, seed: u64) -> List<Track> {
  var mixer = Mixer.new(scene_of([bed], frames, seed: seed)), blocks = List<Track>()
  for position in 0..frames {
    _ = mixer.next()
    if position % block_frames == 0 { blocks.push(mixer.tracks[0]) }
  }

  blocks
}

// The drifts are counted in loops, and the two of a pair fit the same noise into one.
test "a drift that's longer than the loop moves at the same moments, by its share of the way" (
  bed: Bed,
  frames: DriftLongLoop,
  seed: u64,
) {
  set_time_limit(120s)
  length = F64(frames) / 8000.0
  (faster, slower) = each((1.0, 1.1), (1.25, 10.0), (2.0, 1e5))
  further = blocks_of(Bed { ..bed, drift: faster * length }, frames, seed)
  for i, track in blocks_of(Bed { ..bed, drift: slower * length }, frames, seed) {
    distance = further[i].fader.gain - bed.swell.level
    expect (track.fader.gain - bed.swell.level).is_near(distance * faster / slower, 1e-9)
  }
}

test "a bed has the tone of its place in its swell, and the same tone if it has no swell" (
  frames: ShortLoop,
  drift: fader.DriftSeconds,
  seed: u64,
) {
  set_time_limit(120s)
  flat = Bed { ..steady(each(Kind.rain, :wind)), drift }
  flat_blocks = blocks_of(flat, frames, seed)

  // In this swell, a gain is its own place.
  swell = Swell { low: -1.0, level: 0.0, high: 1.0 }
  for i, track in blocks_of(Bed { ..flat, swell }, frames, seed) {
    var retuned = copy track.voice
    retuned.start_block(i * block_frames, track.fader.gain)
    expect track.voice == retuned and flat_blocks[i].voice == retuned
  }
}

test "surf's waves are the same however slow its drift is" {
  slow = Bed { ..steady(:surf), drift: each(2.1, 600.0) }
  expect play(scene_of([slow], 16_000)) == play(scene_of([steady(:surf)], 16_000))
}

test "a mix is the sum of its beds, each as it sounds alone" {
  beds = Kind.all.map(kind => steady(kind, -3.0 * F64(Int(kind))))
  alone = beds.map(bed => play(scene_of([bed], 500)))
  sum = List.filled_by(500, i => Frame {
    left: alone.sum(sound => sound[i].left),
    right: alone.sum(sound => sound[i].right),
  })

  expect are_alike(play(scene_of(beds.reversed(), 500)), sum)
}

test "another seed, or a second bed of the same kind, is a different sound" {
  bed = steady(each(Kind.all))
  one = play(scene_of([bed], 500))
  expect play(scene_of([bed], 500)) == one
  expect not are_alike(play(scene_of([bed], 500, seed: 2)), one)
  expect not are_alike(play(scene_of([bed, bed], 500)), one.map(frame => frame * 2.0))
}

test "a bed that's panned left isn't heard on the right" {
  sound = play(scene_of([Bed { ..steady(each(Kind.all)), pan: -1.0 }], 500))
  expect sound.all(frame => frame.right == 0.0 and frame.left != 0.0)
}

test "every kind of bed is about equally loud at the same level, at any rate" {
  rate = each(8000, 22_050, 96_000)
  scene = scene_of([steady(each(Kind.all))], 18 * rate, rate)
  var mixer = Mixer.new(scene)
  measured = loudness.measure(scene.format, () => mixer.next())
  expect measured.loudness(0.0) is some(found) and found.is_near(-19.0, 2.0)
}

// A second bed of surf has waves of its own, and is heard alone by taking the first from the mix.
test "in a loop of a second or more, each surf bed at level 0 is -19 LUFS" (
  rate: Rate,
  spare: SpareFrames,
  seed: u64,
) {
  set_time_limit(120s)
  one = scene_of([steady(:surf)], rate + spare, rate, seed)
  var alone = Mixer.new(one)
  first = loudness.measure(one.format, () => alone.next())
  expect first.loudness(0.0) is some(found) and found.is_near(-19.0, 1e-6)

  alone = Mixer.new(one)
  var both = Mixer.new(Scene { ..one, beds: [steady(:surf), steady(:surf)] })
  second = loudness.measure(one.format, () => both.next() - alone.next())
  expect second.loudness(0.0) is some(other) and other.is_near(-19.0, 1e-6)
}

test "any surf bed is the steady one at level 0, times its own gain and pan" (
  bed: Bed,
  frames: ShortLoop,
  seed: u64,
) {
  set_time_limit(120s)
  var mixer = Mixer.new(scene_of([Bed { ..bed, kind: :surf }], frames, seed: seed))
  pan = Frame { left: (1.0 - bed.pan).sqrt(), right: (1.0 + bed.pan).sqrt() }
  for plain in play(scene_of([steady(:surf)], frames, seed: seed)) {
    heard = mixer.next()
    gain = (10.0).pow(mixer.faders()[0].gain / 20.0)
    expect (heard / gain - plain * pan).peak() < 1e-10
  }
}
