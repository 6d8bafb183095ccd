import math { tau }
import ./editor { pasted }
import ./fader { Swell, amplitude }
import ./frame { Frame }
import ./listener { frames_of, is_under_gate, measures_as }
import ./mixer { Mixer }
import ./recording { Recording }
import ./scene { Bed, Kind, Lufs }
import ./sound { Level, Sound, Timing }
import ./wav { Format, Rate }

type ShortLoop = Int where 1 <= it <= 10_000
type FewTimes = Int where 1 <= it <= 10
type Pitch = F64 where 0.0 <= it <= 4000.0
type LowLevel = F64 where -80.0 <= it <= -20.0

// Rounding moves a sample by up to half a step, which doesn't average out in a loop of a few
// samples. With K-weighting and two channels, it can add this much to the sound's amplitude.
const rounding = 1.2 / 32767.0

fn saved_sound(scene: Scene) -> List<Frame> {
  var file = List<u8>()
  _ = render(scene, bytes => file.extend(bytes))
  frames_of(file)
}

test "the file is as long and as loud as asked, and the report describes it" (
  first: Bed,
  second: Bed,
  frames: ShortLoop,
  target: Lufs,
  seed: u64,
) {
  set_time_limit(120s)
  format = Format { frames, rate: 8000 }
  beds = [first, second]
  var file = List<u8>()
  report = render(Scene { format, loudness: target, seed, beds }, bytes => file.extend(bytes))
  expect file.size == 44 + 4 * frames

  sound = frames_of(file)
  var position = 0
  heard = loudness.measure(format, () => {
    position += 1
    sound[(position - 1) % frames]
  })

  expect sound.map(frame => frame.peak()).max() == F64(report.peak) / 32767.0
  expect report.peak <= 29_204  // -1 dBFS

  tolerance = 0.02 + loudness.decibels(1.0 + rounding / amplitude(target))
  match report.normalization {
    :on_target(_) => expect heard.loudness(0.0) is some(found) and found.is_near(target, tolerance)
    :held_by_peak(_, shortfall) => {
      expect report.peak == 29_204
      expect heard.loudness(0.0) is some(found) and found.is_near(target - shortfall, tolerance)
    }
    :under_gate(_) => panic("a bed at the ceiling is above the gate")
    :silent => expect frames <= 2 and report.peak == 0
  }

  for index, bed in beds {
    fader = report.faders[index]
    expect bed.swell.low <= fader.lowest <= fader.highest <= bed.swell.high
  }
}

// Checks what the report says of the file's loudness and peak, by a meter that isn't the program's.
fn expect_true_report(scene: Scene) {
  var file = List<u8>()
  report = render(scene, bytes => file.extend(bytes))
  sound = frames_of(file)
  expect sound.map(frame => frame.peak()).max() == F64(report.peak) / 32767.0
  expect report.peak <= 29_204

  // The program's filters only approximate the standard's response at other rates than 48 kHz.
  rate = scene.format.rate
  weighting_error = if rate < 22_050 { 0.15 } else { 0.03 }
  tolerance = weighting_error + loudness.decibels(1.0 + rounding / amplitude(scene.loudness))
  match report.normalization {
    :on_target(_) => expect measures_as(sound, rate, scene.loudness, tolerance)
    :held_by_peak(_, shortfall) => {
      expect report.peak == 29_204 and shortfall > 0.0
      expect measures_as(sound, rate, scene.loudness - shortfall, tolerance)
    }
    :under_gate(_) => {
      expect report.peak == 29_204 and not scene.sounds.is_empty()
      expect is_under_gate(sound, rate)
    }
    :silent => expect sound.size <= 2 and report.peak == 0
  }
}

test "a separate meter agrees with the report, at any rate" (
  first: Bed,
  second: Bed,
  frames: ShortLoop,
  rate: Rate,
  loudness: Lufs,
  seed: u64,
) {
  set_time_limit(120s)
  expect_true_report(Scene {
    format: Format { frames, rate },
    loudness,
    seed,
    beds: [first, second],
  })
}

test "a separate meter agrees for each kind of bed at the usual rates, on target and short of it" {
  set_time_limit(120s)
  rate: Rate = each(8000, 11_025, 22_050, 44_100, 96_000)
  format = Format { frames: 3 * rate / 2 + 7, rate }
  expect_true_report(Scene { format, loudness: each(-60.0, 0.0), beds: [swelling(each(Kind.all))] })
}

// Measured over one pass, in blocks that were stretched to fit it, these missed by up to 0.9 dB.
test "a short loop with a wide swell is as loud as asked when it's played over and over" {
  set_time_limit(120s)
  swell = Swell { low: -70.0, level: -30.0, high: 10.0 }
  bed = Bed { kind: :wind, swell, drift: each(0.5, 1.0) }
  format = Format { frames: each(4720, 7920), rate: 8000 }
  expect_true_report(Scene { format, loudness: -40.0, seed: u64(each(0..10)), beds: [bed] })
}

// The lulls of these loops are under the meter's absolute gate at one master gain, and above it at
// another. Unless they're measured at the gain that's used, the first is reported as 2 dB quieter
// than it is, and the second is 0.2 dB too loud and is reported as short.
test "a loop with deep lulls and its peak at the ceiling is as loud as the report says" {
  set_time_limit(120s)
  (target, seed) = each((0.0, 113), (-14.0, 2595))
  bed = Bed { kind: :wind, swell: Swell { low: -60.0, level: -52.0, high: 20.0 }, drift: 2.0 }
  format = Format { frames: 96_000, rate: 48_000 }
  expect_true_report(Scene { format, loudness: target, seed: u64(seed), beds: [bed] })
}

// Most drawn beds swell too little, in too short a loop, for the gates to leave anything out.
test "a separate meter agrees with the report, however deep the lulls are" (
  kind: Kind,
  level: LowLevel,
  loudness: Lufs,
  seed: u64,
) {
  set_time_limit(120s)
  bed = Bed { kind, swell: Swell { low: -80.0, level, high: 20.0 }, drift: 3.0 }
  format = Format { frames: 3 * 22_050, rate: 22_050 }
  for target in [loudness, 0.0] {
    expect_true_report(Scene { format, loudness: target, seed, beds: [bed] })
  }
}

// A block that ends as the surf falls away is just above the relative gate, and only reaches it by
// the standard's delay of low sounds.
test "a separate meter agrees on which side of the gate a steep swell's edge is" {
  bed = Bed { kind: :surf, swell: Swell { low: -80.0, level: -80.0, high: 20.0 }, drift: 3.0 }
  format = Format { frames: 3 * 22_050, rate: 22_050 }
  expect_true_report(Scene { format, loudness: 0.0, seed: 80, beds: [bed] })
}

test "the quietest bed is still brought up to the target" {
  bed = Bed { kind: :wind, swell: Swell { low: -80.0, level: -80.0, high: -80.0 }, drift: 1.0 }
  scene = Scene { format: Format { frames: 8000, rate: 8000 }, beds: [bed] }
  expect render(scene, _ => {}).normalization is :on_target(_)
}

// Returns how far the saved loop strays from the mixer's at one constant gain, in 16-bit steps. It
// looks at two passes, so the mixer's frame after the last is compared with the file's first.
fn steps_from_mix(scene: Scene) -> F64 {
  var file = List<u8>()
  factor = match render(scene, bytes => file.extend(bytes)).normalization {
    :on_target(used) | :held_by_peak(used, _) => used
    :under_gate(_) => panic("a bed at the ceiling is above the gate")
    :silent => 0.0
  }

  sound = frames_of(file)
  var mixer = Mixer.new(scene), furthest = 0.0
  for frame in sound + sound {
    furthest = max(furthest, (frame - mixer.next() * factor).peak())
  }

  furthest * 32767.0
}

test "the saved loop, played twice, is the mixer playing on at one gain" (
  first: Bed,
  second: Bed,
  frames: ShortLoop,
  loudness: Lufs,
  seed: u64,
) {
  set_time_limit(120s)
  scene = Scene { format: Format { frames, rate: 8000 }, loudness, seed, beds: [first, second] }
  expect steps_from_mix(scene) < 0.501
}

test "the saved loop is the mixer's at any rate, on target or held by its peak" {
  set_time_limit(120s)
  rate: Rate = each(8000, 44_100, 384_000)
  format = Format { frames: each(33, rate + 17), rate }
  beds = Kind.all.map(kind => swelling(kind))
  expect steps_from_mix(Scene { format, loudness: each(-23.0, 0.0), beds }) < 0.501
}

fn swelling(kind: Kind) -> Bed {
  Bed { kind, swell: Swell { low: -16.0, level: -10.0, high: -4.0 }, drift: 1.0 }
}

// This looks for the harm itself, in the file alone. It adds up many seeds, in which a seam would
// stand out from chance.
test "a saved loop has no click, jump or dip where it starts again" {
  set_time_limit(120s)
  bed = swelling(each(Kind.all))
  (loudness, drift) = each((-23.0, 1.0), (0.0, 1.0), (-23.0, 2.0), (-23.0, 3600.0))
  beds = [Bed { ..bed, drift }]
  format = Format { frames: 12_007, rate: 8000 }

  // These are the sound's power and how sharply it bends, for 100 ms on each side of the seam.
  var powers = List.filled(1600, 0.0), bends = List.filled(1600, 0.0)
  for seed in 0..60 {
    sound = saved_sound(Scene { format, loudness, seed: u64(seed), beds })
    around = sound[sound.size - 801..] + sound[..801]
    power = List.filled_by(1600, i => around[i + 1].power())
    bend = List.filled_by(1600, i => (around[i] - around[i + 1] * 2.0 + around[i + 2]).power())
    add_shares(edit powers, power)
    add_shares(edit bends, bend)
  }

  expect rise(bends, 799, 801).abs() < 2.0

  // A fade or a jump would show in the 0.5, 5 or 25 ms on one side of the seam.
  for width in [4, 40, 200] {
    expect rise(powers, 800 - width, 800).abs() < 1.5
    expect rise(powers, 800, 800 + width).abs() < 1.5
  }
}

// Adds each value's share of their sum to its total, so that a loud take counts no more than
// others.
fn add_shares(edit totals: List<F64>, values: [F64]) {
  sum = values.sum()
  for i, value in values { totals[i] += value / sum }
}

// Returns how many decibels the powers from `start` to `end` are above the average of them all.
fn rise(powers: [F64], start: Int, end: Int) -> F64 {
  10.0 * (powers[start..end].sum() / F64(end - start) / (powers.sum() / F64(powers.size))).log10()
}

fn tone(hertz: F64, size: Int, level: Level, timing: Timing) -> Sound {
  recording = Recording.new(8000, size, index => {
    Frame { left: 0.9, right: 0.5 } * (tau * hertz * F64(index) / 8000.0).sin()
  })

  Sound { name: "tone.wav", recording: Frozen.of(recording.faded()), level, timing }
}

test "sounds count toward the loudness and the peak" (
  bed: Bed,
  hertz: Pitch,
  level: Level,
  times: FewTimes,
  spare: ShortLoop,
  loudness: Lufs,
  seed: u64,
) {
  set_time_limit(120s)
  sounds = [tone(hertz, 900, level, :times(times)), tone(100.0, 3000, level, :at(8000))]
  format = Format { frames: 8999 + spare, rate: 8000 }
  expect_true_report(Scene { format, loudness, seed, beds: [bed], sounds })
}

// One sound crosses the loop point, and the other has its own time and gain for each play.
test "a file of several passes is the file of one, pasted end to end" (
  bed: Bed,
  level: Level,
  frames: ShortLoop,
  passes: FewTimes,
  loudness: Lufs,
  seed: u64,
) {
  set_time_limit(120s)
  sounds = [
    tone(100.0, frames.ceil_div(2), level, :at(frames - 1)),
    tone(440.0, max(frames / 5, 1), level, :times(min(frames, 3))),
  ]

  scene = Scene { format: Format { frames, rate: 8000 }, loudness, seed, beds: [bed], sounds }
  var single = List<u8>(), several = List<u8>()
  single_report = render(scene, bytes => single.extend(bytes))
  report = render(scene, passes, bytes => several.extend(bytes))
  expect several == pasted(single, passes)
  expect report.text().lines().filter(row => not row.starts_with("file "))
    == single_report.text().lines()
}

test "each sound has a row after the beds' rows, which stay as they were" {
  beds = [swelling(:rain), swelling(:wind)]
  sounds = [
    tone(440.0, 8, Level { low: -18.0, high: -9.0 }, :times(1000)),
    tone(440.0, 900, Level { low: 3.0, high: 3.0 }, :at(0)),
    Sound { ..tone(440.0, 900, Level { low: -1.5, high: -1.5 }, :times(1)), name: "gull 2.wav" },
  ]

  bare = Scene { format: Format { frames: 10_000, rate: 8000 }, beds }
  report = render(Scene { ..bare, sounds }, _ => {}).text()
  expect report.lines()[..3] == render(bare, _ => {}).text().lines()[..3]
  expect report.lines()[3..6] == [
    "sound     gain -18.00 to -9.00 dB (tone.wav, 1000 times)",
    "sound     gain 3.00 to 3.00 dB (tone.wav, once)",
    "sound     gain -1.50 to -1.50 dB (gull 2.wav, once)",
  ]
}

// This rumble is far too low to hear, but it uses up all of the headroom.
test "a loop that its peak holds under the meter's gate is saved, and reported as short" {
  bed = Bed { kind: :wind, swell: Swell { low: -80.0, level: -80.0, high: -80.0 }, drift: 1.0 }
  sounds = [tone(0.5, 16_000, Level { low: 20.0, high: 20.0 }, :at(0))]
  scene = Scene { format: Format { frames: 16_000, rate: 8000 }, beds: [bed], sounds }
  expect_true_report(scene)
  expect render(scene, _ => {}).text().lines()[3..] == [
    "loudness  at least 47.00 dB short of -23 LUFS, as a master gain above -20.08 dB risks clipping",
    "peak      -1.00 dBFS (29204 of 32767)",
  ]
}

fn beep(level: F64, position: Int) -> Sound {
  tone(1000.0, 80, Level { low: level, high: level }, :at(position))
}

// Returns how much louder the meter reads ten passes than one, at the file's own gain.
fn rise_in_ten_passes(frames: Int, sounds: List<Sound>) -> F64 {
  bed = Bed { kind: :wind, swell: Swell { low: -80.0, level: -80.0, high: -80.0 }, drift: 9.0 }
  format = Format { frames, rate: 8000 }
  sound = saved_sound(Scene { format, beds: [bed], sounds })
  [one, ten] = [format, format.repeated(10)].map(whole => {
    var position = -1
    heard = loudness.measure(whole, () => {
      position += 1
      sound[position % frames]
    })

    heard.loudness(0.0) else panic("a beep is above the gate")
  }) else panic("there are two")

  ten - one
}

// These are README.md's figures. A beep that straddles a tenth of a second is in five of the
// meter's blocks, and in a pass where it doesn't, it's in four.
test "passes read differently from the loop if they fall differently on the meter's blocks" {
  set_time_limit(120s)
  lone = [beep(0.0, 240_760)]
  expect rise_in_ten_passes(480_000, lone).abs() < 0.01
  expect 0.8 < rise_in_ten_passes(480_080, lone) < 1.0

  // These are just over the relative gate in the first pass, and just under it in the ten.
  quiet = List.filled_by(30, second => beep(-25.25, 8000 * second + 16_760))
  expect rise_in_ten_passes(480_080, [beep(0.0, 4400)] + quiet).is_near(13.0, 1.0)
}
