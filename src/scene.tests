import ./frame { Frame }

const rain = "rain level -6 swell -12..-3 drift 20s"

// Six places of a second are within half a sample at any rate.
type Places = Int where 6 <= it <= 40

// Each recording is a tenth of a second at 8000 Hz.
fn steady_recording() -> Recording {
  Recording.new(8000, 800, _ => Frame { left: 0.5, right: 0.5 })
}

fn read(text: Str) -> Scene { parse(text, (_, _) => steady_recording()) }

// Returns why the scene is refused, after the line's number if there is one.
fn refusal(text: Str) -> Text {
  _ = read(text) catch invalid {
    return if invalid.line is some(line) { "{line}: {invalid.reason}" } else { invalid.reason }
  }

  "accepted"
}

fn frames_in(length: Str, rate: Int) -> Int {
  read("length {length}\nrate {rate}\n{rain}").format.frames
}

test "a scene with every part of the format" {
  scene = read(
    "\u{feff}# A coast\r\nlength 1.5s\r\n\r\nrate\t44100  # CD\nloudness -18.5\nseed 7\n"
      + "{rain}\n  wind pan -0.5 drift 0.5s swell -80..+20 level 0"
  )

  expect scene == Scene {
    format: Format { frames: 66_150, rate: 44_100 },
    loudness: -18.5,
    seed: 7,
    beds: [
      Bed { kind: :rain, swell: Swell { low: -12.0, level: -6.0, high: -3.0 }, drift: 20.0 },
      Bed {
        kind: :wind,
        swell: Swell { low: -80.0, level: 0.0, high: 20.0 },
        drift: 0.5,
        pan: -0.5,
      },
    ],
  }
}

test "the loudness and the seed are optional" {
  scene = read("length 1s\nrate 8000\n{rain}")
  expect (scene.loudness, scene.seed) == (-23.0, 0)
}

test "a scene reads back as it was written" (format: Format, lufs: Lufs, seed: u64, bed: Bed) {
  text = """
    {bed.kind.name} level {bed.swell.level} swell {bed.swell.low}..{bed.swell.high} drift {bed.drift}s pan {bed.pan}
    seed {seed}
    loudness {lufs}
    length {format.frames} samples
    rate {format.rate}
    """
  if bed.drift.is_finite() {
    expect read(text) == Scene { format, loudness: lufs, seed, beds: [bed] }
  } else {
    expect read(text) fails Invalid { line: 1, .. }
  }
}

test frames_in {
  "60s", 48_000                => 2_880_000
  "0.07s", 48_000              => 3360
  "0.000125s", 8000            => 1
  "1.0009765625s", 384_000     => 384_375
  "6e1s", 48_000               => 2_880_000
  "+.125E-3s", 8000            => 1
  "1 samples", 8000            => 1
  "1073741814 samples", 48_000 => 1_073_741_814
}

// Each count of samples is turned into seconds by long division, and cut off after some places.
test "a length in seconds is taken if it's exact, and else the nearest is given" (
  format: Format,
  places: Places,
) {
  rate = each(format.rate, 48_000, 262_144, 384_000)
  var length = "{format.frames / rate}.", left_over = format.frames % rate
  for _ in 0..places {
    length.add_int(10 * left_over / rate)
    left_over = 10 * left_over % rate
  }

  if left_over == 0 {
    expect frames_in("{length}s", rate) == format.frames
  } else {
    expect refusal("length {length}s\nrate {rate}\n{rain}")
      == "1: the length isn't a whole number of samples at {rate} Hz. The nearest is `length {format.frames} samples`"
  }
}

test "a length that a WAV file can't hold is refused" {
  length = each(
    "0s",
    "-1s",
    "0 samples",
    "0.00001s",
    "1073741815 samples",
    "9000000000s",
    "1e999s",
    "1e-999s",
  )
  expect refusal("rate 48000\nlength {length}\n{rain}")
    == "2: the length must be from 1 to 1073741814 samples, the most that a WAV file holds"
}

expect refusal("length 0.005s\nrate 44100\n{rain}")
  == "1: the length isn't a whole number of samples at 44100 Hz. The nearest is `length 221 samples`"

// Eight bars at 140 beats a minute, as a calculator gives it.
expect refusal("length 13.714285714285714s\nrate 48000\n{rain}")
  == "1: the length isn't a whole number of samples at 48000 Hz. The nearest is `length 658286 samples`"

test refusal {
  ""                                   => "the scene needs a length, such as `length 60s`"
  "length 1s"                          => "the scene needs a sample rate, such as `rate 48000`"
  "length 1s\nrate 8000"               => "the scene needs a bed, such as `rain level -6 swell -12..-3 drift 20s`"
  "\nsnow"                             => "2: expected length, rate, loudness, seed, rain, wind, surf or sound, but found `snow`"
  "seed 1\nseed 1"                     => "2: the seed is given twice"
  "length 60"                          => "1: expected a length such as `60s` or `2880000 samples`, but found `60`"
  "length 1e9999999999s"               => "1: expected a length such as `60s` or `2880000 samples`, but found `1e9999999999s`"
  "rate"                               => "1: expected a sample rate from 8000 to 384000, but found nothing"
  "rate 7999"                          => "1: expected a sample rate from 8000 to 384000, but found `7999`"
  "loudness 1"                         => "1: expected a loudness in LUFS from -60 to 0, but found `1`"
  "seed -1"                            => "1: expected a whole number from 0 to 18446744073709551615, but found `-1`"
  "surf level 0"                       => "1: a bed needs a level, a swell and a drift, as in `surf level -6 swell -12..-3 drift 20s`"
  "rain volume 3"                      => "1: expected level, swell, drift or pan, but found `volume`"
  "rain level 0 level 0"               => "1: the level is given twice"
  "rain level"                         => "1: expected decibels from -80 to 20, but found nothing"
  "rain level nan"                     => "1: expected decibels from -80 to 20, but found `nan`"
  "rain swell 0..21"                   => "1: expected decibels from -80 to 20, but found `21`"
  "rain swell 6"                       => "1: expected a swell such as `-12..-3`, but found `6`"
  "rain swell -3...5"                  => "1: expected a swell such as `-12..-3`, but found `-3...5`"
  "rain swell -3..-9"                  => "1: expected the swell's minimum before its maximum, but found `-3..-9`"
  "rain level 0 swell -9..-3 drift 1s" => "1: the level, 0, is outside the swell, -9..-3"
  "rain drift 0.4s"                    => "1: expected a drift of at least 0.5s, such as `20s`, but found `0.4s`"
  "rain pan 2"                         => "1: expected a pan from -1 (left) to 1 (right), but found `2`"
}

const one_second = "length 1s\nrate 8000\n{rain}"

fn sound_in(line: Str) -> Sound { read("{line}\n{one_second}").sounds[0] }

test "a sound's settings may be in any order, and its pan is optional" {
  recording = Frozen.of(steady_recording().faded())
  expect sound_in("sound thunder.wav level -3 at 0.5s") == Sound {
    name: "thunder.wav",
    recording,
    level: Level { low: -3.0, high: -3.0 },
    timing: :at(4000),
  }

  expect sound_in(" \tsound\tgull.wav pan 0.4 times 10 level -80..+20# \"loud\"") == Sound {
    name: "gull.wav",
    recording,
    level: Level { low: -80.0, high: 20.0 },
    timing: :times(10),
    pan: 0.4,
  }
}

fn name_in(written: Str) -> Text { sound_in("sound {written} level 0 at 0s # a \"note").name }

test name_in {
  `level`           => "level"
  `sound`           => "sound"
  `../été/12".wav`  => `../été/12".wav`
  `"gull.wav"`      => "gull.wav"
  `" gull  #2.wav"` => " gull  #2.wav"
}

fn timing_at(time: Str) -> Timing { sound_in("sound a.wav level 0 at {time}").timing }

test timing_at {
  "0s"                         => :at(0)
  "0.000124s"                  => :at(0)
  "0.000125s"                  => :at(1)
  "0.5005s"                    => :at(4004)  // As floats, this comes to just under 4004.
  "5e-1s"                      => :at(4000)
  "0.99999999999999999999999s" => :at(7999)
}

test "a recording is loaded once, and brought to the scene's rate before it's faded" {
  var loaded = List<(Text, Int)>()
  lines = ["a", "b", "a"].map(name => "sound {name} level 0 times 1\n").join("")
  scene = parse("{lines}length 1s\nrate 44100\n{rain}", (name, line) => {
    loaded.push((name, line))
    steady_recording()
  })

  expect loaded == [("a", 1), ("b", 2)]
  expect scene.sounds.map(sound => sound.name) == ["a", "b", "a"]
  recording = scene.sounds[2].recording
  expect (recording.rate, recording.size()) == (44_100, 4410)
  expect recording.at(0).peak() == 0.0 and recording.at(4409).peak() == 0.0
}

fn sound_refusal(rest: Str) -> Text { refusal("{one_second}\nsound {rest}") }

const example = "as in `sound thunder.wav level -3 at 52.5s`"

test sound_refusal {
  `# a.wav`                  => "4: a sound needs a file's name, {example}"
  `"" level 0 at 0s`         => "4: a sound needs a file's name, {example}"
  `"a.wav level 0 at 0s`     => "4: the name has no closing quote"
  `"a.wav"level 0 at 0s`     => "4: expected a space after the name's closing quote, but found `level`"
  `gull 2.wav level 0 at 0s` => "4: expected level, at, times or pan, but found `2.wav`"
  `a#1.wav level 0 at 0s`    => "4: a sound needs either `at` or `times`, {example}"
  `a at 0s`                  => "4: a sound needs a level, {example}"
  `a level 0 at 0s times 1`  => "4: a sound can't have both `at` and `times`"
  `a at 0s at 0s`            => "4: the time is given twice"
  `a times 1 times 1`        => "4: the number of times is given twice"
  `a level 0 level 0`        => "4: the level is given twice"
  `a level 20.1`             => "4: expected decibels from -80 to 20, but found `20.1`"
  `a level -81..0`           => "4: expected decibels from -80 to 20, but found `-81`"
  `a level -3...5`           => "4: expected a level such as `-12..-3`, but found `-3...5`"
  `a level -3..-9`           => "4: expected the level's minimum before its maximum, but found `-3..-9`"
  `a pan -1.1`               => "4: expected a pan from -1 (left) to 1 (right), but found `-1.1`"
  `a at 0.5`                 => "4: expected a time such as `52.5s`, but found `0.5`"
  `a times 0`                => "4: expected a number of times from 1 to 1000, but found `0`"
  `a times 1001`             => "4: expected a number of times from 1 to 1000, but found `1001`"
  `a times`                  => "4: expected a number of times from 1 to 1000, but found nothing"
  `a level 0 at -0.00001s`   => "4: the time must be from 0 to just under the loop's length"
  `a level 0 at 1s`          => "4: the time must be from 0 to just under the loop's length"
  `a level 0 at 1e999s`      => "4: the time must be from 0 to just under the loop's length"
  `a level 0 times 11`       => "4: playing `a` 11 times takes 8800 samples, but the loop has only 8000"
}

expect refusal("length 799 samples\nrate 8000\n{rain}\nsound a level 0 at 0s")
  == "4: playing `a` once takes 800 samples, but the loop has only 799"

expect refusal("length 1s\nrate 8000\nsound a level 0 at 0s")
  == "the scene needs a bed, such as `rain level -6 swell -12..-3 drift 20s`"
