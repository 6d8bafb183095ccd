// These tests run the real main on a simulated machine.
import server/scenarios {
  CommandResult, check_all_or_nothing, check_concurrent, main_host, read_file, read_file_bytes,
  run_command, write_file,
}
import ./editor { Header, pasted }
import ./frame { Frame }
import ./listener { frames_of, measures_as }
import ./mixer { Mixer }

const beds = "wind level -6 swell -12..-3 drift 1s\nwind level -9 swell -9..-9 drift 1s pan 0.5\n"
const breeze = "length 0.5s\nrate 8000\nseed 7\n{beds}"

fn with_tool(steps: fn()) {
  scenarios.run(main, autostart: false, files: [("in", breeze), ("old.wav", "old")], steps)
}

fn refused(exit_code: u8, message: Str) -> CommandResult {
  CommandResult { exit_code, stderr: "soundscape: {message}\n" }
}

test "it saves the loop and prints a report" with scenarios {
  with_tool(() => {
    report = """
      loop      4,000 samples at 8000 Hz (0.5 s), seed 7
      wind      gain -8.88 to -4.76 dB (swell -12..-3, narrowed as its drift is longer than the loop)
      wind      gain -9.00 to -9.00 dB (swell -9..-9)
      loudness  -23 LUFS, after a master gain of 1.20 dB
      peak      -13.57 dBFS (6867 of 32767)

      """
    expect run_command("in --out a.wav") == CommandResult { stdout: report }
    expect read_file_bytes("a.wav")?.size == 44 + 4 * 4000
  })
}

test "each bed has its own row, in the scene's order" with scenarios {
  with_tool(() => {
    mixed = """
      length 0.5s
      rate 8000
      surf level -1 swell -1..-1 drift 1s
      rain level -20 swell -20..-20 drift 1s
      surf level 3.5 swell 3.5..3.5 drift 1s
      wind level -40 swell -40..-40 drift 1s
      """
    write_file("mixed", mixed)
    expect run_command("mixed -o a.wav").stdout.lines()[1..5] == [
      "surf      gain -1.00 to -1.00 dB (swell -1..-1)",
      "rain      gain -20.00 to -20.00 dB (swell -20..-20)",
      "surf      gain 3.50 to 3.50 dB (swell 3.5..3.5)",
      "wind      gain -40.00 to -40.00 dB (swell -40..-40)",
    ]
  })
}

test "the report says when the target is out of reach" with scenarios {
  with_tool(() => {
    write_file("loud", "loudness 0\n{breeze}")
    expect run_command("loud -o a.wav").stdout.lines()[3..] == [
      "loudness  10.43 dB short of 0 LUFS, as a master gain above 13.78 dB risks clipping",
      "peak      -1.00 dBFS (29204 of 32767)",
    ]

    write_file("dot", "length 1 samples\nrate 8000\n{beds}")
    expect run_command("dot -o a.wav").stdout.lines()[3..] == [
      "loudness  silent, as the loop is too short to hold any of this sound",
      "peak      0 of 32767",
    ]
  })
}

fn without_sounds(scene_text: Str) -> Scene {
  lines = scene_text.lines().filter(line => not line.starts_with("sound"))
  scene.parse(lines.join("\n"), (_, _) => panic("there are no sounds left"))
}

fn has_reported_peak(sound: [Frame], report: [Str]) -> Bool {
  peak = sound.map(frame => frame.peak()).max() else panic("a loop has frames")
  report[report.size - 1].ends_with("({(peak * 32767.0).round()} of 32767)")
}

// Runs a scene, and checks its report. The file has to have the length, loudness and peak that it
// gives, and the step over its loop point has to be no larger than the steps on either side.
fn expect_loop(scene_text: Str, report: [Str], options: Str = "") {
  wanted = without_sounds(scene_text)
  with_tool(() => {
    write_file("a.scene", scene_text)
    expect run_command("a.scene --out a.wav{options}")
      == CommandResult { stdout: report.join("\n") + "\n" }

    sound = frames_of(read_file_bytes("a.wav") else panic("the run succeeded"))
    expect sound.size == wanted.format.frames
    expect measures_as(sound, wanted.format.rate, wanted.loudness, 0.15)
    expect has_reported_peak(sound, report)

    around = sound[sound.size - 200..] + sound[..200]
    steps = List.filled_by(399, i => (around[i + 1] - around[i]).peak())
    expect steps.any(step => step > steps[199])
  })
}

test "a drift ten times as long as the loop moves a tenth as far" with scenarios {
  set_time_limit(120s)
  scene_text = """
    length 60s
    rate 8000
    seed 1
    rain level 0 swell -6..6 drift 600s
    """
  expect_loop(scene_text, [
    "loop      480,000 samples at 8000 Hz (60 s), seed 1",
    "rain      gain -0.56 to 0.49 dB (swell -6..6, narrowed as its drift is longer than the loop)",
    "loudness  -23 LUFS, after a master gain of -4.89 dB",
    "peak      -9.70 dBFS (10720 of 32767)",
  ])
}

test "a drift twice as long as the loop moves half as far" with scenarios {
  scene_text = """
    length 10s
    rate 8000
    wind level 0 swell -6..6 drift 20s
    """
  expect_loop(scene_text, [
    "loop      80,000 samples at 8000 Hz (10 s), seed 0",
    "wind      gain -2.76 to 2.52 dB (swell -6..6, narrowed as its drift is longer than the loop)",
    "loudness  -23 LUFS, after a master gain of -3.88 dB",
    "peak      -11.24 dBFS (8980 of 32767)",
  ])
}

test "each side of a lopsided swell is narrowed toward the level" with scenarios {
  scene_text = """
    length 10s
    rate 8000
    seed 3
    surf level -4 swell -20..0 drift 40s
    """
  expect_loop(scene_text, [
    "loop      80,000 samples at 8000 Hz (10 s), seed 3",
    "surf      gain -7.46 to -3.12 dB (swell -20..0, narrowed as its drift is longer than the loop)",
    "loudness  -23 LUFS, after a master gain of 2.22 dB",
    "peak      -9.57 dBFS (10884 of 32767)",
  ])
}

test "a drift exactly as long as the loop isn't narrowed" with scenarios {
  scene_text = """
    length 0.7s
    rate 8000
    wind level 0 swell -6..6 drift 0.7s
    """
  expect_loop(scene_text, [
    "loop      5,600 samples at 8000 Hz (0.7 s), seed 0",
    "wind      gain -5.24 to 5.24 dB (swell -6..6)",
    "loudness  -23 LUFS, after a master gain of -5.40 dB",
    "peak      -11.41 dBFS (8811 of 32767)",
  ])
}

test "a drift that's only just longer than the loop is narrowed" with scenarios {
  scene_text = """
    length 10s
    rate 8000
    surf level 0 swell -6..6 drift 10s
    surf level 0 swell -6..6 drift 10.1s
    """
  expect_loop(scene_text, [
    "loop      80,000 samples at 8000 Hz (10 s), seed 0",
    "surf      gain -5.71 to 5.08 dB (swell -6..6)",
    "surf      gain -5.69 to 5.20 dB (swell -6..6, narrowed as its drift is longer than the loop)",
    "loudness  -23 LUFS, after a master gain of -8.44 dB",
    "peak      -9.78 dBFS (10630 of 32767)",
  ])
}

test "each bed is judged by its own drift" with scenarios {
  set_time_limit(120s)
  scene_text = """
    length 320000 samples
    rate 16000
    loudness -26
    seed 7
    surf level -3 swell -6..0 drift 80s
    wind level -10 swell -20..-3 drift 11s pan -0.3
    rain level -12 swell -18..-8 drift 20s pan 0.2
    """
  expect_loop(
    scene_text,
    [
      "loop      320,000 samples at 16000 Hz (20 s), seed 8",
      "surf      gain -3.64 to -2.30 dB (swell -6..0, narrowed as its drift is longer than the loop)",
      "wind      gain -19.34 to -3.47 dB (swell -20..-3)",
      "rain      gain -17.49 to -8.55 dB (swell -18..-8)",
      "loudness  -26 LUFS, after a master gain of -5.82 dB",
      "peak      -10.29 dBFS (10020 of 32767)",
    ],
    " --seed 8",
  )
}

test "a bed with no swell has nothing to narrow" with scenarios {
  scene_text = """
    length 2000 samples
    rate 8000
    surf level -5 swell -5..-5 drift 0.5s
    """
  expect_loop(scene_text, [
    "loop      2,000 samples at 8000 Hz (0.25 s), seed 0",
    "surf      gain -5.00 to -5.00 dB (swell -5..-5)",
    "loudness  -23 LUFS, after a master gain of 2.77 dB",
    "peak      -11.29 dBFS (8934 of 32767)",
  ])
}

test "the same seed gives the same file, and --seed replaces the scene's" with scenarios {
  with_tool(() => {
    for options in ["-o a.wav", "-o b.wav", "-o c.wav --seed 7", "-o d.wav --seed 8"] {
      expect run_command("in {options}").exit_code == 0
    }

    expect read_file_bytes("b.wav") == read_file_bytes("a.wav")
    expect read_file_bytes("c.wav") == read_file_bytes("a.wav")
    expect read_file_bytes("d.wav") != read_file_bytes("a.wav")
  })
}

test "a run that's refused changes no file" with scenarios {
  with_tool(() => {
    write_file("wrong", "# A comment\nrate 1")
    write_file("empty", "")
    expect run_command("wrong -o old.wav")
      == refused(1, "line 2: expected a sample rate from 8000 to 384000, but found `1`")
    expect run_command("empty -o old.wav")
      == refused(1, "the scene needs a length, such as `length 60s`")
    expect run_command("absent -o old.wav") == refused(2, "\"absent\": no such file or folder")
    expect run_command("in -o absent/a.wav")
      == refused(2, "\"absent/a.wav\": no such file or folder")
    expect run_command("in -o ./in")
      == refused(2, "--out is the scene file, which would be overwritten")
    expect run_command("in").exit_code == 2
    expect run_command("in -o old.wav --seed -1").exit_code == 2
    expect read_file("old.wav") == "old"
    expect read_file("in") == breeze
  })
}

test "whatever fails, the output is the old file or the whole new one" with scenarios {
  with_tool(() => check_all_or_nothing("in -o old.wav"))
}

test "two runs that save to one file leave one of their loops" with scenarios {
  with_tool(() => check_concurrent("in -o old.wav", "in -o old.wav --seed 8"))
}

// Saves two seconds of surf as sounds/wave.wav before the steps, and checks that they leave it
// alone.
fn with_wave(steps: fn()) {
  wave = "length 2s\nrate 8000\nloudness -20\nseed 2\nsurf level 0 swell 0..0 drift 2s\n"
  scenarios.run(
    main,
    autostart: false,
    files: [("sounds/wave.scene", wave), ("old.wav", "old")],
    () => {
      expect run_command("sounds/wave.scene --out sounds/wave.wav").stdout.lines() == [
        "loop      16,000 samples at 8000 Hz (2 s), seed 2",
        "surf      gain 0.00 to 0.00 dB (swell 0..0)",
        "loudness  -20 LUFS, after a master gain of -1.00 dB",
        "peak      -6.34 dBFS (15795 of 32767)",
      ]

      before = read_file_bytes("sounds/wave.wav")
      steps()
      expect read_file_bytes("sounds/wave.wav") == before
    },
  )
}

// A play of sounds/wave.wav, in a scene at the same rate.
data Played { start: Int, level: F64, pan: F64 = 0.0 }

// A slow model of the mix, which adds each play to the beds as one would in an audio editor.
fn layered(bare: Scene, plays: [Played]) -> List<Frame> {
  var mixer = Mixer.new(bare)
  var mix = List.filled_by(bare.format.frames, _ => mixer.next())
  wave = frames_of(read_file_bytes("sounds/wave.wav") else panic("it has been saved"))
  for play in plays {
    pan = Frame { left: (1.0 - play.pan).sqrt(), right: (1.0 + play.pan).sqrt() }
    gain = (10.0).pow(play.level / 20.0) * 32767.0 / 32768.0
    for i, frame in wave {
      fade = F64(min(min(i, wave.size - 1 - i), 16)) / 16.0
      mix[(play.start + i) % mix.size] += frame * pan * (gain * fade)
    }
  }

  mix
}

// Runs a scene twice, and checks its report. The file has to be this loud, and hold the beds plus
// these plays at one master gain.
fn expect_layers(path: Str, scene_text: Str, report: [Str], lufs: F64, plays: [Played]) {
  write_file(path, scene_text)
  for out in ["a.wav", "b.wav"] {
    expect run_command("{path} --out {out}") == CommandResult { stdout: report.join("\n") + "\n" }
  }

  expect read_file_bytes("a.wav") == read_file_bytes("b.wav")
  sound = frames_of(read_file_bytes("a.wav") else panic("the run succeeded"))
  bare = without_sounds(scene_text)
  expect sound.size == bare.format.frames
  expect measures_as(sound, bare.format.rate, lufs, 0.15)
  expect has_reported_peak(sound, report)

  mix = layered(bare, plays)
  master = (sound.sum(frame => frame.power()) / mix.sum(frame => frame.power())).sqrt()
  expect report[report.size - 2].contains(" {(20.0 * master.log10()).to_fixed(2)} dB")
  for i, frame in sound { expect (frame - mix[i] * master).peak() * 32767.0 < 0.65 }
}

test "a sound plays once, from its time" with scenarios {
  set_time_limit(120s)
  scene_text = """
    length 10s
    rate 8000
    seed 3
    rain level -6 swell -9..-3 drift 5s
    sound sounds/wave.wav level 3 at 4s
    """
  report = [
    "loop      80,000 samples at 8000 Hz (10 s), seed 3",
    "rain      gain -8.90 to -3.07 dB (swell -9..-3)",
    "sound     gain 3.00 to 3.00 dB (sounds/wave.wav, once)",
    "loudness  -23 LUFS, after a master gain of -2.08 dB",
    "peak      -4.79 dBFS (18878 of 32767)",
  ]

  plays = [Played { start: 32_000, level: 3.0 }]
  with_wave(() => expect_layers("once.scene", scene_text, report, -23.0, plays))
}

test "a sound from the scene's folder crosses the loop point, and adds to another" with scenarios {
  set_time_limit(120s)
  scene_text = """
    sound "wave.wav" pan -0.5 at 9.0001s level 2  # crosses the loop point
    length 10s
    rate 8000
    seed 37
    wind level -6 swell -9..-3 drift 5s
    sound wave.wav level -1.5 at 0s
    """
  report = [
    "loop      80,000 samples at 8000 Hz (10 s), seed 37",
    "wind      gain -8.94 to -3.34 dB (swell -9..-3)",
    "sound     gain 2.00 to 2.00 dB (wave.wav, once)",
    "sound     gain -1.50 to -1.50 dB (wave.wav, once)",
    "loudness  -23 LUFS, after a master gain of -1.77 dB",
    "peak      -5.20 dBFS (18009 of 32767)",
  ]

  plays = [Played { start: 72_000, level: 2.0, pan: -0.5 }, Played { start: 0, level: -1.5 }]
  with_wave(() => expect_layers("sounds/across.scene", scene_text, report, -23.0, plays))
}

test "a loud sound's peak holds the loop short of its target" with scenarios {
  set_time_limit(120s)
  scene_text = """
    length 20s
    rate 8000
    loudness -18
    seed 2
    wind level 0 swell -3..3 drift 5s
    sound sounds/wave.wav level 12 at 19.5s pan 1
    """
  report = [
    "loop      160,000 samples at 8000 Hz (20 s), seed 2",
    "wind      gain -2.91 to 2.77 dB (swell -3..3)",
    "sound     gain 12.00 to 12.00 dB (sounds/wave.wav, once)",
    "loudness  6.99 dB short of -18 LUFS, as a master gain above -9.50 dB risks clipping",
    "peak      -1.00 dBFS (29204 of 32767)",
  ]

  plays = [Played { start: 156_000, level: 12.0, pan: 1.0 }]
  with_wave(() => expect_layers("loud.scene", scene_text, report, -18.0 - 6.99, plays))
}

test "plays at another rate may fill the loop, but not overfill it" with scenarios {
  set_time_limit(120s)
  rest = """
    rate 16000
    seed 2
    rain level 20 swell 20..20 drift 5s
    sound sounds/wave.wav level -80 times 5
    """
  report = [
    "loop      160,000 samples at 16000 Hz (10 s), seed 2",
    "rain      gain 20.00 to 20.00 dB (swell 20..20)",
    "sound     gain -80.00 to -80.00 dB (sounds/wave.wav, 5 times)",
    "loudness  -23 LUFS, after a master gain of -24.35 dB",
    "peak      -8.37 dBFS (12496 of 32767)",
  ]

  with_wave(() => {
    // These plays are far under a 16-bit step. test/sounds.py has some that can be heard.
    expect_layers("full.scene", "length 160000 samples\n{rest}", report, -23.0, [])

    write_file("tight.scene", "length 159999 samples\n{rest}")
    expect run_command("tight.scene --out tight.wav") == refused(
      1,
      "line 5: playing `sounds/wave.wav` 5 times takes 160000 samples, but the loop has only 159999",
    )
    expect read_file_bytes("tight.wav") is none
  })
}

fn run_with_sound(sound: Str, out: Str = "old.wav") -> CommandResult {
  write_file("in", "length 10s\nrate 8000\nrain level 0 swell -3..3 drift 5s\nsound {sound}\n")
  run_command("in --out {out}")
}

test "a recording can't be the output" with scenarios {
  with_wave(() => {
    for out in ["sounds/wave.wav", "sounds/../sounds/wave.wav"] {
      expect run_with_sound("sounds/wave.wav level 3 at 4s", out)
        == refused(2, "line 4: --out is `sounds/wave.wav`, which would be overwritten")
    }
  })
}

test "a recording that can't be played is refused by its line, and nothing is saved"
    with scenarios {
  with_tool(() => {
    write_file("gull #2.wav", "This is a note about gulls, and not a recording of any of them.\n")
    write_file("empty.wav", Header {}.file([]))
    write_file("cut.wav", Header {}.file([1, 2, 3])[..48])
    write_file("float.wav", Header { bits: 32, tag: 3 }.file([1, 2, 3]))
    write_file("long.wav", Header {}.file(List.filled(960_001, 0)))
    for (name, exit_code, reason) in [
      (`"gull #2.wav"`, 2, "`gull #2.wav` isn't a WAV file"),
      ("absent.wav", 2, "\"./absent.wav\": no such file or folder"),
      ("empty.wav", 2, "`empty.wav` has no samples"),
      ("cut.wav", 2, "`cut.wav` is cut short"),
      ("float.wav", 2, "`float.wav` isn't 16- or 24-bit PCM"),
      ("long.wav", 1, "`long.wav` is over two minutes long"),
    ] {
      expect run_with_sound("{name} level -18..-9 times 3")
        == refused(u8(exit_code), "line 4: {reason}")
    }

    expect read_file("old.wav") == "old"
  })
}

test "whatever fails while a recording is played, the output is the old file or the whole new one"
    with scenarios {
  with_tool(() => {
    header = Header { rate: 11_025, channels: 2, bits: 24 }
    samples = header.data_chunk(List.filled_by(100, i => 80_000 * i))
    write_file("tick 1.wav", editor.riff([
      editor.chunk("bext", "odd"),
      header.extensible(),
      samples,
    ]))
    write_file("in", "{breeze}sound \"tick 1.wav\" level -9..0 times 3 pan 0.4")
    expect run_command("in -o a.wav").exit_code == 0
    check_all_or_nothing("in -o old.wav")
  })
}

// Runs a command with and without --passes, and checks the report. The file has to be the single
// loop pasted end to end, and the single loop's report has to lack only the `file` row.
fn expect_passes(command: Str, out: Str, passes: Int, report: [Str]) {
  rows_of_one = report.filter(row => not row.starts_with("file "))
  expect run_command("{command} --out single.wav")
    == CommandResult { stdout: rows_of_one.join("\n") + "\n" }
  expect run_command("{command} --out {out} --passes {passes}")
    == CommandResult { stdout: report.join("\n") + "\n" }

  single = read_file_bytes("single.wav") else panic("the run succeeded")
  expect read_file_bytes(out) == pasted(single, passes)
  if passes == 1 { expect read_file_bytes(out) == single }
}

const wave_scene = "length 2s\nrate 8000\nloudness -20\nseed 2\nsurf level 0 swell -6..0 drift 2s\n"

test "three passes are saved back to back, as a file that another scene can play" with scenarios {
  with_tool(() => {
    write_file("wave.scene", wave_scene)
    expect_passes("wave.scene", "waves.wav", 3, [
      "loop      16,000 samples at 8000 Hz (2 s), seed 2",
      "file      48,000 samples in 3 passes (6 s)",
      "surf      gain -5.63 to 0.00 dB (swell -6..0)",
      "loudness  -20 LUFS, after a master gain of -1.08 dB",
      "peak      -6.42 dBFS (15650 of 32767)",
    ])

    bay = """
      length 48000 samples
      rate 8000
      seed 5
      wind level -12 swell -15..-9 drift 3s
      sound waves.wav level 0 at 1.25s
      """
    write_file("bay.scene", bay)
    expect_passes("bay.scene", "bay.wav", 1, [
      "loop      48,000 samples at 8000 Hz (6 s), seed 5",
      "wind      gain -14.88 to -9.14 dB (swell -15..-9)",
      "sound     gain 0.00 to 0.00 dB (waves.wav, once)",
      "loudness  -23 LUFS, after a master gain of -2.92 dB",
      "peak      -9.07 dBFS (11535 of 32767)",
    ])
  })
}

test "one pass has no row for the file, and sixty each have every sound, by --seed" with scenarios {
  set_time_limit(120s)
  with_tool(() => {
    write_file("wave.scene", wave_scene)
    expect_passes("wave.scene", "wave.wav", 1, [
      "loop      16,000 samples at 8000 Hz (2 s), seed 2",
      "surf      gain -5.63 to 0.00 dB (swell -6..0)",
      "loudness  -20 LUFS, after a master gain of -1.08 dB",
      "peak      -6.42 dBFS (15650 of 32767)",
    ])

    storm = """
      length 12.5s
      rate 8000
      loudness -16
      seed 1
      rain level -6 swell -9..-3 drift 50s
      sound wave.wav level 6 at 11.5s pan -0.5
      sound wave.wav level -12..-3 times 3
      """
    write_file("storm.scene", storm)
    expect_passes("storm.scene --seed 9", "storm.wav", 60, [
      "loop      100,000 samples at 8000 Hz (12.5 s), seed 9",
      "file      6,000,000 samples in 60 passes (750 s)",
      "rain      gain -6.69 to -5.30 dB (swell -9..-3, narrowed as its drift is longer than the loop)",
      "sound     gain 6.00 to 6.00 dB (wave.wav, once)",
      "sound     gain -7.75 to -3.06 dB (wave.wav, 3 times)",
      "loudness  5.50 dB short of -16 LUFS, as a master gain above -1.87 dB risks clipping",
      "peak      -1.00 dBFS (29204 of 32767)",
    ])
  })
}

test "the file's row has commas, and its seconds are rounded only once" with scenarios {
  set_time_limit(120s)
  with_tool(() => {
    write_file("hum.scene", "length 1001 samples\nrate 44100\nwind level 0 swell 0..0 drift 1s\n")
    expect_passes("hum.scene", "hum.wav", 1200, [
      "loop      1,001 samples at 44100 Hz (0.022698 s), seed 0",
      "file      1,201,200 samples in 1,200 passes (27.238095 s)",
      "wind      gain 0.00 to 0.00 dB (swell 0..0)",
      "loudness  -23 LUFS, after a master gain of -1.06 dB",
      "peak      -14.57 dBFS (6125 of 32767)",
    ])
  })
}

test "a count of passes that isn't a whole number from 1 up is refused" with scenarios {
  with_tool(() => {
    write_file("wave.scene", wave_scene)
    for count in ["0", "2.5", "-1", "many", "1,000", "", "99999999999999999999"] {
      outcome = run_command("wave.scene --out none.wav --passes {count}")
      expect outcome.exit_code == 2 and outcome.stdout == "" and outcome.stderr.contains("--passes")
      expect read_file_bytes("none.wav") is none
    }
  })
}

test "more passes than a WAV file holds are refused" with scenarios {
  with_tool(() => {
    for count in [268_436, 1 << 32, Int.max_value()] {
      expect run_command("in --out old.wav --passes {count}") == refused(
        2,
        "--passes can be at most 268435 for this loop, as a WAV file holds up to 1073741814 samples",
      )
    }

    expect read_file("old.wav") == "old"
  })
}

test "--help describes --passes" with scenarios {
  with_tool(
    () => expect run_command("--help").stdout.contains("--passes N      save the loop N times")
  )
}

test "whatever fails, the output is the old file or has every pass" with scenarios {
  with_tool(() => check_all_or_nothing("in -o old.wav --passes 5"))
}

test "surf at level 0 is -19 LUFS, even with a seed whose waves are large" with scenarios {
  set_time_limit(120s)
  expect_loop("length 20s\nrate 48000\nseed 79\nsurf level 0 swell 0..0 drift 5s\n", [
    "loop      960,000 samples at 48000 Hz (20 s), seed 79",
    "surf      gain 0.00 to 0.00 dB (swell 0..0)",
    "loudness  -23 LUFS, after a master gain of -4.00 dB",
    "peak      -9.38 dBFS (11128 of 32767)",
  ])
}

test "each surf bed in a mix is brought to its level, by --seed and in every pass" with scenarios {
  set_time_limit(120s)
  bay = """
    length 10s
    rate 48000
    loudness -40
    surf level -3 swell -9..0 drift 5s pan -0.5
    wind level -3 swell -6..0 drift 4s pan 0.5
    surf level -8 swell -12..-4 drift 40s pan 1
    """
  report = [
    "loop      480,000 samples at 48000 Hz (10 s), seed 15",
    "file      960,000 samples in 2 passes (20 s)",
    "surf      gain -8.82 to -0.11 dB (swell -9..0)",
    "wind      gain -5.82 to -0.19 dB (swell -6..0)",
    "surf      gain -8.90 to -7.08 dB (swell -12..-4, narrowed as its drift is longer than the loop)",
    "loudness  -40 LUFS, after a master gain of -21.32 dB",
    "peak      -27.02 dBFS (1461 of 32767)",
  ]

  with_tool(() => {
    write_file("bay.scene", bay)
    expect_passes("bay.scene --seed 15", "bay.wav", 2, report)
    sound = frames_of(read_file_bytes("single.wav") else panic("the run succeeded"))
    expect measures_as(sound, 48_000, -40.0, 0.05) and has_reported_peak(sound, report)
  })
}

const wave_settings = "rate 8000\nloudness -20\nseed 6\nsurf level 0 swell 0..0 drift 1s\n"

const one_second_report = [
  "loop      8,000 samples at 8000 Hz (1 s), seed 6",
  "surf      gain 0.00 to 0.00 dB (swell 0..0)",
  "loudness  -20 LUFS, after a master gain of -1.00 dB",
  "peak      -7.14 dBFS (14408 of 32767)",
]

test "surf is brought to its level in a loop of one second" with scenarios {
  expect_loop("length 8000 samples\n{wave_settings}", one_second_report)
}

test "surf in a loop that's one sample under a second is left as it is" with scenarios {
  expect_loop("length 7999 samples\n{wave_settings}", [
    "loop      7,999 samples at 8000 Hz (0.999875 s), seed 6",
    "surf      gain 0.00 to 0.00 dB (swell 0..0)",
    "loudness  -20 LUFS, after a master gain of -1.86 dB",
    "peak      -7.14 dBFS (14401 of 32767)",
  ])
}

const unfinished_k = ".k.wav.c3bb0f80df4a4c42.saving~"

test "a scene that's named like an unfinished save is refused, and kept" with scenarios {
  scene_text = "length 2s\nrate 8000\nwind level 0 swell 0..0 drift 2s\n"
  with_tool(() => {
    write_file(unfinished_k, scene_text)
    outcome = run_command("{unfinished_k} --out k.wav")
    expect read_file(unfinished_k) == scene_text
    expect outcome == refused(
      2,
      "the scene file is named like an unfinished save, which would be removed, so rename it",
    )
    expect read_file_bytes("k.wav") is none
  })
}

// The last of these is how the library names a temporary file that isn't a save's.
const odd_names = [
  unfinished_k,
  ".k.wav.c3bb0f80df4a4c42-2.saving~",
  ".old.wav.0123456789abcdef.saving~",
  ".k.wav.saving~",
  "k.wav",
  "tmp-3373162954-3314069723-1265401422-469237712",
]

test "no run changes or removes its scene or a recording, whatever they're named" with scenarios {
  name = each(odd_names)
  given = each(name, "link")
  is_scene = each(true, false)
  contents = if is_scene { copy breeze.bytes } else { Header {}.file([1, 2, 3]) }
  with_tool(() => {
    write_file(name, contents)
    main_host().run_function(() => file_details.make_symlink(system.any_path(name), "link"))
    write_file("in", "{breeze}sound {given} level 0 at 0s")
    outcome = run_command("{if is_scene { given } else { "in" }} --out k.wav")
    expect read_file_bytes(name) == contents

    is_harmless = name is ".k.wav.saving~" or name.starts_with("tmp-")
    expect outcome.exit_code == if is_harmless { 0 } else { 2 }
  })
}

// Saves one second of surf as sounds/wave.wav before the steps.
fn with_short_wave(steps: fn()) {
  wave = "length 8000 samples\n{wave_settings}"
  scenarios.run(main, autostart: false, files: [("sounds/wave.scene", wave)], () => {
    expect run_command("sounds/wave.scene -o sounds/wave.wav").stdout.lines() == one_second_report
    steps()
  })
}

test "a sound is heard in the channel that a bed's pan leaves silent" with scenarios {
  set_time_limit(120s)
  scene_text = """
    length 120s
    rate 8000
    wind level 0 swell -3..3 drift 9s pan 1
    sound wave.wav level 0 at 1s
    """
  report = [
    "loop      960,000 samples at 8000 Hz (120 s), seed 0",
    "wind      gain -2.94 to 2.96 dB (swell -3..3)",
    "sound     gain 0.00 to 0.00 dB (wave.wav, once)",
    "loudness  -23 LUFS, after a master gain of -3.82 dB",
    "peak      -6.70 dBFS (15155 of 32767)",
  ]

  plays = [Played { start: 8000, level: 0.0 }]
  with_short_wave(() => expect_layers("sounds/side.scene", scene_text, report, -23.0, plays))
}

test "a save removes the hidden file of a run that was killed beside another" with scenarios {
  leftover = ".stream.wav.70966ec81643e66d-2.saving~"
  with_tool(() => {
    write_file(leftover, "RIFF")
    expect run_command("in --out stream.wav").exit_code == 0
    expect read_file(leftover) is none
  })
}

// A file that's beside the output, k.wav, and whether a save of that is to remove it.
table Neighbor | file_name: Str                                   | is_leftover: Bool {
  first        | ".k.wav.c3bb0f80df4a4c42.saving~"                | true
  second       | ".k.wav.c3bb0f80df4a4c42-2.saving~"              | true
  third        | ".k.wav.c3bb0f80df4a4c42-3.saving~"              | true
  fortieth     | ".k.wav.c3bb0f80df4a4c42-40.saving~"             | true
  of_shorter   | ".k.c3bb0f80df4a4c42-2.saving~"                  | false
  of_longer    | ".k.wav.bak.c3bb0f80df4a4c42-2.saving~"          | false
  look_alike   | ".k.wav.notes.saving~"                           | false
  backup       | ".k.wav.c3bb0f80df4a4c42.saving~.bak"            | false
  partial_tree | ".partial-tree-of-k.wav"                         | false
  temporary    | "tmp-3373162954-3314069723-1265401422-469237712" | false
}

test "a save removes every unfinished save of its output, and no other file" (
  neighbors: List<Neighbor>,
) with scenarios {
  out = each("takes/k.wav", "link")
  with_tool(() => {
    write_file("takes/k.wav", "old")
    main_host().run_function(() => file_details.make_symlink("takes/k.wav", "link"))
    for neighbor in neighbors { write_file("takes/{neighbor.file_name}", "RIFF") }

    outcome = run_command("in --out {out}")
    expect outcome.exit_code == 0 and outcome.stderr == ""
    for neighbor in neighbors {
      expect (read_file("takes/{neighbor.file_name}") is none) == neighbor.is_leftover
    }
  })
}

test "what can't be removed stops neither the save nor the removal of the rest" with scenarios {
  with_tool(() => {
    locked = Neighbor.second.file_name
    in_folder = "{Neighbor.third.file_name}/notes"
    for name in [locked, in_folder, Neighbor.fortieth.file_name] { write_file(name, "RIFF") }
    main_host().edit_disk(disk => disk.denied.push(locked))

    expect run_command("in --out k.wav").exit_code == 0
    expect read_file_bytes("k.wav")?.size == 44 + 4 * 4000
    expect read_file(locked) == "RIFF" and read_file(in_folder) == "RIFF"
    expect read_file(Neighbor.fortieth.file_name) is none
  })
}

test "two runs that clear the same leftovers both save" with scenarios {
  with_tool(() => {
    for neighbor in [Neighbor.first, :second] { write_file(neighbor.file_name, "RIFF") }
    check_concurrent("in -o k.wav", "in -o k.wav --seed 8")
  })
}

test "whatever fails as a leftover is cleared, the output is the old file or the whole new one"
    with scenarios {
  with_tool(() => {
    write_file("k.wav", "old")
    write_file(Neighbor.second.file_name, "RIFF")
    check_all_or_nothing("in -o k.wav")
  })
}

test "a recording that's a folder is refused as one" with scenarios {
  with_tool(() => {
    write_file("takes/note.txt", "The takes go here.\n")
    write_file(
      "a.scene",
      "length 4s\nrate 8000\nwind level 0 swell 0..0 drift 2s\nsound takes level 0 at 0s\n",
    )
    expect run_command("a.scene --out a.wav") == refused(2, "line 4: \"./takes\": it's a folder")
    expect read_file_bytes("a.wav") is none
  })
}

test "a gain that rounds to zero has no sign" with scenarios {
  scene_text = """
    length 4s
    rate 8000
    wind level -0.004 swell -0.004..-0.004 drift 2s
    sound wave.wav level -0.001 at 1s
    sound wave.wav level -0.006 at 2.5s
    """
  report = [
    "loop      32,000 samples at 8000 Hz (4 s), seed 0",
    "wind      gain 0.00 to 0.00 dB (swell -0.004..-0.004)",
    "sound     gain 0.00 to 0.00 dB (wave.wav, once)",
    "sound     gain -0.01 to -0.01 dB (wave.wav, once)",
    "loudness  -23 LUFS, after a master gain of -4.99 dB",
    "peak      -9.64 dBFS (10798 of 32767)",
  ]

  plays = [Played { start: 8000, level: -0.001 }, Played { start: 20_000, level: -0.006 }]
  with_short_wave(() => expect_layers("sounds/zero.scene", scene_text, report, -23.0, plays))
}
