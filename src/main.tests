// These tests run the real main on a simulated machine.
import server/scenarios {
  CommandResult, check_all_or_nothing, check_concurrent, read_file, read_file_bytes, run_command,
  write_file,
}
import ./listener { frames_of, measures_as }

const beds = "wind level -6 swell -12..-3 drift 1s\nwind level -9 swell -9..-9 drift 1s pan 0.5\n"
const breeze = "length 0.5s\nrate 8000\nseed 7\n{beds}"

fn with_tool(steps: fn()) {
  scenarios.run(main, autostart: false, files: [("in", breeze), ("old.wav", "old")], steps)
}

fn refused(exit_code: u8, message: Str) -> CommandResult {
  CommandResult { exit_code, stderr: "soundscape: {message}\n" }
}

test "it saves the loop and prints a report" with scenarios {
  with_tool(() => {
    report = """
      loop      4,000 samples at 8000 Hz (0.5 s), seed 7
      wind      gain -8.88 to -4.76 dB (swell -12..-3, narrowed as its drift is longer than the loop)
      wind      gain -9.00 to -9.00 dB (swell -9..-9)
      loudness  -23 LUFS, after a master gain of 1.20 dB
      peak      -13.57 dBFS (6867 of 32767)

      """
    expect run_command("in --out a.wav") == CommandResult { stdout: report }
    expect read_file_bytes("a.wav")?.size == 44 + 4 * 4000
  })
}

test "each bed has its own row, in the scene's order" with scenarios {
  with_tool(() => {
    mixed = """
      length 0.5s
      rate 8000
      surf level -1 swell -1..-1 drift 1s
      rain level -20 swell -20..-20 drift 1s
      surf level 3.5 swell 3.5..3.5 drift 1s
      wind level -40 swell -40..-40 drift 1s
      """
    write_file("mixed", mixed)
    expect run_command("mixed -o a.wav").stdout.lines()[1..5] == [
      "surf      gain -1.00 to -1.00 dB (swell -1..-1)",
      "rain      gain -20.00 to -20.00 dB (swell -20..-20)",
      "surf      gain 3.50 to 3.50 dB (swell 3.5..3.5)",
      "wind      gain -40.00 to -40.00 dB (swell -40..-40)",
    ]
  })
}

test "the report says when the target is out of reach" with scenarios {
  with_tool(() => {
    write_file("loud", "loudness 0\n{breeze}")
    expect run_command("loud -o a.wav").stdout.lines()[3..] == [
      "loudness  10.43 dB short of 0 LUFS, as a master gain above 13.78 dB risks clipping",
      "peak      -1.00 dBFS (29204 of 32767)",
    ]

    write_file("dot", "length 1 samples\nrate 8000\n{beds}")
    expect run_command("dot -o a.wav").stdout.lines()[3..] == [
      "loudness  silent, as the loop is too short to hold any of this sound",
      "peak      0 of 32767",
    ]
  })
}

// Runs a scene, and checks its report. The file has to be as long and as loud as that says, and the
// step over its loop point no larger than the steps on either side.
fn expect_loop(scene_text: Str, report: [Str], options: Str = "") {
  wanted = scene.parse(scene_text, (_, _) => panic("these scenes have no sounds"))
  with_tool(() => {
    write_file("a.scene", scene_text)
    expect run_command("a.scene --out a.wav{options}")
      == CommandResult { stdout: report.join("\n") + "\n" }

    sound = frames_of(read_file_bytes("a.wav") else panic("the run succeeded"))
    expect sound.size == wanted.format.frames
    expect measures_as(sound, wanted.format.rate, wanted.loudness, 0.15)

    around = sound[sound.size - 200..] + sound[..200]
    steps = List.filled_by(399, i => (around[i + 1] - around[i]).peak())
    expect steps.any(step => step > steps[199])
  })
}

test "a drift ten times as long as the loop moves a tenth as far" with scenarios {
  set_time_limit(120s)
  scene_text = """
    length 60s
    rate 8000
    seed 1
    rain level 0 swell -6..6 drift 600s
    """
  expect_loop(scene_text, [
    "loop      480,000 samples at 8000 Hz (60 s), seed 1",
    "rain      gain -0.56 to 0.49 dB (swell -6..6, narrowed as its drift is longer than the loop)",
    "loudness  -23 LUFS, after a master gain of -4.89 dB",
    "peak      -9.70 dBFS (10720 of 32767)",
  ])
}

test "a drift twice as long as the loop moves half as far" with scenarios {
  scene_text = """
    length 10s
    rate 8000
    wind level 0 swell -6..6 drift 20s
    """
  expect_loop(scene_text, [
    "loop      80,000 samples at 8000 Hz (10 s), seed 0",
    "wind      gain -2.76 to 2.52 dB (swell -6..6, narrowed as its drift is longer than the loop)",
    "loudness  -23 LUFS, after a master gain of -3.88 dB",
    "peak      -11.24 dBFS (8980 of 32767)",
  ])
}

test "each side of a lopsided swell is narrowed toward the level" with scenarios {
  scene_text = """
    length 10s
    rate 8000
    seed 3
    surf level -4 swell -20..0 drift 40s
    """
  expect_loop(scene_text, [
    "loop      80,000 samples at 8000 Hz (10 s), seed 3",
    "surf      gain -7.46 to -3.12 dB (swell -20..0, narrowed as its drift is longer than the loop)",
    "loudness  -23 LUFS, after a master gain of 1.21 dB",
    "peak      -9.57 dBFS (10884 of 32767)",
  ])
}

test "a drift exactly as long as the loop isn't narrowed" with scenarios {
  scene_text = """
    length 0.7s
    rate 8000
    wind level 0 swell -6..6 drift 0.7s
    """
  expect_loop(scene_text, [
    "loop      5,600 samples at 8000 Hz (0.7 s), seed 0",
    "wind      gain -5.24 to 5.24 dB (swell -6..6)",
    "loudness  -23 LUFS, after a master gain of -5.40 dB",
    "peak      -11.41 dBFS (8811 of 32767)",
  ])
}

test "a drift that's only just longer than the loop is narrowed" with scenarios {
  scene_text = """
    length 10s
    rate 8000
    surf level 0 swell -6..6 drift 10s
    surf level 0 swell -6..6 drift 10.1s
    """
  expect_loop(scene_text, [
    "loop      80,000 samples at 8000 Hz (10 s), seed 0",
    "surf      gain -5.71 to 5.08 dB (swell -6..6)",
    "surf      gain -5.69 to 5.20 dB (swell -6..6, narrowed as its drift is longer than the loop)",
    "loudness  -23 LUFS, after a master gain of -6.06 dB",
    "peak      -10.11 dBFS (10230 of 32767)",
  ])
}

test "each bed is judged by its own drift" with scenarios {
  set_time_limit(120s)
  scene_text = """
    length 320000 samples
    rate 16000
    loudness -26
    seed 7
    surf level -3 swell -6..0 drift 80s
    wind level -10 swell -20..-3 drift 11s pan -0.3
    rain level -12 swell -18..-8 drift 20s pan 0.2
    """
  expect_loop(
    scene_text,
    [
      "loop      320,000 samples at 16000 Hz (20 s), seed 8",
      "surf      gain -3.64 to -2.30 dB (swell -6..0, narrowed as its drift is longer than the loop)",
      "wind      gain -19.34 to -3.47 dB (swell -20..-3)",
      "rain      gain -17.49 to -8.55 dB (swell -18..-8)",
      "loudness  -26 LUFS, after a master gain of -6.45 dB",
      "peak      -10.04 dBFS (10319 of 32767)",
    ],
    " --seed 8",
  )
}

test "a bed with no swell has nothing to narrow" with scenarios {
  scene_text = """
    length 2000 samples
    rate 8000
    surf level -5 swell -5..-5 drift 0.5s
    """
  expect_loop(scene_text, [
    "loop      2,000 samples at 8000 Hz (0.25 s), seed 0",
    "surf      gain -5.00 to -5.00 dB (swell -5..-5)",
    "loudness  -23 LUFS, after a master gain of 2.77 dB",
    "peak      -11.29 dBFS (8934 of 32767)",
  ])
}

test "the same seed gives the same file, and --seed replaces the scene's" with scenarios {
  with_tool(() => {
    for options in ["-o a.wav", "-o b.wav", "-o c.wav --seed 7", "-o d.wav --seed 8"] {
      expect run_command("in {options}").exit_code == 0
    }

    expect read_file_bytes("b.wav") == read_file_bytes("a.wav")
    expect read_file_bytes("c.wav") == read_file_bytes("a.wav")
    expect read_file_bytes("d.wav") != read_file_bytes("a.wav")
  })
}

test "a run that's refused changes no file" with scenarios {
  with_tool(() => {
    write_file("wrong", "# A comment\nrate 1")
    write_file("empty", "")
    expect run_command("wrong -o old.wav")
      == refused(1, "line 2: expected a sample rate from 8000 to 384000, but found `1`")
    expect run_command("empty -o old.wav")
      == refused(1, "the scene needs a length, such as `length 60s`")
    expect run_command("absent -o old.wav") == refused(2, "\"absent\": no such file or folder")
    expect run_command("in -o absent/a.wav")
      == refused(2, "\"absent/a.wav\": no such file or folder")
    expect run_command("in -o ./in")
      == refused(2, "--out is the scene file, which would be overwritten")
    expect run_command("in").exit_code == 2
    expect run_command("in -o old.wav --seed -1").exit_code == 2
    expect read_file("old.wav") == "old"
    expect read_file("in") == breeze
  })
}

test "whatever fails, the output is the old file or the whole new one" with scenarios {
  with_tool(() => check_all_or_nothing("in -o old.wav"))
}

test "two runs that save to one file leave one of their loops" with scenarios {
  with_tool(() => check_concurrent("in -o old.wav", "in -o old.wav --seed 8"))
}
