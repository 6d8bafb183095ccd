# soundscape

Mixes rain, wind and surf into a stereo WAV file that loops without a seam. Each bed is synthesized,
its gain wanders by noise that repeats exactly over the loop, and the mix is normalized for loudness.
Your own recordings, such as thunder or gulls, can play over the beds.

    stet build
    tmp/main scenes/coast.scene --out coast.wav

That takes a second or two, and prints:

    loop      2,880,000 samples at 48000 Hz (60 s), seed 7
    surf      gain -5.90 to -0.08 dB (swell -6..0)
    wind      gain -19.45 to -3.17 dB (swell -20..-3)
    rain      gain -17.73 to -8.46 dB (swell -18..-8)
    loudness  -23 LUFS, after a master gain of -2.58 dB
    peak      -7.40 dBFS (13984 of 32767)

Add `--seed 8` for another take of the same scene. The exit code is 1 for a mistake in the scene,
and 2 for a wrong option, a file that can't be read or written, or a recording that can't be used.

## One long file

For a site that won't loop a file for you, `--passes` saves the loop several times, back to back:

    tmp/main scenes/coast.scene --out stream.wav --passes 60

Each pass has exactly the samples that the run would have saved without the option, so a sound
`at 52.5s` plays in every one. It works with `--seed`. With more than one pass, the report has a row
for the whole file, and its other rows still describe one pass:

    loop      2,880,000 samples at 48000 Hz (60 s), seed 7
    file      172,800,000 samples in 60 passes (3600 s)

The count is a whole number, 1 or more, and the default is 1. The passes together have to fit in the
1,073,741,814 samples that a WAV file holds, which for this scene is 372 passes, or 6 hours 12
minutes. Any other count is a wrong option, so there's no report and nothing is saved. No file is
larger than those 4 GB.

## Scene files

    # A wet evening on the coast.
    length 60s
    rate 48000
    loudness -23
    seed 7

    surf  level -3   swell -6..0     drift 30s
    wind  level -10  swell -20..-3   drift 11s  pan -0.3
    rain  level -12  swell -18..-8   drift 25s  pan 0.2

Lines may be in any order, and `#` starts a comment.

| Line | Meaning |
|-|-|
| `length 60s` or `length 2880000 samples` | The loop's length. It has to be a whole number of samples, up to the 1,073,741,814 that a WAV file holds (6 hours at 48000 Hz). A length that falls between samples is refused, and the message gives the nearest count. |
| `rate 48000` | Samples a second, from 8000 to 384000. |
| `loudness -23` | The target in LUFS (ITU-R BS.1770), from -60 to 0. The default is -23. If it would take the peak above -1 dBFS, the loop is quieter, and the report says by how much. |
| `seed 7` | A whole number that picks the noise. The default is 0. |
| `rain`, `wind` or `surf` | A bed. A scene has one or more, and may repeat a kind. |
| `sound thunder.wav` | A recording to play over the beds, as below. A scene may have any number. |

| In a bed | Meaning |
|-|-|
| `level -3` | The base gain in dB. The kinds are about equally loud at the same level. |
| `swell -6..0` | The minimum and maximum gain in dB, from -80 to 20, with the level between them. |
| `drift 30s` | Roughly the time from one swell to the next, at least 0.5s. Over a long loop it averages within about a third of this, depending on the seed. If it's longer than the loop, the bed moves less far, as below. |
| `pan -0.3` | From -1 (left) to 1 (right). The default is 0. |

### A drift that's longer than the loop

A loop has to come back to where it began, so such a bed moves in each pass, but less far. Its
*share* is the loop's length divided by its drift, and its gain in dB goes only that share of the way
from its level toward its minimum or its maximum. In a 60-second loop,
`rain level 0 swell -6..6 drift 600s` stays within 0.6 dB of its level, and the report says:

    rain      gain -0.56 to 0.49 dB (swell -6..6, narrowed as its drift is longer than the loop)

Wind's change of pitch and rain's change of drops shrink by the same share, and surf's waves stay as
they are. That holds for a bed whose minimum equals its maximum too, though its row has no remark.
Each bed is judged by its own drift, and one that's exactly as long as the loop isn't narrowed.

### Sounds

    sound thunder.wav level -3 at 52.5s
    sound "gull 2.wav" level -18..-9 times 5 pan 0.4

After the name come a `level`, either `at` or `times`, and an optional `pan`, in any order. A
relative name starts from the scene file's folder, and double quotes let it hold spaces or `#`.

| In a sound | Meaning |
|-|-|
| `level -3` or `level -18..-9` | The gain on the recording in dB, from -80 to 20, before the pan and the master gain. With a range, the seed picks a steady gain in it for each play. |
| `at 52.5s` | Plays it once from that time, rounded down to a whole sample. The time is from 0 to just under the loop's length. |
| `times 5` | The seed scatters that many plays, from 1 to 1000, unevenly where there's room. They never overlap one another, and from one start to the next is between half and twice the average, counting round the loop point. |
| `pan 0.4` | As for a bed. |

**A bed at level 0 is about -19 LUFS** before the master gain, in a loop of one second or more. Rain
and wind are within 2 dB of that. Each surf bed is exactly -19 LUFS, heard alone and unpanned at a
steady level 0, whatever the seed and the rate. So a recording that measures -19 LUFS in stereo is as
loud at level 0 as such a bed, and one that measures -13 LUFS needs level -6.

A play that runs past the loop's end goes on at its start. Different lines may overlap, and add up.
Sounds count toward the loudness and the peak, and change nothing in the beds but the master gain.
Adding or removing a sound doesn't move the plays of other recordings, or change their gains. Each
line has a row after the beds' rows, with its plays' lowest and highest gain:

    sound     gain -16.20 to -9.75 dB (gull 2.wav, 5 times)

A recording is a WAV file of 16- or 24-bit PCM, mono or stereo, at 8000 to 384000 Hz. It may have
extra chunks or the extensible header. Mono plays in both channels, and the first and last 2 ms fade
linearly. At the scene's rate it isn't filtered. At another, it keeps its pitch and its duration,
rounded up to a whole sample. Tones under 0.4 of the lower rate keep their level within 0.1 dB, and
any false tone is at least 60 dB down.

A recording that's as long as the loop is faded like any other, so a seamless drone dips for 4 ms
where its ends meet. A pan scales each side of a stereo recording, and doesn't move sound from one to
the other. So one with sound only on its left is silent at `pan 1`, though its row says that it played.

These refusals name the scene's line, print no report and save nothing:
- **Exit code 1:** a mistake in the line, a recording over two minutes long, or one line's plays
  together being longer than the loop.
- **Exit code 2:** a recording that's unreadable, isn't a file, has no samples, is cut short, is in
  another format or is named like an unfinished save, or one that `--out` names, by whatever name.

## Limits

- **The first frame isn't stored twice.** The file ends on the frame before it, so play it with no
  gap and no overlap.
- **The -1 dBFS ceiling is for the samples alone.** At any rate, the wave between them can go higher,
  and clip in a player. Nothing limits that. Rain at 8000 Hz has reached +2.1 dBFS there, and a harsh
  recording at 48000 Hz over +3.
- **Loudness is that of the loop as it repeats,** for a minute or more. A meter that reads the coast
  scene just once differs by up to 0.1 dB, but by 0.3 dB if it's cut to 10 seconds, and by 1.3 dB at
  2 seconds.
- **If brief sounds carry nearly all of the loudness, a file can read differently from its report.** A
  meter takes 400 ms blocks, one every tenth of a second, and the report only measures as many passes
  as last a minute. Unless the loop is a whole number of tenths long, later passes fall differently on
  those blocks, and another meter may start its blocks elsewhere in any case.
  - With one brief sound over quiet beds, the difference is up to about 1 dB, either way. A
    60.01-second loop with one beep reads -23.00 LUFS, but -22.14 with `--passes 10`.
  - There's no fixed limit if the rest of the mix is near the level that a meter ignores, 10 dB under
    the average. Ten passes of one loud beep and thirty faint ones have read 13 dB over the report.
  - A meter that reads the file just once cuts a sound that crosses the loop point in two. With one
    pass and one beep, it has read 2 dB under the report.
- **In a loop under one second, a bed's loudness depends on the seed.** Surf isn't brought to -19 LUFS
  there, and can be about 5 dB from it. So can rain and wind in a loop of a hundredth of a second.
- **Each surf bed is played one more time,** to measure it, so surf alone takes about half as long
  again as it otherwise would.
- **The number of swells in a short loop is left to chance.** A minute of `drift 10s` usually has 4
  to 9, and about one seed in 40 gives 3 or fewer.
- **A loop that's held under -70 LUFS has no loudness to measure.** That takes a recording whose
  peak is a rumble far too low to hear. The loop is saved, and the report says how far short it is
  *at least*.
- **Recordings are held in memory,** each name once: 46 MB for two minutes at 48000 Hz. Converting
  two minutes from 44100 Hz takes about 2 seconds, and to or from 384000 Hz about 15.
- **With `--passes`, a loop of up to 15,000,000 samples is held in memory:** 46 MB for a minute at
  48000 Hz, and 240 MB at most. The hour above takes about 5 seconds. A longer loop isn't held, and
  is synthesized again for each pass, which makes a file of the same length about ten times slower.
- **A scene, its recordings and a seed give the same file within one version.** Between versions,
  the sound changes only where a requested change or the mending of a fault calls for it.
- **An interrupted run may leave a hidden file** beside the output, which can be as large as the
  whole file, with all of its passes. The next save to that name removes every such file that no run
  is still writing. If it can't list the folder, or write to or remove one, it saves all the same.
  The name is like `.coast.wav.….saving~`, so a scene file or a recording with such a name is refused,
  with exit code 2, until it's renamed.
- **A run that fails leaves your files as they were, with one exception.** If the disk fails once the
  whole new file is in place, the run may fail and leave that file.

## What's proved, and what's tested

The proofs are about runs that don't panic. They start from the settings and recordings as the
program has read them, and end at the bytes that it makes for the file. Reading, saving and the
other jobs that these rules share are under "Only tested", below.

Proved:
- **Length.** A length is accepted if, and only if, it's a whole number of samples that a WAV file
  holds. Each pass has exactly that many, and the file's header gives the right total and rate.
- **Passes.** The file has as many as `--passes` asks for. Each is the same as the first, sample for
  sample, with nothing between them. A count is refused as too many just when a WAV file can't hold
  it. That each pass is the loop that you'd get without the option is only tested.
- **The scene that's played** is the one that was read, with only its seed replaced by `--seed`. Each
  bed has its own kind, swell and pan. Each sample is the beds plus every sound at that moment, times
  one master gain, so nothing fades or lags on the way. Making the beds' sound, adding them together,
  and how fast they drift, are only tested.
- **Whole sounds.** Each sound plays exactly as often as its line asks, or once from the sample that
  its time falls in. Every play is whole and in its place, even across the loop point, and the sound
  adds nothing anywhere else. One line's plays never overlap, and from one start to the next is
  between half and twice the average. That they're uneven, that one recording's plays don't depend on
  another's, and that sounds leave the beds as they were, are only tested.
- **Gain.** A bed's gain in dB stays within its swell. A play's is steady, and within its sound's
  level. The range that the report gives for each is inside those limits, and takes in every gain
  that was used. That the range is no wider than it need be is only tested.
- **Slow drifts.** If a bed's drift is longer than the loop, its gain never strays from its level by
  more than its share of the way to its minimum or its maximum, give or take a billionth of a
  decibel. That it goes as far as it should, that its tone follows, and that other beds aren't
  narrowed, are only tested.
- **A recording's length.** None over two minutes is played. Converting one to the scene's rate keeps
  its duration, rounded up to a whole sample, and changes nothing if it's at that rate already. The
  conversion's accuracy and the fades are only tested.
- **Peak.** No sample goes beyond ±29204, which is -1 dBFS. That the mix's peak is a number under
  10^12 and the master gain isn't negative are checked at run time.
- **Falling short.** The report only says that the target was met if the program's own meter reads
  within 0.001 dB of it, at the master gain that the file is saved with. Otherwise it gives how far
  short the meter reads, or says "at least" if the meter reads nothing. It only says "silent" for a
  mix that's far too quiet to hear. That the meter is right, that a loop that falls short is turned
  all the way up to -1 dBFS, and that the search for the gain ends, are only tested.
- **16 bits.** A sample is rounded to the nearest step, stops at ±32767, never takes the opposite
  sign, and becomes two bytes that read back as that number. That no sample is NaN is checked at run
  time.
- **Repeatability.** The compiler checks that rendering uses no clock, file or outside randomness,
  so it depends on the scene, its recordings, the seed and the number of passes alone.
- **Your files.** The program changes files only by saving the output and by clearing unfinished
  saves. The output is only saved after a check has found that it isn't the scene file or a recording.
  Nothing is saved or cleared until a check has found that none of those is named like an unfinished
  save, and only a file with such a name is cleared. That these checks are right is only tested.

Only tested:
- **Reading.** That the options, each line of the scene and each recording are read rightly and
  accepted when they should be, and that each sound gets its own recording and settings.
- **Saving.** That the bytes that are made reach the file unchanged, and that the header says 16-bit
  stereo.
- **From decibels to sound.** That a gain or a pan scales the sound as much as it should, and how loud
  a bed is at level 0. Surf is measured for generated seeds, rates and lengths, and rain and wind for
  one seed.
- **The rest of the report.** Its layout, the `loop`, `file` and `peak` rows, the master gain that it
  prints, the brackets after each range, and that `--passes` leaves the other rows as they were.
- **The loop point.** The mixer's position is proved to go from the last frame to the first. That
  the sound there is the same is tested: playing on past the end gives the first pass again, to far
  less than a 16-bit step. Saved files are compared with that, and searched for a click, a jump or a
  dip at the loop point, with slow drifts as well as fast ones.
- **Loudness.** The meter reads EBU test signals, and saved files are measured by separate meters in
  src/listener.tests, at any rate, and test/coast.py, both on target and short of it. They have to
  agree with the report to 0.05 dB, or 0.15 dB below 22050 Hz, plus up to 0.3 dB for rounding to 16
  bits in the quietest loops. A block that's that near a gate may count either way, which can move a
  loop of a few seconds by some tenths of a decibel more. How far ten passes of brief sounds can read
  from one is measured in src/render.tests.
- **Tone.** A drift's change of tone alters the loudness of rain by up to about 0.2 dB, and of wind
  by up to about 0.5 dB.
- **The same sound as before.** test/coast.py and test/unchanged.sh hold digests of six scenes'
  files, with surf and without.
- **Speed.** test/speed.py checks that a bed that's panned fully to one side, with a sound, takes about
  as long as one that's nearly so.
- **Sounds in the file.** Saved files are compared, sample by sample, with the beds plus each play.
  test/sounds.py finds scattered plays of a converted recording in the file, and measures them.
- **Passes in the file.** Saved files are compared, byte for byte, with the single loop pasted end to
  end. test/passes.sh does that for a loop that's too long to hold in memory as well.
- A save that fails or is killed leaves the old file or the whole new one. A report that can't be
  printed leaves the old one.
- **Unfinished saves.** That a save clears all of its output's, but none that a run is still writing.
  test/leftovers.py does that with real runs, some of which it kills.

slow/longest.sh renders the longest loop that a WAV file holds, slow/passes.sh fills a WAV file with
passes, and slow/recordings.sh plays the largest recordings and thousands of sounds.
