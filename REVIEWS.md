# Reviews

## 2027-01-07, at 40d1347

Tried, with the built program, and found right:
- 700 random scenes, from 1 sample to 70 s and at 8000 to 96000 Hz, with and without sounds. Each had
  the length and peak that its report gave, and a separate BS.1770 meter agreed within 0.35 dB. For a
  quarter of them, `--passes 3` was the single loop three times, with the same rows.
- Odd counts for `--passes`, odd numbers, spaces and encodings in a scene, and the tiniest loops.
- Tones converted between six pairs of rates and played across the loop point, and 12,000 drifts of
  about the loop's length or longer. All kept to README.md's figures.
- Links and `..` to the scene, a recording and the output, a piped scene, a cut recording, a closed
  standard output, a failed write, a killed save, and two saves to one name at once.

### Bugs, worst first

**1. Surf is often louder than its level says, by up to 4.75 dB.**

    length 20s
    rate 48000
    seed 79
    surf level 0 swell 0..0 drift 5s

- Right answer: a master gain from -6 to -2 dB. README.md says that a bed at level 0 is about
  -19 LUFS, "give or take 2 dB", and that the kinds are about equally loud. It tells the user to set
  a recording's level by that figure.
- What it did: `-23 LUFS, after a master gain of -8.75 dB`, and a separate meter reads the file as
  -23.00. So the bed is -14.25 LUFS. With `wind` in its place, the master gain is -3.50 dB, so the
  two are 5.25 dB apart. The file is on target, but the balance of a mix is off, with no warning.
- It isn't a rare seed. Of seeds 0 to 99 at 48000 Hz, 41 are outside the 2 dB in a 10-second loop, 33
  in a minute (seed 6 is -15.79 LUFS) and 34 in two minutes. In a minute at 96000 Hz, 51 are. Surf
  averages about -17.4 LUFS at 48000 Hz. Rain and wind stayed within 1.1 dB of -19 in every run.

**2. Beds panned fully to one side, with a sound, take about four times as long.** Make wave.wav from
`length 2s`, `rate 8000`, `loudness -20`, `seed 2` and `surf level 0 swell 0..0 drift 2s`. Then:

    length 3600s
    rate 48000
    wind level 0 swell -3..3 drift 9s pan 1
    sound wave.wav level 0 at 1s

- Right answer: about the 30 seconds that it takes with `pan 0.999`, which is the same work.
- What it did: it took 109 seconds, on an Intel Xeon. A five-minute loop with another recording took
  12 seconds at `pan 1`, and 2 at `pan 0`.

**3. A file of several passes can be further from its reported loudness than README.md allows.**
beep.wav is 10 ms of a 1000 Hz sine at 0.9 of full scale, in 16-bit mono at 48000 Hz. Save this with
`--passes 10`:

    length 60.01s
    rate 48000
    wind level -40 swell -40..-40 drift 9s
    sound beep.wav level 0 at 30.095s

- Right answer: -23 LUFS, as reported. README.md says that the loudness is "that of the loop as it
  repeats", and that with one brief sound, meters may differ by about 0.6 dB.
- What it did: a separate meter reads the file as -22.14 LUFS, though it reads one pass as -23.00.
  With the sound at `level -9`, the file is 0.97 dB over. With `length 60s` there's no difference.

**4. A scene file that's named like an unfinished save is deleted.** No user is likely to pick such a
name. Copy any scene to `.k.wav.c3bb0f80df4a4c42.saving~`, and run it with `--out k.wav`.

- Right answer: the scene is kept (NOTES.md, rule 7), as a recording with that name is.
- What it did: it exited with 0, and the scene file was gone.

### For the owner to decide

- **Is `--passes` quick enough for a loop of over 5 minutes 12 seconds** (at 48000 Hz)? README.md says
  that it's synthesized again for each pass. Six hours of the coast scene took 23 seconds as 72 passes
  of five minutes, and 206 seconds as 36 passes of ten. One pass of ten minutes takes 11.
- **Is a file over 4 GB wanted?** This is NOTES.md's open question. Too many passes are refused
  cleanly, so an 8- or 10-hour stream at 48000 Hz can't be made.

## 2027-01-07, a second look, at be8abec

The code hasn't changed since the review above, so its bugs are still open. This one looked elsewhere.

Tried, with the built program, and found right:
- 500 scenes of overlapping recordings, in every layout and across the loop point. Each matched a
  separate model to within one 16-bit step. Some recordings had a whole WAV file inside an extra chunk.
- 4,000 recordings with damaged headers. Each was played or refused by its line, and none panicked.
- The loop point of 1,000 loops of odd lengths, which was no rougher than the samples around it. No
  kind of bed had a stray tone, or repeated itself within the loop.
- README.md's figures for the pace of a long drift, the loudness of a change of tone, one reading of
  the coast scene (100 seeds), memory, and the time to convert a recording. Also 5,000 beds.
- Odd names for the output, the scene's folder and a recording: 255 bytes, not UTF-8, control
  characters, a final slash and a dangling link.
- A run that's paused while another saves, and one whose scene is replaced, whose folder is moved or
  whose hidden file is removed.

### Bugs

**1. An interrupted run's hidden file can stay for good, if another run was saving to the same name.**
It loses no data, but it can waste up to 4 GB out of sight. Start this twice, half a second apart.
Kill the second run three seconds later, and let the first finish:

    tmp/main scenes/coast.scene --out stream.wav --passes 120

Then save to stream.wav again.

- Right answer: no hidden file is left. README.md says that "the next save to that name removes it".
- What it did: `.stream.wav.70966ec81643e66d-2.saving~` was still there after three more saves, which
  all exited with 0. It held 440 MB. README.md says that it "can be as large as the loop", and the
  loop is 11.5 MB.

### For the owner to decide

- **Should the -1 dBFS ceiling hold between the samples too?** README.md names this gap, but only for
  low rates, and with a figure of +0.3 dBFS. It's wider than that, and a player may clip:
  - `length 60s`, `rate 8000`, `loudness -10`, `seed 106` and `rain level 0 swell -6..6 drift 9s`
    reaches +2.1 dBFS. Of seeds 0 to 199, 26 go over +0.3.
  - At 48000 Hz and the default loudness, a harsh recording (a burst of clipped white noise) over rain
    went above +3 dBFS. The `peak` row read -1.00 dBFS in both cases.
- **Should a recording that's exactly as long as the loop be faded?** A user may bring a seamless drone
  of their own. With 10 seconds of a 200 Hz tone `at 0s` in a 10-second loop, the tone drops from 2,600
  to nothing at the loop point, in a notch 4 ms wide, on every pass. That's the fade that README.md
  describes, but it makes the kind of seam that SPEC.md is there to avoid, with no warning.
- **Should a pan move a stereo recording, or only turn one side down?** It does the second, as for a
  bed. So a recording with sound only on its left vanishes at `pan 1`: the samples were the same as
  without its line, and the report still said that it played once at 0.00 dB.
