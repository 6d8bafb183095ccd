# Notes

## Open questions about the spec
- **What if the target loudness would clip?** The spec asks for a target loudness, and only forbids
  wrapping. Clipping is audible too, so the whole loop is turned down until its peak is at -1 dBFS,
  and the report says how far short of the target that leaves it.
- **What if a length in seconds isn't a whole number of samples?** Rounding would give a loop that
  nobody asked for, so the scene is refused, and the message gives the nearest count of samples.
- **Is "the frame after the last one" stored?** No. It's the frame that the synthesizer would make
  next. Storing a copy of the first frame at the end would play it twice, and click.
- **Does "identical output" hold from one version to the next?** It's taken to be about one version,
  so a fault in the sound is mended even though that changes what a scene and seed give. The digest
  in test/coast.py keeps that from happening by accident.
- **Is -1 dBFS meant for the samples, or for the wave between them?** For the samples. At 8000 Hz,
  rain that's held there can reach +0.3 dBFS between samples, and clip in a player. From 22050 Hz up
  it stayed under 0 in trials. A true-peak limit would make such loops quieter.
- **Is the target for the loop as it repeats, or for the file played once?** As it repeats. A meter
  that reads the coast scene once differs by up to 0.1 dB, but by 0.3 dB if it's cut to 10 seconds,
  and by 1.3 dB at 2 seconds.
- **Should a short loop have an exact number of swells?** It's left to chance. A minute of
  `drift 10s` usually has 4 to 9, and about one seed in 40 gives 3 or fewer.
- **Should Ctrl-C clean up?** It doesn't, so it leaves a hidden file beside the output, which can be
  as large as the loop. Cleaning up would mean watching for signals while rendering.
- **What if the disk fails at the very end of a save?** The exit code is 2, although the report has
  been printed. If all that failed was syncing the folder, the whole new file is already in place,
  which falls short of rule 7. Putting the old one back would mean writing to a disk that's failing.

## Rules that must always hold
1. My loop holds exactly the number of samples that I asked for.
2. I can't hear where it loops: the frame after the last one is the first frame of the next pass,
   and nothing jumps there, however slow a drift is.
3. A bed's gain never goes below the minimum or above the maximum that I gave it.
4. A loud sample never wraps around, and every sample fits in 16 bits.
5. The same scene file and seed give me the same file, byte for byte.
6. The loop is as loud as I asked, or else the report tells me that it isn't.
7. A run that fails leaves my files as they were, and no run overwrites my scene.
8. When a bed's drift is longer than the loop, its gain never strays from its level by more than its
   share of the way to its minimum or its maximum. Its share is the loop's length divided by its
   drift.
9. A scene with no drift longer than its loop sounds exactly as it did.

## Other rules that a user would notice
- A bed's gain is its own fader, before its pan and the master gain that normalizes the mix. So
  raising every bed by the same amount changes nothing.
- Gains move in steps of 32 samples.
- A drift is adjusted to fit the loop. If it's longer than the loop, the bed still moves in each
  pass, so for a constant gain, give the swell the same minimum and maximum.
- A drift is read to about 16 digits, so one that only passes the loop's length in a later digit
  counts as being as long as the loop.
- Drift also changes a bed's tone, even at a constant gain: wind rises in pitch, and rain has more
  drops. Neither gets louder for it, so that's left to the gain.
- Surf's waves are part of its sound and not of its gain, so they come and go whatever its swell is.
  There's one about every 9 seconds, and a shorter loop has one quick wave.
- Adding, removing or moving a bed doesn't change the noise in beds of other kinds.
- A loop of one or two samples may hold no sound. It's then saved as silence, and the report says so.
- A loop's loudness is what a meter reads as it plays round and round for a minute or more. A meter
  that reads a short file just once may differ.
- A loop that falls short of its target loudness is still saved, with exit code 0.
- The report is printed just before the new file takes its place. If it can't be printed, nothing is
  saved.
- The output has to be a file, and not a pipe. The next save to its name removes any hidden
  temporary file that an interrupted run left beside it.
