# Notes

## Open questions about the spec
None.

## Rules that must always hold
1. My loop holds exactly the number of samples that I asked for.
2. I can't hear where it loops: the frame after the last one is the first frame of the next pass,
   and nothing jumps there, however slow a drift is.
3. A bed's gain never goes below the minimum or above the maximum that I gave it.
4. A loud sample never wraps around, and every sample fits in 16 bits.
5. The same scene file, recordings and seed give me the same file, byte for byte, within one
   version. A scene's sound changes between versions only where a ticket or a fault calls for it.
6. The loop is as loud as I asked, or else the report tells me that it isn't.
7. A run that fails leaves my files as they were. The one exception is a disk that fails once the
   whole new file is in place: the run may then fail and leave that file.
8. When a bed's drift is longer than the loop, its gain never strays from its level by more than its
   share of the way to its minimum or its maximum. Its share is the loop's length divided by its
   drift.
9. A scene without surf gives the same file as before.
10. Every pass has each sound whole, exactly as often as I asked, even across the loop point.
11. Each play's gain is within the level that I gave it.
12. No run changes or removes my scene or its recordings.
13. Every pass in the file is the same loop, sample for sample, with nothing between one and the next.
14. In a loop of a second or more, surf is as loud as its level says, whatever the seed and the rate.

## Other rules that a user would notice
- A bed's gain is its own fader, before its pan and the master gain that normalizes the mix. So
  raising every bed by the same amount changes nothing.
- Gains move in steps of 32 samples.
- A gain in the report that rounds to zero reads `0.00`, with no sign. A swell isn't rounded.
- A drift is adjusted to fit the loop. If it's longer than the loop, the bed still moves in each
  pass, so for a constant gain, give the swell the same minimum and maximum.
- A drift is read to about 16 digits, so one that only passes the loop's length in a later digit
  counts as being as long as the loop.
- Drift also changes a bed's tone, even at a constant gain: wind rises in pitch, and rain has more
  drops. Neither gets louder for it, so that's left to the gain.
- Surf's waves are part of its sound and not of its gain, so they come and go whatever its swell is.
  There's one about every 9 seconds, and a shorter loop has one quick wave.
- Surf is brought to -19 LUFS by one steady amount, which its level, swell, drift and pan don't
  affect. That isn't part of its gain, so the report doesn't show it.
- Adding, removing or moving a bed doesn't change the noise in beds of other kinds.
- A loop of one or two samples may hold no sound. It's then saved as silence, and the report says so.
- A loop that falls short of its target loudness is still saved, with exit code 0.
- The report is printed just before the new file takes its place. If it can't be printed, nothing is
  saved. If the disk fails after that, the exit code is 2 although there's a report.
- The output has to be a file, and not a pipe.
- A save only clears its own output's unfinished saves. It does so before it writes, so they're gone
  even if it then fails. A run that's refused for its options, scene or recordings clears none.
- A sound's plays and gains go by the seed, its name as it's written, and how many earlier lines have
  that name. So renaming a recording moves its plays, and so may adding or removing an earlier line
  with the same name. Changing a level or a pan moves nothing.
- `times 1` plays a sound once, at a time that the seed picks.
- A name in quotes ends at the next quote, and has no escapes. If the scene file is a link, a name
  starts from the link's folder.
- A recording's first and last samples fade to nothing, so one of one or two samples is silent. One
  under 4 ms never reaches its full level.
- A recording is cut short if any of the samples that its header promises are missing. Damage after
  the last sample, as in an editor's tags, doesn't matter.
- A recording has to be a file. A folder, a pipe or a device is refused as that, with exit code 2.
- Whether a scene or a recording is named like an unfinished save goes by the file's own name, and
  not a link's, whatever the output is. A scene is checked for that before its text is read.
- The scene's text is read to its end before any recording is. Then each sound is checked in turn,
  and the first that's refused decides the exit code.
- Whether the passes fit in a WAV file is checked after the scene and its recordings are read, so a
  mistake in those is reported first.
