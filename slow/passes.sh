#!/bin/sh
# Fills a WAV file with passes of the shortest loop, of a middling one and of the longest that fits
# twice, with the built program, $PROGRAM. It takes a few minutes and 4.3 GB in the current folder.
set -eu
trap 'rm -f full.scene full.wav' EXIT

for passes in 1073741814 186 2; do
  frames=$((1073741814 / passes))
  printf 'length %s samples\nrate 8000\nwind level -6 swell -12..0 drift 60s\n' $frames > full.scene

  code=0
  "$PROGRAM" full.scene --out full.wav --passes $((passes + 1)) || code=$?
  [ "$code" -eq 2 ]
  [ ! -e full.wav ]

  "$PROGRAM" full.scene --out full.wav --passes $passes
  size=$((4 * frames * passes))
  [ "$(wc -c < full.wav)" -eq $((44 + size)) ]
  [ "$(od -An -tu4 -j4 -N4 full.wav)" -eq $((36 + size)) ]
  [ "$(od -An -tu4 -j40 -N4 full.wav)" -eq $size ]

  # Each byte after the first pass is the same as the one that's a loop's length before it.
  cmp -i "44:$((44 + 4 * frames))" -n $((size - 4 * frames)) full.wav full.wav
  rm full.wav
done
