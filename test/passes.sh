#!/bin/sh
# Checks on a real disk that each pass is the single loop, whether it's repeated from memory or
# played again. slow/passes.sh has the largest files.
set -eu
trap 'rm -f single.wav several.wav' EXIT

expect_passes() {
  "$PROGRAM" "$1" --out single.wav > single.report
  "$PROGRAM" "$1" --out several.wav --passes "$2" > several.report
  sed 2d several.report | cmp - single.report

  size=$(($(wc -c < single.wav) - 44))
  [ "$(wc -c < several.wav)" -eq $((44 + $2 * size)) ]
  [ "$(od -An -tu4 -j4 -N4 several.wav)" -eq $((36 + $2 * size)) ]
  [ "$(od -An -tu4 -j40 -N4 several.wav)" -eq $(($2 * size)) ]
  cmp -i 8 -n 32 single.wav several.wav
  for pass in $(seq 0 $(($2 - 1))); do
    cmp -i "44:$((44 + pass * size))" -n "$size" single.wav several.wav
  done
}

expect_passes "$(dirname "$0")/../scenes/coast.scene" 3

printf 'length 2s\nrate 8000\nsurf level 0 swell -6..0 drift 2s\n' > wave.scene
"$PROGRAM" wave.scene --out wave.wav > /dev/null

# This is one sample too long to be held in memory, and its first sound crosses the loop point.
cat > long.scene <<END
length 15000001 samples
rate 8000
wind level -6 swell -12..0 drift 60s
sound wave.wav level 0 at 1874s
sound wave.wav level -12..-3 times 5
END
expect_passes long.scene 2
