#!/bin/sh
# Renders the longest loop that a WAV file holds with the built program, $PROGRAM. It takes several
# minutes and 4.3 GB in the current folder.
set -eu
trap 'rm -f longest.scene longest.wav' EXIT

cat > longest.scene <<END
length 1073741814 samples
rate 8000
rain level -6 swell -12..0 drift 0.5s
wind level -6 swell -12..0 drift 60s
surf level -6 swell -12..0 drift 3600s
END
"$PROGRAM" longest.scene --out longest.wav

[ "$(wc -c < longest.wav)" -eq 4294967300 ]
[ "$(od -An -tu4 -j4 -N4 longest.wav)" -eq 4294967292 ]
[ "$(od -An -tu4 -j40 -N4 longest.wav)" -eq 4294967256 ]
