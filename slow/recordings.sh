#!/bin/sh
# Plays the largest recording at the furthest rates, and then thousands of lines, with the built
# program, $PROGRAM. It takes a minute or two and 700 MB in the current folder.
set -eu
trap 'rm -f big.scene big.wav low.wav tick.wav loop.wav' EXIT

python3 - <<END
import random, wave
for name, rate, frames in [("big", 384000, 120 * 384000), ("low", 8000, 120 * 8000), ("tick", 48000, 2400)]:
    with wave.open(name + ".wav", "wb") as file:
        file.setparams((2, 3, rate, 0, "NONE", ""))
        for done in range(0, frames, rate):
            file.writeframes(random.randbytes(6 * min(rate, frames - done)))
END

# Renders two minutes at this rate, with the sounds that are on standard input.
expect_loop() {
  { printf 'length 120s\nrate %s\nrain level 0 swell -3..3 drift 5s\n' "$1"; cat; } > big.scene
  rows=$("$PROGRAM" big.scene --out loop.wav | grep -c '^sound')
  [ "$rows" -eq "$(grep -c '^sound' big.scene)" ]
  [ "$(wc -c < loop.wav)" -eq $((44 + 4 * 120 * $1)) ]
}

echo 'sound big.wav level 20 at 119.9s' | expect_loop 8000
echo 'sound big.wav level 20 times 1' | expect_loop 383999
echo 'sound low.wav level -80..20 times 1' | expect_loop 384000
yes 'sound tick.wav level -9..0 times 3' | head -n 5000 | expect_loop 48000
yes 'sound tick.wav level -9..0 times 1000' | head -n 50 | expect_loop 48000
