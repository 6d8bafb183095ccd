#!/bin/sh
# People keep a scene and a seed in place of the file, so these have to go on giving the same report
# and the same bytes. The first three have a drift that's exactly as long as the loop.
set -eu

# A second argument is a sed command that leaves something out of the report.
expect_digest() {
  cat > scene
  "$PROGRAM" scene --out loop.wav > whole.report
  sed "${2:-}" whole.report > report
  digest=$(cat report loop.wav | sha256sum | cut -c1-16)
  if [ "$digest" != "$1" ]; then
    cat scene report >&2
    echo "expected the digest $1, but found $digest" >&2
    exit 1
  fi
}

expect_digest 22f23e1dbdc692ad <<END
length 0.7s
rate 44100
rain level 0 swell -6..6 drift 0.7s
wind level -3 swell -3..-3 drift 0.7s
END

expect_digest a67eef9f053737bc <<END
length 484800 samples
rate 48000
seed 5
surf level -4 swell -20..0 drift 10.1s
wind level -10 swell -20..-3 drift 10.1s pan -0.3
rain level -12 swell -18..-8 drift 3s
END

expect_digest 98423c5e292d1f3a <<END
length 484800 samples
rate 48000
seed 5
wind level -10 swell -20..-3 drift 10.1s pan -0.3
rain level -12 swell -18..-8 drift 3s
END

# Surf in a loop that's under a second has the loudness that its seed gives it.
expect_digest 4efc13b0c17e060d <<END
length 47999 samples
rate 48000
seed 5
surf level -4 swell -20..0 drift 0.5s
wind level -10 swell -20..-3 drift 9s pan -0.3
END

# With the master gain left out, this holds surf's waves and tone, whatever its volume is.
expect_digest efdde8453f4143f2 '/^loudness/d' <<END
length 20s
rate 22050
seed 79
surf level -4 swell -20..0 drift 7s pan 0.4
END
