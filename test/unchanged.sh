#!/bin/sh
# People keep a scene and a seed in place of the file, so these have to go on giving the same report
# and the same bytes. Each has a drift that's exactly as long as its loop.
set -eu

expect_digest() {
  cat > scene
  "$PROGRAM" scene --out loop.wav > report
  digest=$(cat report loop.wav | sha256sum | cut -c1-16)
  if [ "$digest" != "$1" ]; then
    cat scene report >&2
    echo "expected the digest $1, but found $digest" >&2
    exit 1
  fi
}

expect_digest 22f23e1dbdc692ad <<END
length 0.7s
rate 44100
rain level 0 swell -6..6 drift 0.7s
wind level -3 swell -3..-3 drift 0.7s
END

expect_digest 0f6b94af4e101eb8 <<END
length 484800 samples
rate 48000
seed 5
surf level -4 swell -20..0 drift 10.1s
wind level -10 swell -20..-3 drift 10.1s pan -0.3
rain level -12 swell -18..-8 drift 3s
END
