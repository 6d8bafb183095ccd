#!/bin/sh
# Checks that a run that fails changes no file, on a real disk and with a real standard output.
set -eu

printf 'length 1s\nrate 8000\nwind level -6 swell -12..0 drift 1s\n' > scene
cp scene scene.copy
echo old > old.wav
ln -s scene soft
ln scene hard
names=$(ls -A)

expect_refusal() {
  code=0
  message=$("$PROGRAM" "$@" 2>&1 >&3) || code=$?
  if [ "$code" -ne 2 ] || [ "$message" != "soundscape: $expected" ]; then
    echo "$*: exit code $code: $message" >&2
    exit 1
  fi

  cmp scene scene.copy
  [ "$(cat old.wav)" = old ]
  [ "$(ls -A)" = "$names" ]
}

expected="--out is the scene file, which would be overwritten"
expect_refusal scene --out soft 3>&1
expect_refusal soft --out scene 3>&1
expect_refusal scene --out hard 3>&1

# Nobody would know if this loop fell short of its target, so it isn't saved.
if [ -c /dev/full ]; then
  expected='"standard output": the disk is full'
  expect_refusal scene --out old.wav 3>/dev/full
  expect_refusal scene --out new.wav 3>/dev/full
fi
