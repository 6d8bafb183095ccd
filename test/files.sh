#!/bin/sh
# Checks that a run that fails changes no file, on a real disk and with a real standard output.
set -eu

printf 'length 1s\nrate 8000\nwind level -6 swell -12..0 drift 1s\n' > scene
cp scene scene.copy
echo old > old.wav
ln -s scene soft
ln scene hard

mkdir sounds
"$PROGRAM" scene --out sounds/gull.wav > /dev/null
cp sounds/gull.wav gull.copy
ln -s sounds/gull.wav soft.wav
ln sounds/gull.wav hard.wav
ln -s sounds linked
mkfifo pipe.wav

# This is the name that an interrupted save to k.wav leaves.
cp gull.copy .k.wav.c3bb0f80df4a4c42.saving~
ln -s .k.wav.c3bb0f80df4a4c42.saving~ leftover.wav

touch sound.scene
names=$(ls -A)

expect_refusal() {
  code=0
  message=$("$PROGRAM" "$@" 2>&1 >&3) || code=$?
  if [ "$code" -ne 2 ] || [ "$message" != "soundscape: $expected" ]; then
    echo "$*: exit code $code: $message" >&2
    exit 1
  fi

  cmp scene scene.copy
  cmp sounds/gull.wav gull.copy
  [ "$(cat old.wav)" = old ]
  [ "$(ls -A)" = "$names" ]
}

expected="--out is the scene file, which would be overwritten"
expect_refusal scene --out soft 3>&1
expect_refusal soft --out scene 3>&1
expect_refusal scene --out hard 3>&1

play() { { cat scene; echo "sound $1 level 0 at 0s"; } > sound.scene; }

for name in sounds/gull.wav soft.wav "$PWD/hard.wav"; do
  play "\"$name\""
  expected="line 4: --out is \`$name\`, which would be overwritten"
  for out in sounds/gull.wav soft.wav hard.wav linked/gull.wav "$PWD/sounds/../soft.wav"; do
    expect_refusal sound.scene --out "$out" 3>&1
  done
done

play leftover.wav
expected='line 4: `leftover.wav` is an unfinished save, which would be removed, so rename it'
expect_refusal sound.scene --out k.wav 3>&1

expected="the scene file is named like an unfinished save, which would be removed, so rename it"
expect_refusal leftover.wav --out k.wav 3>&1
expect_refusal /dev/stdin --out k.wav 3>&1 < .k.wav.c3bb0f80df4a4c42.saving~

# A scene from a pipe has no name to check.
cat scene | "$PROGRAM" /dev/stdin --out /dev/null > /dev/null

play pipe.wav
expected="line 4: \"./pipe.wav\": it's a pipe, a socket or a device that can't be used here"
expect_refusal sound.scene --out new.wav 3>&1

# Nobody would know if this loop fell short of its target, so it isn't saved.
if [ -c /dev/full ]; then
  expected='"standard output": the disk is full'
  expect_refusal scene --out old.wav 3>/dev/full
  expect_refusal scene --out new.wav 3>/dev/full
fi
