#!/usr/bin/env python3
"""Runs the built program on the sample scenes, and checks the files with none of its code."""
import array
import hashlib
import math
import os
import re
import subprocess
import wave
from pathlib import Path

SCENES = Path(__file__).resolve().parent.parent / "scenes"

# The K-weighting filters for 48 kHz as ITU-R BS.1770 prints them: b0, b1, b2, a1, a2.
SHELF = (1.53512485958697, -2.69169618940638, 1.19839281085285, -1.69065929318241, 0.73248077421585)
HIGH_PASS = (1.0, -2.0, 1.0, -1.99004745483398, 0.99007225036621)


def render(scene, out):
    command = [os.environ["PROGRAM"], scene, "--out", out]
    return subprocess.run(command, check=True, capture_output=True, text=True).stdout


def mean(values):
    return sum(values) / len(values)


def biquad(samples, b0, b1, b2, a1, a2):
    x1 = x2 = y1 = y2 = 0.0
    for x in samples:
        y = b0 * x + b1 * x1 + b2 * x2 - a1 * y1 - a2 * y2
        x1, x2, y1, y2 = x, x1, y, y1
        yield y


def loudness(channels):
    steps = [0.0] * (len(channels[0]) // 4800)
    for channel in channels:
        for i, y in enumerate(biquad(biquad(channel, *SHELF), *HIGH_PASS)):
            steps[i // 4800] += y * y / 32768**2 / 4800

    blocks = [mean(steps[i : i + 4]) for i in range(len(steps) - 3)]
    audible = [power for power in blocks if 10 * math.log10(power) - 0.691 > -70]
    threshold = mean(audible) / 10
    return 10 * math.log10(mean([power for power in audible if power > threshold])) - 0.691


report = render(SCENES / "coast.scene", "coast.wav")
with wave.open("coast.wav") as file:
    assert file.getparams()[:4] == (2, 2, 48000, 2_880_000), file.getparams()
    samples = array.array("h", file.readframes(file.getnframes()))

assert os.path.getsize("coast.wav") == 44 + 4 * 2_880_000
assert f"({max(map(abs, samples))} of 32767)" in report, report

channels = [samples[0::2], samples[1::2]]
measured = loudness(channels)
assert abs(measured + 23) < 0.05, measured

# The step over the loop point is no larger than the steps on either side of it.
for channel in channels:
    around = channel[-500:] + channel[:500]
    steps = [abs(after - before) for before, after in zip(around, around[1:])]
    assert steps[499] <= max(steps[:499] + steps[500:])

# People keep a scene and a seed in place of the file, so a change to this is a change to their sound.
digest = hashlib.sha256(Path("coast.wav").read_bytes()).hexdigest()
assert digest == "66bc13589bd0bcc8ad4b696eca6be07234ecdeb5bf23be410462839ca6ba7c94", digest

render(SCENES / "study.scene", "study.wav")
assert os.path.getsize("study.wav") == 44 + 4 * 300 * 44100

# A target that's out of reach gives a peak of -1 dBFS, and the printed shortfall is the real one.
Path("loud.scene").write_text("length 2s\nrate 48000\nloudness -3\nrain level 0 swell -3..3 drift 1s")
report = render("loud.scene", "loud.wav")
with wave.open("loud.wav") as file:
    samples = array.array("h", file.readframes(file.getnframes()))

assert max(map(abs, samples)) == round(32767 * 10 ** (-1 / 20))
shortfall = float(re.search(r"([0-9.]+) dB short of -3 LUFS", report)[1])
measured = loudness([samples[0::2] * 10, samples[1::2] * 10])
assert abs(measured + shortfall + 3) < 0.05, (measured, report)
