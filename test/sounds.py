#!/usr/bin/env python3
"""Plays recordings through the built program, and finds each play in the file with none of its code."""
import array
import math
import os
import re
import subprocess
import wave
from pathlib import Path

RATE = 48000
FRAMES = 10 * RATE

# This bed is far under a 16-bit step, so the file holds the plays alone.
HEAD = f"length {FRAMES} samples\nrate {RATE}\nwind level -80 swell -80..-80 drift 5s\n"


def record(name, rate, width, samples):
    """Saves a mono recording."""
    with wave.open(name, "wb") as file:
        file.setparams((1, width, rate, 0, "NONE", ""))
        scale = 2 ** (8 * width - 1)
        file.writeframes(b"".join(round(x * scale).to_bytes(width, "little", signed=True) for x in samples))


def render(lines, seed):
    """Returns the report and both channels, as they were before the master gain."""
    Path("scenes/a.scene").write_text(HEAD + lines)
    command = [os.environ["PROGRAM"], "scenes/a.scene", "--out", "a.wav", "--seed", str(seed)]
    report = subprocess.run(command, check=True, capture_output=True, text=True).stdout
    with wave.open("a.wav") as file:
        assert file.getnframes() == FRAMES
        samples = array.array("h", file.readframes(FRAMES))

    master = 32767 * 10 ** (float(re.search(r"master gain \w+ (\S+) dB", report)[1]) / 20)
    return report, [x / master for x in samples[0::2]], [x / master for x in samples[1::2]]


def gull(seconds):
    return 0.5 * math.cos(math.tau * 3000 * seconds)


def plays_in(channel, size):
    """Returns each play's start and gain, and checks that it's the whole gull, with a fade at each end."""
    fades = [min(i, size - 1 - i, 96) / 96 for i in range(size)]
    model = [gull(i / RATE) * fade * math.sqrt(2) for i, fade in enumerate(fades)]

    # A play's first sample is silent, and its second isn't.
    starts = [(i - 1) % FRAMES for i in range(FRAMES) if channel[i] and not any(channel[i - n] for n in range(1, 9))]
    plays = []
    for start in starts:
        heard = [channel[(start + i) % FRAMES] for i in range(size)]
        gain = sum(x * y for x, y in zip(heard, model)) / sum(y * y for y in model)
        errors = [abs(x / gain - y) for x, y in zip(heard, model)]
        assert max(errors[96:-96]) < 0.001 and max(errors) < 0.01, (start, max(errors))
        plays.append((start, 20 * math.log10(gain)))

    return sorted(plays)


os.mkdir("scenes")
record("gull #2.wav", 44100, 3, [gull(i / 44100) for i in range(44100 + 1)])
record("scenes/thunder.wav", 8000, 2, [0.9 * math.sin(i / 9) for i in range(20000)])
SIZE = 48002  # This is 44101 samples at the scene's rate, rounded up.
GULLS = 'sound "../gull #2.wav" level 6..15 times 5 pan -1\n'

crossings = 0
for seed in range(4):
    report, left, right = render(GULLS, seed)
    assert not any(right)
    plays = plays_in(left, SIZE)
    assert len(plays) == 5, plays

    starts = [start for start, _ in plays]
    gaps = [(after - before) % FRAMES for before, after in zip(starts, starts[1:] + starts)]
    assert all(SIZE <= gap <= 2 * FRAMES / 5 for gap in gaps) and max(gaps) > 1.1 * min(gaps), gaps
    crossings += starts[-1] + SIZE > FRAMES

    gains = [gain for _, gain in plays]
    lowest, highest = map(float, re.search(r"gain (\S+) to (\S+) dB \(../gull #2.wav, 5 times\)", report).groups())
    assert 6 <= lowest < highest <= 15, report
    assert abs(min(gains) - lowest) < 0.02 and abs(max(gains) - highest) < 0.02, (gains, report)

    # Thunder in the other channel leaves the gulls as they were.
    _, left, right = render("sound thunder.wav level 0..6 times 2 pan 1\n" + GULLS, seed)
    assert any(right)
    for (start, gain), (later_start, later_gain) in zip(plays, plays_in(left, SIZE), strict=True):
        assert start == later_start and abs(gain - later_gain) < 0.02

assert crossings > 0
