#!/usr/bin/env python3
"""Checks that a bed that's panned fully to one side, with a sound, is no slower than one that's nearly so."""
import hashlib
import os
import resource
import subprocess
from pathlib import Path


def seconds_to_save(scene, out):
    """Returns the processor's time, which other work on the machine hardly changes."""
    Path("a.scene").write_text(scene)
    before = resource.getrusage(resource.RUSAGE_CHILDREN).ru_utime
    subprocess.run([os.environ["PROGRAM"], "a.scene", "--out", out], check=True, capture_output=True)
    return resource.getrusage(resource.RUSAGE_CHILDREN).ru_utime - before


def wind(pan):
    return f"length 60s\nrate 48000\nwind level 0 swell -3..3 drift 9s pan {pan}\nsound wave.wav level 0 at 1s\n"


seconds_to_save("length 2s\nrate 8000\nloudness -20\nseed 2\nsurf level 0 swell 0..0 drift 2s\n", "wave.wav")
for side, digest in [(1, "78be15b6895066ec"), (-1, "cc3c6adc0679eae4")]:
    tries = [(seconds_to_save(wind(0.999 * side), "a.wav"), seconds_to_save(wind(side), "a.wav")) for _ in range(3)]
    assert hashlib.sha256(Path("a.wav").read_bytes()).hexdigest()[:16] == digest

    nearly, fully = map(min, zip(*tries))
    assert fully < 2 * nearly, f"pan {side} took {fully:.2f} s, and pan {0.999 * side} took {nearly:.2f} s"
