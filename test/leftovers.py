#!/usr/bin/env python3
"""Kills real runs as they save, and checks what the next save removes."""
import os
import subprocess
import time
from pathlib import Path

HEAD = "rate 8000\nwind level 0 swell 0..0 drift 2s\n"
Path("scene").write_text("length 1s\n" + HEAD)
os.mkdir("takes")
os.symlink("takes/stream.wav", "link.wav")


def hidden(folder):
    return {name for name in os.listdir(folder) if name.endswith(".saving~")}


def start_save(out, folder):
    """Returns a run and its hidden file. Its report goes to a full pipe, so it waits for a reader."""
    reader, writer = os.pipe()
    os.set_blocking(writer, False)
    try:
        while True:
            os.write(writer, b"\n" * 4096)
    except BlockingIOError:
        os.set_blocking(writer, True)

    # The file is locked before anything is written to it.
    before = hidden(folder)
    run = subprocess.Popen([os.environ["PROGRAM"], "scene", "--out", out, "--passes", "100"], stdout=writer)
    os.close(writer)
    deadline = time.monotonic() + 60
    while not (new := [name for name in hidden(folder) - before if Path(folder, name).stat().st_size]):
        assert run.poll() is None and time.monotonic() < deadline
        time.sleep(0.01)

    return run, open(reader, "rb"), new[0]


def save(out):
    run = subprocess.run([os.environ["PROGRAM"], "scene", "--out", out], check=True, capture_output=True)
    assert run.stderr == b"", run.stderr


# The hidden file is beside the file that a link leads to, and has only the start of a long name.
for out, folder in [
    ("stream.wav", "."),
    ("takes/a.b.wav", "takes"),
    ("link.wav", "takes"),
    ("x" * 251 + ".wav", "."),
    ("x" + "\N{WATER WAVE}" * 62 + ".wav", "."),
    (os.fsdecode(b"takes/\xff.wav"), "takes"),
]:
    runs = [start_save(out, folder) for _ in range(4)]
    for run, _, _ in runs[1], runs[3]:
        run.kill()
        run.wait()

    # Two runs are still writing, and go on to finish.
    save(out)
    assert hidden(folder) == {runs[0][2], runs[2][2]}, (out, hidden(folder))
    for run, report, _ in runs[0], runs[2]:
        assert report.read().endswith(b"of 32767)\n") and run.wait() == 0

    assert not hidden(folder) and os.path.getsize(out) == 44 + 4 * 100 * 8000
