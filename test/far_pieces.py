#!/usr/bin/env python3
"""Checks that a view takes about as long to draw however far it is from its anchor."""
import os
import pathlib
import random
import resource
import subprocess

LIFT = (pathlib.Path(__file__).parent.parent / "examples/lift.txt").read_text().splitlines()
CRATE = ["material a #101010 #606060 #b0b0b0", "shadow #3b3a4a", "part crate", "layer x2", "aa", "aa"]


def seconds(lines, options):
    """Draws these lines, and returns the processor's time, which other work hardly changes."""
    pathlib.Path("models.txt").write_text("\n".join(lines))
    before = resource.getrusage(resource.RUSAGE_CHILDREN).ru_utime
    done = subprocess.run([os.environ["PROGRAM"], "models.txt", "--out", "out", *options],
                          capture_output=True, timeout=100)
    assert (done.returncode, done.stdout, done.stderr) == (0, b"", b""), done
    return resource.getrusage(resource.RUSAGE_CHILDREN).ru_utime - before


def check(parts, near, far, *options):
    """Both lists of lines have the same pieces, and `near` has them at the anchor."""
    near_time, far_time = (seconds(parts + lines, options) for lines in (near, far))
    assert far_time < 3 * near_time + 1, (far[-1], options, near_time, far_time)


def still(name, count):
    return [line for n in range(count) for line in (f"model m{n}", f"put {name}")]


for split in [], ["--split-shadows"]:
    check([*CRATE, "part dot", "layer", "a"], still("dot", 1), ["model m", "put dot at 127 127 127"], *split)
    check(CRATE, still("crate", 101), ["model drive", "put crate at 0..100 0..100 0"], "-s", "16", *split)

check(CRATE, still("crate", 101), ["model rise", "put crate at 0..-100 0 0..100"], "-s", "16", "--split-shadows")
check(LIFT, still("truck", 101), ["model drive", "put truck at 0..100 0..100 0"], "-s", "8")


def random_trip(rng):
    """Returns up to 12 frames or models of the crate, which gets far by a put or by typed air."""
    x, y = (rng.choice([-1, 1]) * rng.randint(40, 110) for _ in range(2))
    z, facing = rng.randint(0, 110), rng.choice(["south", "east", "north", "west"])
    slide = f"put crate facing {facing} at {x}..{x + 11} {y} {z}"
    air = ["." * 2 * abs(x)] * 2 * abs(y)
    typed = [f"layer x{z + 1}", *air, "layer x2", *("aa" + row[2:] for row in air[:2]), *air[2:]]
    return rng.choice([
        ["model trip", slide],
        ["part arm", slide, "model trip", f"put arm facing {facing}"],
        ["model trip", "layer x100", *air, f"put crate at 0..11 0 {z}"],
        ["part typed", *typed, *still("typed", 12)],
        ["model typed", *typed],
    ])


rng = random.Random(1)
for _ in range(16):
    check(CRATE, still("crate", 12), random_trip(rng), *rng.choice([[], ["--split-shadows"]]))
