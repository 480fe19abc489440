#!/usr/bin/env python3
"""Builds random models from parts, and checks them against a plain version of README.md's rules."""
import collections
import itertools
import json
import os
import pathlib
import random
import subprocess

SHADES = [f"material {letter} " + " ".join(f"{letter}0000{n}" for n in range(5)) for letter in "abc"]
HEADINGS = ["south", "east", "north", "west"]

# A frame maps (x, y, z), counted from the base's corner, to a letter.
Piece = collections.namedtuple("Piece", "base frames has_frames")


def turned(piece, quarters):
    for _ in range(quarters):
        width, depth = piece.base
        frames = [{(depth - 1 - y, x, z): c for (x, y, z), c in cubes.items()} for cubes in piece.frames]
        piece = Piece((depth, width), frames, piece.has_frames)
    return piece


def layers_of(cubes, columns, rows, height):
    for z in range(height):
        yield "layer"
        yield from ("".join(cubes.get((x, y, z), ".") for x in columns) for y in reversed(rows))


def random_offset(rng, lowest, count):
    """Returns a number or a range, and its value in each frame."""
    low = rng.randint(lowest, 3)
    if rng.random() < 0.9:
        return str(low), [low] * count
    values = range(low, low + count)[:: rng.choice([1, -1])]
    return f"{values[0]}..{values[-1]}", values


def random_piece(rng, earlier, count):
    """Returns a piece and its lines. A still one has the same cubes in all `count` frames."""
    puts = rng.randint(1, 3) if earlier and rng.random() < 0.8 else 0
    base, typed, lines = None, {}, []
    if not puts or rng.random() < 0.5:
        width, depth, height = (rng.randint(1, 4) for _ in range(3))
        cells = list(itertools.product(range(width), range(depth), range(height)))
        typed = {rng.choice(cells): rng.choice("abc") for _ in range(rng.randint(0 if puts else 1, 9))}
        base, lines = (width, depth), list(layers_of(typed, range(width), range(depth), height))

    frames, has_frames = [dict(typed) for _ in range(count)], False
    for _ in range(puts):
        name, quarters = rng.choice(list(earlier)), rng.randrange(4)
        words, values = zip(*(random_offset(rng, lowest, count) for lowest in (-5, -5, 0)))
        paint = {letter: rng.choice("abc") for letter in rng.sample("abc", rng.randint(1, 3))}
        pairs = " ".join(f"{a}={b}" for a, b in paint.items())
        lines.append(f"put {name} facing {HEADINGS[quarters]} at {' '.join(words)} paint {pairs}")

        piece = turned(earlier[name], quarters)
        base = base or piece.base
        has_frames = has_frames or piece.has_frames or ".." in lines[-1]
        for cubes, brought, right, back, up in zip(frames, piece.frames, *values):
            for (x, y, z), letter in brought.items():
                cubes[x + right, y + back, z + up] = paint.get(letter, letter)
    return Piece(base, frames, has_frames), lines


def shown(name, piece):
    for frame, cubes in enumerate(piece.frames if piece.has_frames else piece.frames[:1]):
        spans = [range(side) for side in piece.base]
        for axis in (0, 1):
            while any(cell[axis] not in spans[axis] for cell in cubes):
                spans[axis] = range(spans[axis].start - 1, spans[axis].stop + 1)
        yield f"model {name}.{frame}" if piece.has_frames else f"model {name}"
        yield from layers_of(cubes, *spans, 1 + max(z for _, _, z in cubes))


def run(lines, *options):
    with open("models.txt", "w") as file:
        file.write("\n".join([*SHADES, "shadow 333333", *lines]))
    return subprocess.check_output([os.environ["PROGRAM"], "models.txt", *options], text=True).splitlines()


def draw(lines, scale, options):
    run(lines, "--out", "out", "--scale", str(scale), *options)
    sheets = {path.name: path.read_bytes() for path in pathlib.Path("out").glob("*.ppm")}
    with open("out/sheet.json") as index:
        return sheets, json.load(index)["views"]


def check(rng):
    count, scale = rng.randint(1, 4), rng.randint(1, 6)
    pieces, source, retyped = {}, [], []
    for n, kind in enumerate(rng.choices(["part", "model"], k=4) + ["model"]):
        name = f"p{n}"
        pieces[name], lines = random_piece(rng, pieces, count)
        source += [f"{kind} {name}", *lines]
        text = run(source, "--show", name)
        assert text == list(shown(name, pieces[name])), source
        retyped += text if kind == "model" else []

    for options in [], ["--split-shadows"]:
        sheets, views = draw(source, scale, options)
        for view in views:
            if "frame" in view:
                view["model"] += f".{view.pop('frame')}"
        assert (sheets, views) == draw(retyped, scale, options), source


for seed in range(100):
    check(random.Random(seed))
