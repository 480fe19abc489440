#!/usr/bin/env python3
"""Reads the saved files as a game would, and checks them against the rules in NOTES.md."""
import itertools
import json
import math
import os
import random
import re
import subprocess
from xml.etree import ElementTree

RAMPS = {"a": ["#000000", "#503010", "#a06020", "#ff00ff"], "b": ["#102040", "#4080ff"]}
FACINGS = "south south_east east north_east north north_west west south_west".split()

# For each scale, a cube's edge in pixels: across a diagonal view, and upright.
EDGES = {1: (0.75, 1), 2: (1.5, 2), 4: (3, 3), 5: (3.5, 4), 6: (4, 5)}


def random_model(rng):
    """Returns layers of rows, as they're typed."""
    width, depth, height = (rng.randint(1, 4) for _ in range(3))
    while True:
        layers = [["".join(rng.choices("ab..", k=width)) for _ in range(depth)] for _ in range(height)]
        if any(row.strip(".") for layer in layers for row in layer):
            return layers


def run(models, scale, shadow):
    lines = [f"material {letter} {' '.join(ramp)}" for letter, ramp in RAMPS.items()]
    lines += [f"shadow {shadow}"] if shadow else []
    for name, layers in models.items():
        lines += [f"model {name}"] + [line for layer in layers for line in ["layer", *layer]]
    with open("models.txt", "w") as file:
        file.write("\n".join(lines))
    subprocess.run([os.environ["PROGRAM"], "models.txt", "-o", "out", "-s", str(scale)], check=True)
    with open("out/sheet.json") as file:
        return json.load(file)


def read_ppm(index):
    with open("out/sheet.ppm", "rb") as file:
        magic, size, top, body = file.read().split(b"\n", 3)
    width, height = index["width"], index["height"]
    assert (magic, size, top) == (b"P6", b"%d %d" % (width, height), b"255")
    assert len(body) == 3 * width * height
    colors = ("#" + body[at : at + 3].hex() for at in range(0, len(body), 3))
    return {(at % width, at // width): c for at, c in enumerate(colors) if c != index["ppm_key"]}


def read_svg():
    pixels = {}
    for path in ElementTree.parse("out/sheet.svg").getroot():
        for x, y, length in re.findall(r"M(\d+) (\d+)h(\d+)v1h-\3z", path.get("d")):
            pixels.update({(int(x) + i, int(y)): path.get("fill") for i in range(int(length))})
    return pixels


def silhouette(layers, facing, scale, slack):
    """The pixels that the cubes and their outline cover, counted from the middle of the ground.

    It projects each cube forward and casts no rays. A pixel whose middle is exactly on an edge
    counts if the slack is positive.
    """
    slant, rise = EDGES[scale]
    turn = FACINGS.index(facing)
    cos, sin = round(math.cos(turn * math.pi / 4)), round(math.sin(turn * math.pi / 4))
    edge = slant if turn % 2 else scale
    covered = set()
    for z, layer in enumerate(layers):
        for back, row in enumerate(reversed(layer)):
            for across in (at for at, mark in enumerate(row) if mark != "."):
                x, y = across + 0.5 - len(row) / 2, back + 0.5 - len(layer) / 2
                middle_x = edge * (x * cos - y * sin)
                middle_y = -edge * (x * sin + y * cos) / 2 - rise * (z + 0.5)
                for i, j in itertools.product(range(-scale - 1, scale + 2), repeat=2):
                    pixel = (math.floor(middle_x) + i, math.floor(middle_y) + j)
                    dx, dy = abs(pixel[0] + 0.5 - middle_x), abs(pixel[1] + 0.5 - middle_y)
                    if turn % 2:  # A hexagon.
                        outside = max(dx - slant, dy - (rise + slant - dx) / 2)
                    else:  # A rectangle.
                        outside = max(dx - scale / 2, dy - rise / 2 - scale / 4)
                    if outside < slack:
                        covered.add(pixel)
    return {(x + i, y + j) for x, y in covered for i, j in [(0, 0), (1, 0), (-1, 0), (0, 1), (0, -1)]}


def check(models, scale, shadow):
    index = run(models, scale, shadow)
    sheet = read_ppm(index)
    assert sheet == read_svg()
    assert set(sheet.values()) <= {shadow, *RAMPS["a"], *RAMPS["b"]}
    assert [(v["model"], v["facing"]) for v in index["views"]] == list(itertools.product(models, FACINGS))

    place_of_picture, place_of_pixel = {}, {}
    for view in index["views"]:
        place = left, top, width, height = view["x"], view["y"], view["width"], view["height"]
        cut = {}
        for x, y in itertools.product(range(width), range(height)):
            assert place_of_pixel.setdefault((left + x, top + y), place) == place, view
            if (left + x, top + y) in sheet:
                cut[x, y] = sheet[left + x, top + y]
        assert place_of_picture.setdefault(frozenset(cut.items()), place) == place, view

        columns, rows = zip(*cut)
        assert (min(columns), min(rows), max(columns), max(rows)) == (0, 0, width - 1, height - 1), view

        shown = {(x - view["anchor_x"], y - view["anchor_y"]) for (x, y), c in cut.items() if c != shadow}
        least, most = (silhouette(models[view["model"]], view["facing"], scale, s) for s in (-0.01, 0.01))
        assert least <= shown <= most, view
    assert sheet.keys() <= place_of_pixel.keys()


rng = random.Random(1)
for scale, shadow in itertools.product(EDGES, [None, "#333333"]):
    models = {f"m{n}": random_model(rng) for n in range(12)}
    check({**models, "twin": models["m0"]}, scale, shadow)
