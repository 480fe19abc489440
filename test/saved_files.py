#!/usr/bin/env python3
"""Reads the saved files as a game would, and checks them against the rules in NOTES.md."""
import itertools
import json
import math
import os
import random
import re
import subprocess
from xml.etree import ElementTree

RAMPS = {"a": ["#000000", "#503010", "#a06020", "#ff00ff"], "b": ["#102040", "#4080ff"]}
FACINGS = "south south_east east north_east north north_west west south_west".split()
SHADOW = "#333333"


def random_model(rng):
    """Returns layers of rows, as they're typed."""
    width, depth, height = (rng.randint(1, 4) for _ in range(3))
    while True:
        layers = [["".join(rng.choices("ab..", k=width)) for _ in range(depth)] for _ in range(height)]
        if any(row.strip(".") for layer in layers for row in layer):
            return layers


def corners_model(width, depth, height):
    """Returns a grid that's air but for its corners, which reach as far as any model's can."""
    def row(is_end):
        return "".join("a" if is_end and x in (0, width - 1) else "." for x in range(width))

    return [[row(z in (0, height - 1) and y in (0, depth - 1)) for y in range(depth)] for z in range(height)]


def run(models, scale, shadow, *options):
    lines = [f"material {letter} {' '.join(ramp)}" for letter, ramp in RAMPS.items()]
    lines += [f"shadow {shadow}"] if shadow else []
    for name, layers in models.items():
        lines += [f"model {name}"] + [line for layer in layers for line in ["layer", *layer]]
    with open("models.txt", "w") as file:
        file.write("\n".join(lines))
    subprocess.run([os.environ["PROGRAM"], "models.txt", "-o", "out", "-s", str(scale), *options], check=True)
    with open("out/sheet.json") as file:
        return json.load(file)


def read_ppm(name, width, height, key):
    with open(f"out/{name}.ppm", "rb") as file:
        magic, size, top, body = file.read().split(b"\n", 3)
    assert (magic, size, top) == (b"P6", b"%d %d" % (width, height), b"255")
    assert len(body) == 3 * width * height
    colors = ("#" + body[at : at + 3].hex() for at in range(0, len(body), 3))
    return {(at % width, at // width): c for at, c in enumerate(colors) if c != key}


def read_svg(name):
    pixels = {}
    for path in ElementTree.parse(f"out/{name}.svg").getroot():
        for x, y, length in re.findall(r"M(\d+) (\d+)h(\d+)v1h-\3z", path.get("d")):
            pixels.update({(int(x) + i, int(y)): path.get("fill") for i in range(int(length))})
    return pixels


def pixels_under(layers, edges, slack):
    """The pixels that the cubes cover, counted from the middle of the ground.

    `edges` is how far a cube's three edges go on the screen. This projects each cube forward and
    casts no rays. A pixel whose middle is exactly on an edge counts if the slack is positive.
    """
    # A cube's image has two sides along each of its edges, so it's where three strips cross.
    strips = [(u, v, sum(abs(a * v - b * u) for a, b in edges) / 2 + slack) for u, v in edges]
    reach_x, reach_y = (math.ceil(sum(abs(edge[axis]) for edge in edges) / 2) for axis in (0, 1))
    covered = set()
    for z, layer in enumerate(layers):
        for back, row in enumerate(reversed(layer)):
            for across in (at for at, mark in enumerate(row) if mark != "."):
                middle = (across + 0.5 - len(row) / 2, back + 0.5 - len(layer) / 2, z + 0.5)
                x, y = (sum(n * edge[axis] for n, edge in zip(middle, edges)) for axis in (0, 1))
                for line in range(math.floor(y) - reach_y, math.floor(y) + reach_y + 1):
                    low, high, down = -reach_x - 1, reach_x + 1, line + 0.5 - y
                    for u, v, half in strips:
                        if v:
                            ends = sorted([(down * u - half) / v, (down * u + half) / v])
                            low, high = max(low, ends[0]), min(high, ends[1])
                        elif abs(down * u) > half:
                            low = math.inf
                    if low <= high:
                        columns = range(math.ceil(x + low - 0.5), math.floor(x + high - 0.5) + 1)
                        covered.update((column, line) for column in columns)
    return covered


def project(layers, facing, scale, slack):
    """Returns the pixels of the cubes with their outline, and those of the shadow on the ground."""
    turn = FACINGS.index(facing)
    cos, sin = round(math.cos(turn * math.pi / 4)), round(math.sin(turn * math.pi / 4))
    slant = {1: 0.75, 2: 1.5, 5: 3.5}.get(scale, round(scale / math.sqrt(2)))
    edge, fall = (slant, 7 / 9) if turn % 2 else (scale, 5 / 9)
    ground = [(edge * cos, -edge * sin / 2), (-edge * sin, -edge * cos / 2)]
    cubes = pixels_under(layers, [*ground, (0, -round(scale * math.cos(math.pi / 6)))], slack)
    outlined = {(x + i, y + j) for x, y in cubes for i, j in [(0, 0), (1, 0), (-1, 0), (0, 1), (0, -1)]}
    return outlined, pixels_under(layers, [*ground, (edge * fall, -edge * fall / 2)], slack)


def read_sprites(name, size, key, entries):
    """Checks how a sheet is packed, and returns each entry's pixels, counted from its anchor."""
    sheet = read_ppm(name, *size, key)
    assert sheet == read_svg(name)

    sprites, place_of_picture, place_of_pixel = [], {}, {}
    for entry in entries:
        place = left, top, width, height = entry["x"], entry["y"], entry["width"], entry["height"]
        cut = {}
        for x, y in itertools.product(range(width), range(height)):
            assert place_of_pixel.setdefault((left + x, top + y), place) == place, entry
            if (left + x, top + y) in sheet:
                cut[x, y] = sheet[left + x, top + y]
        assert place_of_picture.setdefault(frozenset(cut.items()), place) == place, entry

        if cut:
            columns, rows = zip(*cut)
            assert (min(columns), min(rows), max(columns), max(rows)) == (0, 0, width - 1, height - 1), entry
        else:
            assert (width, height) == (0, 0), entry
        sprites.append({(x - entry["anchor_x"], y - entry["anchor_y"]): c for (x, y), c in cut.items()})
    assert sheet.keys() <= place_of_pixel.keys()
    return sprites


def read_views(index):
    views = read_sprites("sheet", (index["width"], index["height"]), index["ppm_key"], index["views"])
    assert all(views)
    return views


def read_shadows(index):
    size, entries = (index["shadow_width"], index["shadow_height"]), [v["shadow"] for v in index["views"]]
    return read_sprites("sheet-shadows", size, index["ppm_key"], entries)


def check(models, scale, shadow):
    index = run(models, scale, shadow)
    assert [(v["model"], v["facing"]) for v in index["views"]] == list(itertools.product(models, FACINGS))

    views, shadow_bounds = read_views(index), []
    for view, shown in zip(index["views"], views):
        assert set(shown.values()) <= {shadow, *RAMPS["a"], *RAMPS["b"]}
        (least, least_shadow), (most, most_shadow) = (
            project(models[view["model"]], view["facing"], scale, slack) for slack in (-1e-6, 1e-6)
        )
        body = {pixel for pixel, color in shown.items() if color != shadow}
        assert least <= body <= most, (scale, view)
        if shadow:
            assert least_shadow - body <= shown.keys() - body <= most_shadow, (scale, view)
        shadow_bounds.append((least_shadow, most_shadow))

    if shadow:
        check_split(models, scale, views, shadow_bounds)


def check_split(models, scale, whole_views, shadow_bounds):
    index = run(models, scale, SHADOW, "--split-shadows")
    views, shadows = read_views(index), read_shadows(index)
    assert [{**shadow, **view} for shadow, view in zip(shadows, views)] == whole_views, scale
    for shadow, (least, most) in zip(shadows, shadow_bounds):
        assert least <= shadow.keys() <= most and set(shadow.values()) <= {SHADOW}, scale
    assert views == read_views(run(models, scale, None)), scale

    # Paint changes neither the shadows nor their places, even if it makes more views match.
    plain = {name: [[row.replace("b", "a") for row in rows] for rows in models[name]] for name in models}
    repainted = run(plain, scale, SHADOW, "--split-shadows")
    assert read_shadows(repainted) == shadows, scale
    assert [v["shadow"] for v in repainted["views"]] == [v["shadow"] for v in index["views"]], scale


rng = random.Random(1)
for scale, shadow in itertools.product([1, 2, 4, 5, 6], [None, SHADOW]):
    models = {f"m{n}": random_model(rng) for n in range(12)}
    check({**models, "twin": models["m0"]}, scale, shadow)

for scale in range(1, 33):
    check({"hook": [["a.", "ab"], ["..", ".b"]]}, scale, SHADOW)

# A shadow reaches far past a tall model, and a canvas that's a little short shows only on a long one.
for scale in [1, 2, 3, 5]:
    sizes = [(1, 1, 70), (2, 3, 41), (61, 2, 1), (3, 60, 2), (20, 21, 22)]
    check({f"grid{n}": corners_model(*size) for n, size in enumerate(sizes)}, scale, SHADOW)
