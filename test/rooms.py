#!/usr/bin/env python3
"""Compares the counts and drawings of the built program, $PROGRAM, with a slow model of a room."""
import cmath
import itertools
import math
import os
import random
import subprocess
from fractions import Fraction
from xml.etree import ElementTree

# Each has a joint, a repeat and its tiles. Points are complex numbers.
PATTERNS = [
    (0, (100, 100j), [[0, 100, 100 + 100j, 100j]]),
    (4, (204, 102 + 104j), [[0, 200, 200 + 100j, 100j]]),
    (0, (150, 150j), [[0, 150, 150 + 150j, 100 + 50j, 150j], [150j, 100 + 50j, 150 + 150j]]),
]


def written(points):
    return " ".join(f"{p.real},{p.imag}" for p in points)


def shown(point):
    return ",".join(f"{n / 1000:.3f}".rstrip("0").rstrip(".") for n in point)


def nearest(number):
    return math.floor(number + Fraction(1, 2))


def exact(points):
    return [tuple(Fraction(round(n * 10**6), 10**6) for n in (p.real, p.imag)) for p in points]


def trapezoids(outlines):
    """Cuts the first outline wherever any edges meet. Gives each part's area, its corners, and
    which outlines it's in."""
    lines = []
    for owner, outline in enumerate(outlines):
        for (x0, y0), (x1, y1) in zip(outline, outline[1:] + outline[:1]):
            if y0 != y1:
                slope = (x1 - x0) / (y1 - y0)
                lines.append((min(y0, y1), max(y0, y1), x0 - slope * y0, slope, owner))
    rows = {y for line in lines for y in line[:2]}
    for a, b in itertools.combinations(lines, 2):
        if a[3] != b[3] and max(a[0], b[0]) < (y := (b[2] - a[2]) / (a[3] - b[3])) < min(a[1], b[1]):
            rows.add(y)
    heights = [y for _, y in outlines[0]]
    rows = sorted(y for y in rows if min(heights) <= y <= max(heights))
    for top, bottom in zip(rows, rows[1:]):
        ends = [(x + slope * top, x + slope * bottom, owner) for y0, y1, x, slope, owner in lines if y0 <= top < y1]
        ends.sort()
        inside = set()
        for left, right in zip(ends, ends[1:]):
            inside = inside ^ {left[2]}
            area = (right[0] - left[0] + right[1] - left[1]) * (bottom - top) / 2
            if area and 0 in inside:
                yield area, [(left[0], top), (right[0], top), (left[1], bottom), (right[1], bottom)], inside


def are_joined(first, second):
    """Whether two trapezoids share some length of a side, and not just a corner."""
    for a, b in ((first[1], second[1]), (second[1], first[1])):
        if (a[1], a[3]) == (b[0], b[2]) or a[2][1] == b[0][1] and max(a[2], b[0]) < min(a[3], b[1]):
            return True
    return False


def pieces_of(parts):
    pieces = []
    for part in parts:
        joined = [piece for piece in pieces if any(are_joined(part, other) for other in piece)]
        pieces = [piece for piece in pieces if piece not in joined] + [sum(joined, [part])]
    return pieces


def model(repeat, tiles, areas, fixtures, start, degrees):
    """Gives the count's lines, with every piece under 100% as a sliver, and the tiles' corners."""
    turn = cmath.rect(1, math.radians(degrees))
    counts, by_area, slivers, laid = [[0, 0] for _ in tiles], [[0, 0] for _ in areas], [], []
    for (kind, tile), i, j in itertools.product(enumerate(tiles), range(-12, 13), range(-12, 13)):
        corners = [(p + i * repeat[0] + j * repeat[1]) * turn + start for p in tile]
        if abs(corners[0]) > 520:
            continue
        parts = list(trapezoids([exact(outline) for outline in [corners, *areas, *fixtures]]))
        kept = [part for part in parts if 0 < max(part[2]) <= len(areas)]  # In an area, and in no fixture.
        if not kept:
            continue
        laid.append(" ".join(shown([nearest(n * 1000) for n in p]) for p in exact(corners)))
        counts[kind][len(kept) < len(parts)] += 1
        first_area = min(owner for part in kept for owner in part[2] - {0})
        by_area[first_area - 1][len(kept) < len(parts)] += 1
        for piece in pieces_of(kept):
            percent = nearest(100 * sum(part[0] for part in piece) / sum(part[0] for part in parts))
            if percent < 100:
                xs, ys = zip(*([nearest(nearest(n * 10**6) / Fraction(1000)) for n in p] for part in piece for p in part[1]))
                slivers.append((min(ys), min(xs), max(ys), max(xs), kind, percent))
    lines = [f"t{kind} #ff0000: {whole} whole, {cut} cut" for kind, (whole, cut) in enumerate(counts)]
    if len(areas) > 1:
        lines += [f"area {number}: {whole} whole, {cut} cut" for number, (whole, cut) in enumerate(by_area, 1)]
    lines.append("total: {} whole, {} cut".format(*map(sum, zip(*counts))))
    for top, left, bottom, right, kind, percent in sorted(slivers):
        lines.append(f"sliver: t{kind} #ff0000, {percent}% left, from {shown((left, top))} to {shown((right, bottom))}")
    return lines, laid


def run(room, *options):
    command = [os.environ["PROGRAM"], "pattern", "--room", "-", *options]
    return subprocess.run(command, input=room, capture_output=True, text=True)


def random_outline(corners):
    """On so coarse a grid, edges often lie along each other and along the tiles'."""
    while True:
        outline = [50 * complex(random.randint(-4, 4), random.randint(-4, 4)) for _ in range(corners)]
        if run(f"walls {written(outline)}", "--check").returncode == 0:
            return outline


def check_room(seed, area_count):
    random.seed(seed)
    joint, repeat, tiles = random.choice(PATTERNS)
    with open("pattern", "w") as file:
        print(f"joint {joint}\nrepeat {written(repeat)}", file=file)
        for kind, tile in enumerate(tiles):
            print(f"shape t{kind} {written(tile)}\ntile t{kind} at 0,0 color red", file=file)

    areas = [random_outline(random.randint(4, 7)) for _ in range(area_count)]
    fixtures = [random_outline(random.randint(3, 4)) for _ in range(random.randint(0, 3))]
    start = 50 * complex(random.randint(-2, 2), random.randint(-2, 2))
    degrees = random.choice([0, 90, -180, random.uniform(-360, 360)])
    room = "".join(f"walls {written(walls)}\n" for walls in areas)
    room += f"start {written([start])} turn {degrees}\n"
    room += "".join(f"fixture {written(fixture)}\n" for fixture in fixtures)

    lines, laid = model(repeat, tiles, areas, fixtures, start, degrees)
    counted = run(room, "--count", "--sliver", "100").stdout.splitlines()
    assert counted == lines, (seed, room, set(counted) - set(lines), set(lines) - set(counted))
    polygons = ElementTree.fromstring(run(room).stdout).findall(".//{*}polygon")
    assert sorted(polygon.get("points") for polygon in polygons) == sorted(laid), (seed, room)


if __name__ == "__main__":
    for seed in range(60):
        check_room(seed, 1)
    for seed in range(60, 100):
        check_room(seed, 2 + seed % 3)
