#!/usr/bin/env python3
"""Has the built program, $PROGRAM, draw irregular mosaics, and find mistakes planted in them."""
import os
import random
import re
import subprocess
from xml.etree import ElementTree

PITCH = 20
random.seed(1)


def inset(corners, distance):
    """Moves each edge inward. Points are complex numbers."""
    moved = []
    for i, corner in enumerate(corners):
        edges = corner - corners[i - 1], corners[(i + 1) % len(corners)] - corner
        inward = sum(1j * edge / abs(edge) for edge in edges)
        moved.append(corner + 2 * distance * inward / abs(inward) ** 2)
    return moved


def mosaic(side, joint):
    """A grid with its crossings moved at random, and half of its tiles cut into triangles."""
    nudges = [complex(random.uniform(-4, 4), random.uniform(-4, 4)) for _ in range(side * side)]

    def crossing(x, y):
        return PITCH * complex(x, y) + nudges[y % side * side + x % side]

    tiles = []
    for y in range(side):
        for x in range(side):
            a, b, c, d = crossing(x, y), crossing(x + 1, y), crossing(x + 1, y + 1), crossing(x, y + 1)
            tiles += random.choice([[[a, b, c, d]], [[a, b, c], [c, d, a]]])
    return [inset(tile, joint / 2) for tile in tiles]


def run(side, joint, tiles, *options):
    lines = [f"joint {joint}", f"repeat {side * PITCH},0 0,{side * PITCH}"]
    for i, tile in enumerate(tiles):
        lines.append(f"shape t{i} " + " ".join(f"{p.real:.3f},{p.imag:.3f}" for p in tile))
        lines.append(f"tile t{i} at 0,0 color #{i:06x}")
    command = [os.environ["PROGRAM"], "-", *options]
    return subprocess.run(command, input="\n".join(lines), capture_output=True, text=True)


def check_mistake(joint, change, expected_flaws):
    tiles = mosaic(4, joint)
    result = run(4, joint, tiles, "--check")
    assert result.returncode == 0, result.stderr

    culprit = random.randrange(len(tiles))
    tiles[culprit] = change(tiles[culprit])
    result = run(4, joint, tiles)
    assert (result.returncode, result.stdout) == (1, ""), result.stderr
    assert re.findall(r"(\w+) near", result.stderr) == expected_flaws, result.stderr
    for message in result.stderr.splitlines():
        assert f" t{culprit} (line {2 * culprit + 4}" in message, (culprit, message)


def nicked(tile):
    """Takes a bite 3 mm wide and 0.02 mm deep out of the middle of the longest edge."""
    i = max(range(len(tile)), key=lambda i: abs(tile[i] - tile[i - 1]))
    middle, along = (tile[i - 1] + tile[i]) / 2, (tile[i] - tile[i - 1]) / abs(tile[i] - tile[i - 1])
    bite = [middle + along * offset for offset in (-1.5, -1.5 + 0.02j, 1.5 + 0.02j, 1.5)]
    return tile[:i] + bite + tile[i:]


def is_in_patch(tile, size):
    """Whether anything is left of a tile once it's cut along the patch's four sides."""
    depths = (lambda p: p.real, lambda p: p.imag, lambda p: (size - p).real, lambda p: (size - p).imag)
    for depth in depths:
        kept = []
        for before, corner in zip(tile[-1:] + tile, tile):
            if (depth(before) > 0) != (depth(corner) > 0):
                kept.append(before + (corner - before) * depth(before) / (depth(before) - depth(corner)))
            if depth(corner) > 0:
                kept.append(corner)
        tile = kept
    return bool(tile)


def micrometers(corners):
    return tuple((round(corner.real * 1000), round(corner.imag * 1000)) for corner in corners)


def check_drawing(side, tiles, size):
    """Each polygon is a true copy of a tile in its color, and no tile in the patch is missing."""
    tiles = [[complex(x, y) / 1000 for x, y in micrometers(tile)] for tile in tiles]
    result = run(side, 1, tiles, "--width", str(size.real), "--height", str(size.imag))
    assert result.returncode == 0, result.stderr
    drawn = []
    for polygon in ElementTree.fromstring(result.stdout).iter("{http://www.w3.org/2000/svg}polygon"):
        corners = [complex(*map(float, point.split(","))) for point in polygon.get("points").split()]
        drawn.append((polygon.get("fill"), micrometers(corners)))

    copies, needed = set(), set()
    repeat = side * PITCH
    for across in range(-1, int(size.real // repeat) + 2):
        for down in range(-1, int(size.imag // repeat) + 2):
            for i, tile in enumerate(tiles):
                corners = [corner + repeat * complex(across, down) for corner in tile]
                copy = (f"#{i:06x}", micrometers(corners))
                copies.add(copy)
                if is_in_patch(corners, size):
                    needed.add(copy)

    assert len(drawn) == len(set(drawn))
    assert needed <= set(drawn) <= copies, (needed - set(drawn), set(drawn) - copies)
    return drawn


for joint in [0, 1, 2] * 20:
    check_mistake(joint, nicked, ["gap"])
    check_mistake(joint, lambda tile: inset(tile, 0.015), ["gap"])
    check_mistake(joint, lambda tile: inset(tile, 0.5), ["gap"])
    check_mistake(joint, lambda tile: inset(tile, -0.015), ["overlap"])
    check_mistake(joint, lambda tile: [corner + 0.05 for corner in tile], ["overlap", "gap"])

for _ in range(40):
    check_drawing(3, mosaic(3, 1), complex(random.randint(1, 150), random.randint(1, 150)))

large = mosaic(82, 1)
assert len(check_drawing(82, large, 82 * PITCH * (1 + 1j))) >= len(large) >= 10_000
