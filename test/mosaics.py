#!/usr/bin/env python3
"""Runs the built program, $PROGRAM, on irregular mosaics, with and without a planted mistake."""
import os
import random
import re
import subprocess
from xml.etree import ElementTree

PITCH = 20
random.seed(1)


def inset(corners, distance):
    """Moves each edge inward. Points are complex numbers."""
    moved = []
    for i, corner in enumerate(corners):
        edges = corner - corners[i - 1], corners[(i + 1) % len(corners)] - corner
        inward = sum(1j * edge / abs(edge) for edge in edges)
        moved.append(corner + 2 * distance * inward / abs(inward) ** 2)
    return moved


def mosaic(side, joint):
    """A grid with its crossings moved at random, and half of its tiles cut into triangles."""
    nudges = [complex(random.uniform(-4, 4), random.uniform(-4, 4)) for _ in range(side * side)]

    def crossing(x, y):
        return PITCH * complex(x, y) + nudges[y % side * side + x % side]

    tiles = []
    for y in range(side):
        for x in range(side):
            a, b, c, d = crossing(x, y), crossing(x + 1, y), crossing(x + 1, y + 1), crossing(x, y + 1)
            tiles += random.choice([[[a, b, c, d]], [[a, b, c], [c, d, a]]])
    return [inset(tile, joint / 2) for tile in tiles]


def run(side, joint, tiles, *options):
    lines = [f"joint {joint}", f"repeat {side * PITCH},0 0,{side * PITCH}"]
    for i, tile in enumerate(tiles):
        lines.append(f"shape t{i} " + " ".join(f"{p.real:.3f},{p.imag:.3f}" for p in tile))
        lines.append(f"tile t{i} at 0,0 color teal")
    command = [os.environ["PROGRAM"], "-", *options]
    return subprocess.run(command, input="\n".join(lines), capture_output=True, text=True)


def check_mistake(joint, change, expected_flaws):
    tiles = mosaic(4, joint)
    result = run(4, joint, tiles, "--check")
    assert result.returncode == 0, result.stderr

    culprit = random.randrange(len(tiles))
    tiles[culprit] = change(tiles[culprit])
    result = run(4, joint, tiles)
    assert (result.returncode, result.stdout) == (1, ""), result.stderr
    assert re.findall(r"(\w+) near", result.stderr) == expected_flaws, result.stderr
    for message in result.stderr.splitlines():
        assert f" t{culprit} (line {2 * culprit + 4}" in message, (culprit, message)


for joint in [0, 1, 2] * 20:
    check_mistake(joint, lambda tile: inset(tile, 0.015), ["gap"])
    check_mistake(joint, lambda tile: inset(tile, 0.5), ["gap"])
    check_mistake(joint, lambda tile: inset(tile, -0.015), ["overlap"])
    check_mistake(joint, lambda tile: [corner + 0.05 for corner in tile], ["overlap", "gap"])

large = mosaic(82, 1)
result = run(82, 1, large, "--width", str(82 * PITCH))
assert result.returncode == 0, result.stderr
drawn = ElementTree.fromstring(result.stdout).findall("{http://www.w3.org/2000/svg}polygon")
assert len(drawn) >= len(large) >= 10_000
