#!/usr/bin/env python3
"""Has the built program, $PROGRAM, count and draw large rooms, which should take seconds."""
import cmath
import math
import os
import re
import subprocess

SECONDS = 40  # Each takes a second or two.

with open("mosaic", "w") as file:
    file.write("joint 2\nrepeat 24,0 0,24\nshape s 0,0 22,0 22,22 0,22\ntile s at 0,0 color teal\n")


def check_room(room):
    """Gives the numbers of whole and cut tiles, which between them are all that's drawn."""
    command = [os.environ["PROGRAM"], "mosaic", "--room", "-"]
    report, drawing = (
        subprocess.run(command + options, input=room.encode(), capture_output=True, check=True, timeout=SECONDS).stdout
        for options in (["--count"], [])
    )
    whole, cut = map(int, re.search(rb"total: (\d+) whole, (\d+) cut", report).groups())
    areas = [tuple(map(int, tally)) for tally in re.findall(rb"area \d+: (\d+) whole, (\d+) cut", report)]
    if room.count("walls") > 1:
        assert len(areas) == room.count("walls") and tuple(map(sum, zip(*areas))) == (whole, cut)
    assert drawing.count(b"<polygon") == whole + cut
    return whole, cut


hall = "walls 0,0 20000,0 20000,20000 0,20000\n"
assert check_room(hall) == (833 * 833, 2 * 833 + 1)

# Each post covers one tile, and a corner or a side of the eight around it.
posts = [(x - 9, y - 9) for x in range(240, 19300, 480) for y in range(240, 19300, 480)]
fixtures = "".join(f"fixture {x},{y} {x + 40},{y} {x + 40},{y + 40} {x},{y + 40}\n" for x, y in posts)
assert check_room(hall + fixtures) == (833 * 833 - 9 * len(posts), 2 * 833 + 1 + 8 * len(posts))

circle = (cmath.rect(10_000, math.tau * i / 10_000) for i in range(10_000))
whole, cut = check_room("start 5,7 turn 31\nwalls " + " ".join(f"{p.real:.3f},{p.imag:.3f}" for p in circle))
assert whole < math.pi * (10_000 / 24) ** 2 < whole + cut < whole + 4000

# The box around this corridor holds 70 million tiles.
whole, cut = check_room("walls 0,0 100,0 200100,200000 200000,200000")
assert whole < 100 * 200_000 / 24**2 < whole + cut

# Dividing the hall into 1,600 bays doesn't change its tiles.
bays = [(x, y) for x in range(0, 20000, 500) for y in range(0, 20000, 500)]
walls = "".join(f"walls {x},{y} {x + 500},{y} {x + 500},{y + 500} {x},{y + 500}\n" for x, y in bays)
assert check_room(walls + fixtures) == (833 * 833 - 9 * len(posts), 2 * 833 + 1 + 8 * len(posts))

# The space between two areas costs nothing, and the pattern is still in line at the far one.
far = "walls 960000,960000 960238,960000 960238,960238 960000,960238\n"
assert check_room("walls 0,0 238,0 238,238 0,238\n" + far) == (200, 0)

# Partitions leave a 2 mm strip of each tile that they cross, beside a piece that's no sliver.
lines = range(2, 19992, 480)
partitions = "".join(f"fixture {x},-1 {x + 8},-1 {x + 8},19992 {x},19992\n" for x in lines)
room = "walls 0,0 19990,0 19990,19990 0,19990\n" + partitions
command = [os.environ["PROGRAM"], "mosaic", "--room", "-", "--count"]
report = subprocess.run(command, input=room, capture_output=True, text=True, check=True, timeout=SECONDS).stdout
assert report.splitlines()[2:] == [
    f"sliver: s #008080, 9% left, from {x - 2},{y} to {x},{y + 22}" for y in range(0, 19990, 24) for x in lines
]
