#!/usr/bin/env python3
"""Has the built program, $PROGRAM, draw long, thin patches, which should take time by their tiles."""
import cmath
import math
import os
import subprocess

LENGTH = 1_000_000  # The longest side that's allowed.
SECONDS = 10  # Each takes about a tenth of a second.


def check_strip(degrees, pitch, width, height):
    """The tiles are rectangles of `pitch` with no joint, on a floor that's turned."""
    turn = cmath.rect(1, math.radians(degrees))
    repeat = " ".join(f"{p.real:.6f},{p.imag:.6f}" for p in (pitch.real * turn, pitch.imag * 1j * turn))
    source = f"""joint 0
        repeat {repeat}
        shape s 0,0 {pitch.real},0 {pitch.real},{pitch.imag} 0,{pitch.imag}
        tile s at 0,0 turn {degrees} color red"""
    command = [os.environ["PROGRAM"], "-", "--width", str(width), "--height", str(height)]
    result = subprocess.run(command, input=source, capture_output=True, text=True, timeout=SECONDS)
    assert result.returncode == 0, result.stderr
    assert result.stdout.count("<polygon") >= LENGTH / abs(pitch)


check_strip(45, 10 + 10j, LENGTH, 1)
for degrees in range(0, 180, 15):
    for pitch in (20 + 20j, 10 + 40j):
        check_strip(degrees, pitch, LENGTH, 1)
        check_strip(degrees, pitch, 1, LENGTH)
