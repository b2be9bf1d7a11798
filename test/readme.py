#!/usr/bin/env python3
"""Runs each command that README.md shows after a $, with $PROGRAM, and compares what it prints."""
import os
import re
import subprocess
from pathlib import Path

project = Path(__file__).resolve().parent.parent
os.symlink(project / "examples", "examples")
os.makedirs("tmp", exist_ok=True)
os.symlink(os.environ["PROGRAM"], "tmp/tiles")

# A command's output runs to the next command, or to the next line that isn't indented.
examples = re.findall(r"^    \$ (.*)\n((?:    (?!\$ ).*\n|\n)*)", (project / "README.md").read_text(), re.M)
assert examples
for command, shown in examples:
    result = subprocess.run(command, shell=True, stdout=subprocess.PIPE, stderr=subprocess.STDOUT, text=True)
    assert result.stdout.strip() == re.sub(r"^    ", "", shown, flags=re.M).strip(), (command, result.stdout)

for drawing in ("octagons", "kitchen"):
    assert "<polygon" in Path(f"tmp/{drawing}.svg").read_text()
