#!/usr/bin/env python3
"""Runs the examples in README.md in order, and expects each to print what's shown."""
import os
import re
import shutil
import subprocess
from pathlib import Path

PROJECT = Path(__file__).resolve().parent.parent

# An indented command, and the indented or blank lines up to the next one.
EXAMPLE = re.compile(r"^    \$ (.*)\n((?:    (?!\$ ).*\n|\n)*)", re.MULTILINE)


def pattern_for(shown):
    """A line of three dots stands for any number of lines."""
    lines = [line[4:] for line in shown.rstrip("\n").split("\n")]
    return "".join(r"(?:.*\n)*?" if line == "..." else re.escape(line + "\n") for line in lines)


# The program under test stands in for the one that the first example builds.
(build, _), *examples = EXAMPLE.findall((PROJECT / "README.md").read_text(encoding="utf-8"))
assert build == "stet build -o tmp/rounds" and examples, build
os.mkdir("tmp")
os.symlink(os.environ["PROGRAM"], "tmp/rounds")
shutil.copytree(PROJECT / "example", "example")

for command, shown in examples:
    run = subprocess.run(command, shell=True, capture_output=True, text=True)
    assert run.returncode == 0 and run.stderr == "", (command, run.stderr)
    assert re.fullmatch(pattern_for(shown), run.stdout), (command, run.stdout)
