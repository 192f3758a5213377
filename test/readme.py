#!/usr/bin/env python3
"""Runs each command that README.md shows after a `$`, and compares its output with what's shown.

A line of `...` stands for any number of lines.
"""
import os
import re
import subprocess
from pathlib import Path

TOP = Path(__file__).resolve().parent.parent

readme = (TOP / "README.md").read_text(encoding="utf-8")
examples = re.findall(r"^    \$ (.*)\n((?:\n?    (?!\$ ).*\n)*)", readme, re.M)
assert examples
for command, shown in examples:
    words = [os.environ["PROGRAM"] if word == "tmp/similitude" else word for word in command.split()]
    result = subprocess.run(words, cwd=TOP, capture_output=True, text=True)
    lines = [line.removeprefix("    ") for line in shown.splitlines()]
    pattern = "".join(r"(?:.*\n)*" if line == "..." else re.escape(line + "\n") for line in lines)
    assert re.fullmatch(pattern, result.stdout) and not result.stderr, f"{command}\n{result.stdout}{result.stderr}"
