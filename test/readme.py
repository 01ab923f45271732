#!/usr/bin/env python3
"""Runs each example in README.md, and checks that it prints just what's shown below it."""

import os
import re
import shlex
import subprocess
from pathlib import Path

PROJECT = Path(__file__).resolve().parent.parent
PROMPT = "    $ tmp/main "

# An example runs from its prompt to the next prompt, or to the end of its indented block.
EXAMPLE = re.compile(rf"^{re.escape(PROMPT)}(.*)\n((?:(?:    (?!\$).*)?\n)*)", re.MULTILINE)

readme = (PROJECT / "README.md").read_text(encoding="utf-8").replace("\\\n", "")
examples = EXAMPLE.findall(readme)
assert examples and len(examples) == readme.count("tmp/main "), "an example has no prompt"

for arguments, shown in examples:
    command = [os.environ["PROGRAM"], *shlex.split(arguments)]
    ran = subprocess.run(command, cwd=PROJECT, capture_output=True, encoding="utf-8")
    expected = [line.removeprefix("    ") for line in shown.rstrip().splitlines()]
    printed = ran.stdout + ran.stderr
    assert printed.splitlines() == expected, f"{arguments} printed:\n{printed}"
