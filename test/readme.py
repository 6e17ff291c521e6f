#!/usr/bin/env python3
"""Runs README.md's examples in order, and checks that each prints what the page shows."""
import pathlib
import re
import subprocess

page = (pathlib.Path(__file__).resolve().parent.parent / "README.md").read_text()

# An example is an indented line that starts with $, and the indented lines after it.
examples = re.findall(r"^    \$ (.*)\n((?:    [^$].*\n)*)", page, re.MULTILINE)
assert examples
for command, shown in examples:
    script = f'mailtag() {{ "$PROGRAM" "$@"; }}; {command}'
    printed = subprocess.check_output(script, shell=True, stderr=subprocess.STDOUT, text=True)
    assert printed.splitlines() == [line[4:] for line in shown.splitlines()], (command, printed)
