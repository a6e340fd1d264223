#!/usr/bin/env python3
"""Runs each command in README.md, and looks for the lines of the next indented block in its output."""
import os
import pathlib
import re
import subprocess

ROOT = pathlib.Path(__file__).resolve().parent.parent

text = (ROOT / "README.md").read_text()
blocks = [[line[4:] for line in block.splitlines()] for block in re.findall(r"(?m)^(?:    .*\n+)+", text)]

commands = 0
for block, shown in zip(blocks, blocks[1:]):
    for command in [line for line in block if line.startswith("tmp/shim ")]:
        arguments = [os.environ["PROGRAM"], *command.split()[1:]]
        output = subprocess.run(arguments, cwd=ROOT, text=True, capture_output=True, check=True).stdout

        # Each search goes on from the last line that was found, so they have to be in order.
        unread = iter(output.splitlines())
        for line in shown:
            assert line.strip() in ["", "..."] or line in unread, (command, line)
        commands += 1

assert commands == text.count("tmp/shim examples/") > 0, commands
