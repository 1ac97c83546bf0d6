#!/usr/bin/env python3
# Runs the example in README.md as it's shown there, and compares the roster and the output.
import os
import pathlib
import re
import subprocess

TEST = pathlib.Path(__file__).resolve().parent
blocks = dict(re.findall(r"```(\w+)\n(.*?)```", (TEST.parent / "README.md").read_text("utf-8"), re.S))
assert blocks["csv"] == (TEST / "roster.csv").read_text()

# The program is built already, so it's put where that line would put it.
build, commands = blocks["sh"].split("\n", 1)
assert build == "stet build"
os.mkdir("tmp")
os.symlink(os.environ["PROGRAM"], "tmp/main")
os.symlink(TEST, "test")

for _ in range(2):
    result = subprocess.run(["sh", "-c", commands], capture_output=True, text=True)
    assert result.returncode == 0 and result.stdout == blocks["text"], result
