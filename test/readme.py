#!/usr/bin/env python3
"""Runs the session in README.md from top to bottom, and expects just the output that it shows."""
import os
import pathlib
import re
import subprocess

from support import PROGRAM

README = pathlib.Path(__file__).parent.parent / "README.md"

os.mkdir("bin")
os.symlink(PROGRAM, "bin/sealift")
os.environ["PATH"] = f"{os.path.abspath('bin')}:{os.environ['PATH']}"

session = "".join(re.findall(r"^```console\n(.*?)^```$", README.read_text(), re.M | re.S))
turns = re.split(r"^\$ ", session, flags=re.M)[1:]
assert turns
for turn in turns:
    command, _, shown = turn.partition("\n")
    printed = subprocess.check_output(command, shell=True, stderr=subprocess.STDOUT, text=True)
    assert printed == shown, (command, printed)
