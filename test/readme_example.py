#!/usr/bin/env python3
"""Checks that README.md shows the example's real config, and what it prints with $PROGRAM."""
import os
import re
import subprocess
import sys
import textwrap
from pathlib import Path

PROJECT = Path(__file__).resolve().parent.parent

demo = [sys.executable, PROJECT / "example/demo.py", os.environ["PROGRAM"]]
run = subprocess.run(demo, stdout=subprocess.PIPE, stderr=subprocess.STDOUT, text=True)
assert run.returncode == 0, run.stdout

readme = (PROJECT / "README.md").read_text()
printed = re.sub(r"\(alarm [0-9a-f-]+\)", "(alarm ID)", run.stdout)
assert "\n\n" + textwrap.indent(printed, "    ") + "\n" in readme, printed
assert (PROJECT / "example/rooms.json").read_text() in readme
