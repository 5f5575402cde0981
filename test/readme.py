#!/usr/bin/env python3
"""Runs each command that README.md shows after a $, and expects the output that it shows."""
import os
import re
import shutil
import subprocess
from pathlib import Path

project = Path(__file__).resolve().parent.parent
shutil.copytree(project / "example", "example")
os.mkdir("tmp")
os.symlink(os.environ["PROGRAM"], "tmp/main")

readme = (project / "README.md").read_text(encoding="utf-8")
steps = re.findall(r"^\$ (.*)\n((?:(?!\$ |```).*\n)*)", readme, re.MULTILINE)
assert steps, "README.md shows no commands"
for command, shown in steps:
    printed = subprocess.run(
        command, shell=True, stdout=subprocess.PIPE, stderr=subprocess.STDOUT, text=True
    ).stdout
    assert printed == shown, (command, printed)
