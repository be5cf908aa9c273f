#!/usr/bin/env python3
"""Runs README.md's examples in order, and checks that they print the lists that it shows."""
import os
import pathlib
import re
import subprocess
import textwrap

project = pathlib.Path(__file__).resolve().parent.parent
readme = (project / "README.md").read_text(encoding="utf-8")
os.symlink(project / "examples", "examples")

# A command's list, or the end of it, is the next indented block.
examples = re.findall(r"^    tmp/main (.*)\n\n.*\n\n((?:    .*\n)+)", readme, re.MULTILINE)
assert len(examples) == readme.count("tmp/main") > 0
for arguments, shown in examples:
    printed = subprocess.check_output([os.environ["PROGRAM"], *arguments.split()], encoding="utf-8")
    assert printed.endswith(textwrap.dedent(shown)), printed

for name, shown in re.findall(r"(examples/\S+):\n\n```json\n(.*?)```", readme, re.DOTALL):
    assert (project / name).read_text(encoding="utf-8") == shown, name
