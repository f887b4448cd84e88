#!/usr/bin/env python3
"""Follows README.md's first example in a new project, and expects the document that it shows."""

import pathlib
import re
import shutil
import subprocess
import tempfile

blocks = re.findall(r"```\w+\n(.*?)```", pathlib.Path("README.md").read_text(), re.DOTALL)
set_up, program, run, document = blocks[:4]

with tempfile.TemporaryDirectory() as name:
    folder = pathlib.Path(name)
    shutil.copytree(".", folder / "schemadoc", ignore=shutil.ignore_patterns(".git", "tmp", "out"))
    subprocess.run(["sh", "-ec", set_up], cwd=folder, check=True)
    (folder / "shop/src/main.stet").write_text(program)
    printed = subprocess.check_output(["sh", "-ec", run], cwd=folder / "shop", text=True)

assert printed == document, printed
